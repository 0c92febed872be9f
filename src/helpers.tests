// Lets a test drive a kitchen in the words of the protocol, with no server.
import ./board
import ./commands
import ./dish { Dish }
import ./kitchen { Kitchen }
import ./protocol

// Returns the reply, without the hint of a refusal.
pub fn ask(edit kitchen: Kitchen, line: Str) -> Text {
  commands.run(edit kitchen, protocol.parse(line)) catch refusal { refusal.reply().cut(':').0 }
}

// Each of these has to be accepted.
pub fn tell(edit kitchen: Kitchen, lines: [Str]) {
  for line in lines { expect ask(edit kitchen, line).starts_with("ok") }
}

pub fn wait(edit kitchen: Kitchen, seconds: Int) { kitchen.advance_to(kitchen.now + seconds) }

// Adds a dish, given as in an `add` command, and puts it in the oven.
pub fn put_in(edit kitchen: Kitchen, name: Str, fields: Str) {
  tell(edit kitchen, ["add {name} {fields}", "open", "load {name}", "close"])
}

// Returns a field of the board's line that begins with `subject`, such as "inside hen".
pub fn shown(kitchen: Kitchen, subject: Str, key: Str) -> Text? {
  text = board.text(kitchen)
  for line in text.lines() {
    if not line.starts_with("{subject} ") { continue }
    for word in line.words() {
      if word.strip_prefix("{key}=") is some(value) { return value }
    }
  }

  none
}

pub fn number(kitchen: Kitchen, subject: Str, key: Str) -> Int {
  shown(kitchen, subject, key)?.to_int() else panic("the board shows that")
}

pub fn kitchen_after(lines: [Str]) -> Kitchen {
  var kitchen = Kitchen()
  tell(edit kitchen, lines)
  kitchen
}

// Some of these can share the oven, and some can't.
pub table Menu | fields: Str {
  hen          | "heat=160-190 humidity=20-60 thickness=30 probe=74 hold=2m"
  lamb         | "heat=130-180 humidity=0-50 thickness=45 probe=57 hold=1m"
  roots        | "heat=160-220 humidity=0-60 thickness=20 time=15m"
  buns         | "heat=170-190 humidity=0-40 thickness=30 start=20 time=10m"
  pie          | "heat=170-200 humidity=0-30 thickness=35 start=-18 time=8m"
  gratin       | "heat=150-250 humidity=0-100 thickness=25 start=70 time=5m"
  toast        | "heat=150-250 humidity=0-30 thickness=5 start=20 time=90"
  pizza        | "heat=240-280 humidity=0-10 thickness=8 time=4m"
  fish         | "heat=70-90 humidity=80-100 thickness=20 probe=55 hold=30"
  custard      | "heat=85-95 humidity=90-100 thickness=15 probe=80 hold=1m"
}

// The dishes of the owner's services, which are tried with various `keeps`.
pub table Dinner | fields: Str {
  hen            | "heat=160-190 humidity=20-60 thickness=30 probe=74 hold=2m"
  roots          | "heat=160-220 humidity=0-60 thickness=20 time=15m"
  gratin         | "heat=160-200 humidity=0-40 thickness=35 time=25m"
  fish           | "heat=70-90 humidity=80-100 thickness=20 probe=55 hold=30"
  greens         | "heat=85-100 humidity=90-100 thickness=8 time=4m"
  beef           | "heat=110-180 humidity=0-50 thickness=80 probe=54 hold=10m"
  rolls          | "heat=190-230 humidity=0-50 thickness=25 time=8m start=20"
  souffle        | "heat=180-190 humidity=0-20 thickness=40 time=12m start=20"
}

pub fn order(item: Dinner, more: Str) -> Text { "add {item.name} {item.fields} {more}" }

pub fn three_climates() -> List<Text> {
  [
    order(:beef, "keeps=45m serve=150m"),
    order(:roots, "keeps=30m serve=150m"),
    order(:gratin, "keeps=30m serve=150m"),
    order(:rolls, "keeps=2h serve=150m"),
    order(:greens, "keeps=5m serve=150m"),
    order(:souffle, "keeps=2m serve=3h"),
  ]
}

pub fn every_order(lines: [Text]) -> List<List<Text>> {
  if lines.is_empty() { return [[]] }

  var orders = List<List<Text>>()
  for first in lines {
    for rest in every_order(lines.filter(line => line != first)) { orders.push([first] + rest) }
  }

  orders
}

// These two can share, but the roast then takes nearly twice as long.
pub const roast = "heat=110-220 humidity=0-40 thickness=80 probe=60 hold=5m"
pub const meringue = "heat=100-110 humidity=0-20 thickness=30 time=90m start=20"

pub fn dish_of(item: Menu) -> Dish {
  :add(dish, _) = protocol.parse("add {item.name} {item.fields}") else panic("that's an add")
  dish
}

type Pause = Int where 0 <= it <= 600

// A step of a generated service.
pub type Action =
  | add(Menu)
  | serve(Menu, minutes: u8)
  | put_in(Menu)
  | take_out(Menu)
  | open
  | close
  | clean
  | wait(Pause)

// Any of these may be refused.
pub fn act(edit kitchen: Kitchen, action: Action) {
  lines: List<Text> = match action {
    :add(item) => ["add {item.name} {item.fields}"]
    :serve(item, minutes) => ["serve {minutes}m {item.name}"]
    :put_in(item) => ["add {item.name} {item.fields}", "open", "load {item.name}", "close"]
    :take_out(item) => ["open", "unload {item.name}", "close"]
    :open => ["open"]
    :close => ["close"]
    :clean => ["clean"]
    :wait(seconds) => return wait(edit kitchen, seconds)
  }

  for line in lines { _ = ask(edit kitchen, line) }
}
