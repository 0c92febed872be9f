// Lets a test drive a kitchen in the words of the protocol, with no server.
import ./board
import ./commands
import ./kitchen { Kitchen }
import ./menu { Lunch, order }
import ./protocol

pub fn full_reply(edit kitchen: Kitchen, line: Str) -> Text {
  commands.run(edit kitchen, protocol.parse(line)) catch refusal { refusal.reply() }
}

// Returns the reply, without the hint of a refusal.
pub fn ask(edit kitchen: Kitchen, line: Str) -> Text { full_reply(edit kitchen, line).cut(':').0 }

// Each of these has to be accepted.
pub fn tell(edit kitchen: Kitchen, lines: [Str]) {
  for line in lines { expect ask(edit kitchen, line).starts_with("ok") }
}

pub fn wait(edit kitchen: Kitchen, seconds: Int) { kitchen.advance_to(kitchen.now() + seconds) }

// Gives an `add` command, and puts that dish in the oven.
pub fn put_in(edit kitchen: Kitchen, add: Str) {
  tell(edit kitchen, [add, "open", "load {add.words().list()[1]}", "close"])
}

// Returns a field of the board's line that begins with `subject`, such as "inside hen".
pub fn shown(kitchen: Kitchen, subject: Str, key: Str) -> Text? {
  text = board.text(kitchen)
  for line in text.lines() {
    if not line.starts_with("{subject} ") { continue }
    for word in line.words() {
      if word.strip_prefix("{key}=") is some(value) { return value }
    }
  }

  none
}

pub fn number(kitchen: Kitchen, subject: Str, key: Str) -> Int {
  shown(kitchen, subject, key)?.to_int() else panic("the board shows that")
}

pub fn kitchen_after(lines: [Str]) -> Kitchen {
  var kitchen = Kitchen()
  tell(edit kitchen, lines)
  kitchen
}

pub fn every_order(lines: [Text]) -> List<List<Text>> {
  if lines.is_empty() { return [[]] }

  var orders = List<List<Text>>()
  for first in lines {
    for rest in every_order(lines.filter(line => line != first)) { orders.push([first] + rest) }
  }

  orders
}

type Pause = Int where 0 <= it <= 600

// A step of a generated service.
pub type Action =
  | add(Lunch)
  | serve(Lunch, minutes: u8)
  | put_in(Lunch)
  | take_out(Lunch)
  | open
  | close
  | clean
  | wait(Pause)

// Any of these may be refused.
pub fn act(edit kitchen: Kitchen, action: Action) {
  lines: List<Text> = match action {
    :add(item) => [order(item)]
    :serve(item, minutes) => ["serve {minutes}m {item.name}"]
    :put_in(item) => [order(item), "open", "load {item.name}", "close"]
    :take_out(item) => ["open", "unload {item.name}", "close"]
    :open => ["open"]
    :close => ["close"]
    :clean => ["clean"]
    :wait(seconds) => return wait(edit kitchen, seconds)
  }

  for line in lines { _ = ask(edit kitchen, line) }
}
