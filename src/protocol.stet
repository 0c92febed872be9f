// Parses a line into a command, and checks the range of every number. README.md lists the commands.
import ./climate { Climate, Heat, Humidity, Tolerance }
import ./dish { Dish, Goal, Name, Seconds, StartHeat, Target, Thickness }
import ./refusal { Refusal }

const fridge_heat = 4

const dish_keys: List<Text> = [
  "heat", "humidity", "thickness", "start", "time", "probe", "hold", "keeps", "serve",
]

pub type Command =
  | add(Dish, serve_in: Seconds?)
  | cancel(Name)
  | serve(names: List<Name>, serve_in: Seconds?)
  | target(Name, Target)
  | open
  | close
  | load(Name)
  | unload(Name)
  | send(List<Name>)
  | clean
  | share
  | next
  | status
  | watch

type Fields = Map<Text, Text>

pub fn parse(line: [u8]) -> Command {
  text = line.utf8() else fail Refusal.unknown_command
  words = text.words().list()
  match words[..] {
    ["add", name, ..] => {
      fields = parse_fields(words[2..])
      :add(parse_dish(parse_name(name), fields), parse_serving(fields.get("serve") else "asap"))
    }
    ["cancel", name] => :cancel(parse_name(name))
    ["serve", time, _, ..] => :serve(words[2..].map(parse_name), parse_serving(time))
    ["target", name, heat] =>
      :target(parse_name(name), parse_target(heat) else fail Refusal.bad("target"))
    ["open"] => :open
    ["close"] => :close
    ["load", name] => :load(parse_name(name))
    ["unload", name] => :unload(parse_name(name))
    ["send", _, ..] => :send(words[1..].map(parse_name))
    ["clean"] => :clean
    ["share"] => :share
    ["next"] => :next
    ["status"] => :status
    ["watch"] => :watch
    [word, ..] if is_command(word) => fail Refusal.usage
    else => fail Refusal.unknown_command
  }
}

fn is_command(word: Str) -> Bool {
  word is "add" | "cancel" | "serve" | "target" | "open" | "close" | "load" | "unload" | "send"
    | "clean" | "share" | "next" | "status" | "watch"
}

fn parse_name(word: Str) -> Name { Name.of(word) else fail Refusal.bad("name") }

// Reads words such as "heat=160-180", in any order.
fn parse_fields(words: [Str]) -> Fields {
  var fields = Fields()
  for word in words {
    (key, value) = word.cut('=')
    if not dish_keys.has(key) or fields.has(key) { fail Refusal.usage }
    fields[key] = value else fail Refusal.usage
  }

  fields
}

// Parses a field that has to be there.
fn field<T: Owned>(fields: Fields, key: Str, parse_value: fn(Str) -> T?) -> T {
  text = fields.get(key) else fail Refusal.bad(key)
  parse_value(text) else fail Refusal.bad(key)
}

fn parse_dish(name: Name, fields: Fields) -> Dish {
  accepts = parse_tolerance(fields)
  thickness = field(fields, "thickness", text => Thickness.of(try text.to_int()))
  start: StartHeat = if fields.has("start") {
    field(fields, "start", text => StartHeat.of(try text.to_int()))
  } else {
    fridge_heat
  }

  goal = parse_goal(fields)
  keeps: Seconds? = if fields.has("keeps") { field(fields, "keeps", parse_seconds) } else { none }
  if not dish.can_finish(accepts, goal) { fail Refusal.never_done }
  Dish { name, accepts, thickness, start, goal, keeps }
}

fn parse_tolerance(fields: Fields) -> Tolerance {
  (coolest, hottest) = field(fields, "heat", text => {
    (low, high) = try parse_range(text)
    (try Heat.of(low), try Heat.of(high))
  })

  (driest, wettest) = field(fields, "humidity", text => {
    (low, high) = try parse_range(text)
    (try Humidity.of(low), try Humidity.of(high))
  })

  Tolerance {
    low: Climate { heat: coolest, humidity: driest },
    high: Climate { heat: hottest, humidity: wettest },
  }
}

fn parse_goal(fields: Fields) -> Goal {
  if not fields.has("probe") and not fields.has("hold") {
    return :timed(field(fields, "time", parse_seconds))
  }

  if fields.has("time") { fail Refusal.usage }
  target = field(fields, "probe", parse_target)
  :probed(target, field(fields, "hold", parse_seconds))
}

fn parse_target(text: Str) -> Target? { Target.of(try text.to_int()) }

fn parse_serving(text: Str) -> Seconds? {
  if text == "asap" { return none }
  seconds = parse_seconds(text) else fail Refusal.bad("serve")
  seconds
}

// Reads "160-180", or "170" for just that value.
fn parse_range(text: Str) -> (Int, Int)? {
  (first, last) = text.cut('-')
  low = try first.parse_digits(10)
  high = try (last else first).parse_digits(10)
  if low <= high { (low, high) } else { none }
}

// Reads "90", "90s", "12m" or "2h".
fn parse_seconds(text: Str) -> Seconds? {
  (digits, unit) = if text.strip_suffix("h") is some(hours) {
    (hours, 3600)
  } else if text.strip_suffix("m") is some(minutes) {
    (minutes, 60)
  } else {
    (text.trim_suffix("s"), 1)
  }

  count = try digits.parse_digits(10)
  Seconds.of(try count.checked_mul(unit))
}
