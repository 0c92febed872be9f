// Drawn services, whose every reply and board is pinned by a checksum. A checksum may change only
// when the owner asks for other answers.
import random
import ./cook { done_trays, due_trays }
import ./forecast
import ./helpers { full_reply, put_in, wait }
import ./kitchen { Kitchen }
import ./menu { any_sharer, dinner, lunch, order_as }

fn checksum_of(text: Str) -> u64 {
  var checksum: u64 = 0
  for byte in text.bytes { checksum = checksum *% 31 +% u64(byte) }
  checksum
}

// ## Dishes that can wait any time

fn draw_commands(edit rng: random.Rng) -> List<Text> {
  item = lunch[rng.below(lunch.size)]

  // The checksums were taken with that name.
  name = if item is :stew { "gratin" } else { item.name }
  cooked = [item, :roast, :meringue][rng.below(3)]
  serve_in = 1 + rng.below(3 * 3600)
  match rng.below(9) {
    0 => [order_as(name, cooked)]
    1..=3 => [order_as(name, cooked, "serve={serve_in}")]
    4 => ["serve {serve_in} {name}"]
    5 => ["cancel {name}"]
    6 => ["open", "load {name}", "close"]
    7 => ["open", "unload {name}", "close"]
    else => ["share", "next", "clean"]
  }
}

// Sums up what `wanted` keeps of each reply, in 40 services that each begin with this kitchen.
fn checksum_of_replies(start: Kitchen, wanted: fn(Text) -> Text) -> u64 {
  var rng = random.new(1), text = ""
  for _ in 0..40 {
    var kitchen = copy start
    for _ in 0..40 {
      for line in draw_commands(edit rng) + ["status"] {
        text.add(wanted(full_reply(edit kitchen, line)))
      }

      wait(edit kitchen, rng.below(300))
    }
  }

  checksum_of(text)
}

fn without_advice(reply: Text) -> Text {
  if reply.starts_with("ok tray=") { return "ok" }
  reply.lines().filter(line => not line.starts_with("waiting ")).join("\n")
}

test "with no `keeps`, the replies and boards match their checksum, leaving out the advice" {
  set_time_limit(120s)

  // An oven that's never empty never preheats.
  var kitchen = Kitchen()
  put_in(edit kitchen, "add brick heat=30-300 humidity=0-100 thickness=1 time=10m")
  expect checksum_of_replies(kitchen, without_advice) == 11720573917834798937
}

test "with no `keeps`, the replies and boards match their checksum, advice and all" {
  set_time_limit(120s)
  expect checksum_of_replies(Kitchen(), reply => reply) == 9059093802767183923
}

// ## Dishes that don't keep, and a service that doesn't go as planned

// A kitchen, and all that it has said.
type Transcript { kitchen: Kitchen = Kitchen(), text: Text = "" }

// Gives the command, and then reads the board.
fn Transcript.say(edit self, line: Str) -> Text {
  reply = full_reply(edit @kitchen, line)
  @text.add("{line}\n{reply}\n{full_reply(edit @kitchen, "status")}\n")
  reply
}

fn draw_order(edit rng: random.Rng, name: Str) -> Text {
  item = if rng.below(2) == 0 { any_sharer(edit rng) } else { dinner[rng.below(dinner.size)] }
  keeps = ["", "keeps=2m", "keeps=10m", "keeps=30m", "keeps=2h"][rng.below(5)]
  serve = if rng.below(5) == 0 { "" } else { "serve={20 + 20 * rng.below(9)}m" }
  order_as(name, item, "{keeps} {serve}")
}

// Any of these may be refused.
fn Transcript.disturb(edit self, edit rng: random.Rng) {
  inside = @kitchen.oven.shelves.filter_map(shelf => "{(try shelf).dish.name}")
  names = inside + ["tray-{rng.below(8)}"]
  name = names[rng.below(names.size)]
  lines: List<Text> = match rng.below(8) {
    0 => [draw_order(edit rng, name)]
    1 => ["cancel {name}"]
    2 => ["serve {["asap", "30m", "2h", "6h"][rng.below(4)]} {name} tray-{rng.below(8)}"]
    3..=4 => ["target {name} {45 + rng.below(30)}"]
    5 => ["open", "unload {name}", "close"]
    6 => ["send {name}"]
    else => ["share", "next"]
  }

  for line in lines { _ = @say(line) }
}

// Waits until a tray is due or done, and sometimes for over 90 seconds more.
fn Transcript.wait_for_work(edit self, edit rng: random.Rng) {
  finishes = forecast.seconds_left(@kitchen.oven).filter(seconds => seconds > 0)
  soonest = (finishes + @kitchen.upcoming().map(slot => slot.from)).min() else return
  for seconds in [soonest, [0, 0, 10, 60, 91, 400][rng.below(6)]] {
    wait(edit @kitchen, seconds)
    _ = @say("next")
  }
}

// A tray waits on the pass until the next visit, by when it may be stale.
fn Transcript.visit_oven(edit self) {
  for name in @kitchen.pass.map(each => each.dish.name) {
    if @say("send {name}") != "ok" { _ = @say("cancel {name}") }
  }

  _ = @say("open")
  for name in done_trays(@kitchen) { _ = @say("unload {name}") }
  for name in due_trays(@kitchen) {
    while @say("load {name}").starts_with("no too-hot") { wait(edit @kitchen, 10) }
  }

  wait(edit @kitchen, 10)
  _ = @say("close")
}

fn disturbed_service(seed: Int) -> Text {
  var rng = random.new(seed), transcript = Transcript {}
  for i in 0..3 + rng.below(6) { _ = transcript.say(draw_order(edit rng, "tray-{i}")) }
  for _ in 0..12 {
    transcript.wait_for_work(edit rng)
    for _ in 0..rng.below(3) { transcript.disturb(edit rng) }
    transcript.visit_oven()
  }

  transcript.text
}

test "with `keeps`, new targets and a slow cook, the replies and boards match their checksum" {
  set_time_limit(240s)
  text = List.filled_by(100, disturbed_service).join("")
  expect checksum_of(text) == 14450911329798609400

  // It would pin little if these were always refused.
  lines = text.lines()
  exchanges = List.filled_by(lines.size - 1, at => "{lines[at].cut(' ').0}: {lines[at + 1]}")
  for wanted in ["target: ok", "send: ok", "send: no stale", "unload: ok state=cooking"] {
    expect exchanges.count(exchange => exchange.starts_with(wanted)) >= 10
  }
}
