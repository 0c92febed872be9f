// Drawn services, whose every reply and board is pinned by a checksum. A checksum may change only
// when the owner asks for other answers.
import random
import ./commands
import ./helpers { put_in, wait }
import ./kitchen { Kitchen }
import ./menu { lunch, order_as }
import ./protocol

fn draw_commands(edit rng: random.Rng) -> List<Text> {
  item = lunch[rng.below(lunch.size)]

  // The checksums were taken with that name.
  name = if item is :stew { "gratin" } else { item.name }
  cooked = [item, :roast, :meringue][rng.below(3)]
  serve_in = 1 + rng.below(3 * 3600)
  match rng.below(9) {
    0 => [order_as(name, cooked)]
    1..=3 => [order_as(name, cooked, "serve={serve_in}")]
    4 => ["serve {serve_in} {name}"]
    5 => ["cancel {name}"]
    6 => ["open", "load {name}", "close"]
    7 => ["open", "unload {name}", "close"]
    else => ["share", "next", "clean"]
  }
}

// Sums up what `wanted` keeps of each reply, in 40 services that each begin with this kitchen.
fn checksum_of_replies(start: Kitchen, wanted: fn(Text) -> Text) -> u64 {
  var rng = random.new(1), checksum: u64 = 0
  for _ in 0..40 {
    var kitchen = copy start
    for _ in 0..40 {
      for line in draw_commands(edit rng) + ["status"] {
        reply = commands.run(edit kitchen, protocol.parse(line)) catch refusal { refusal.reply() }
        for byte in wanted(reply).bytes { checksum = checksum *% 31 +% u64(byte) }
      }

      wait(edit kitchen, rng.below(300))
    }
  }

  checksum
}

fn without_advice(reply: Text) -> Text {
  if reply.starts_with("ok tray=") { return "ok" }
  reply.lines().filter(line => not line.starts_with("waiting ")).join("\n")
}

test "with no `keeps`, the replies and boards match their checksum, leaving out the advice" {
  set_time_limit(120s)

  // An oven that's never empty never preheats.
  var kitchen = Kitchen()
  put_in(edit kitchen, "add brick heat=30-300 humidity=0-100 thickness=1 time=10m")
  expect checksum_of_replies(kitchen, without_advice) == 11720573917834798937
}

test "with no `keeps`, the replies and boards match their checksum, advice and all" {
  set_time_limit(120s)
  expect checksum_of_replies(Kitchen(), reply => reply) == 9059093802767183923
}
