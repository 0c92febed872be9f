// Lets a test drive a kitchen in the words of the protocol, with no server.
import ./board
import ./commands
import ./kitchen { Kitchen }
import ./protocol

// Returns the reply, without the hint of a refusal.
pub fn send(edit kitchen: Kitchen, line: Str) -> Text {
  commands.run(edit kitchen, protocol.parse(line)) catch refusal { refusal.reply().cut(':').0 }
}

pub fn send_all(edit kitchen: Kitchen, lines: [Str]) {
  for line in lines { expect send(edit kitchen, line).starts_with("ok") }
}

pub fn pass(edit kitchen: Kitchen, seconds: Int) { kitchen.advance_to(kitchen.now + seconds) }

// Adds a dish, given as in an `add` command, and puts it in the oven.
pub fn put_in(edit kitchen: Kitchen, name: Str, fields: Str) {
  send_all(edit kitchen, ["add {name} {fields}", "open", "load {name}", "close"])
}

// Returns a field of the board's line that begins with `subject`, such as "inside hen".
pub fn shown(kitchen: Kitchen, subject: Str, key: Str) -> Text? {
  text = board.text(kitchen)
  for line in text.lines() {
    if not line.starts_with("{subject} ") { continue }
    for word in line.words() {
      if word.strip_prefix("{key}=") is some(value) { return value }
    }
  }

  none
}

pub fn kitchen_after(lines: [Str]) -> Kitchen {
  var kitchen = Kitchen()
  send_all(edit kitchen, lines)
  kitchen
}
