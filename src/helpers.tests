// Lets a test drive a kitchen in the words of the protocol, with no server.
import ./commands
import ./kitchen { Kitchen }
import ./protocol

// Returns the reply, without the hint of a refusal.
pub fn send(edit kitchen: Kitchen, line: Str) -> Text {
  commands.run(edit kitchen, protocol.parse(line)) catch refusal { refusal.reply().cut(':').0 }
}

pub fn send_all(edit kitchen: Kitchen, lines: [Str]) {
  for line in lines { expect send(edit kitchen, line).starts_with("ok") }
}

pub fn kitchen_after(lines: [Str]) -> Kitchen {
  var kitchen = Kitchen()
  send_all(edit kitchen, lines)
  kitchen
}
