import ./helpers { full_reply, wait }
import ./kitchen { Kitchen }

const readme: [u8] = embed "../README.md"

test "README.md's first service runs as shown" {
  text = readme.utf8() else panic("it's text")
  example = text.split_text("\n\n").first_where(block => block.starts_with("    > add "))
    else panic("it has an example")
  shown = example.lines().map(line => line.trim())

  var kitchen = Kitchen(), heard = List<Text>()
  for line in shown {
    if line.strip_prefix("> ") is some(command) {
      heard += [line, full_reply(edit kitchen, command)]
    } else if line.strip_prefix("(") is some(pause) {
      heard.push(line)
      wait(edit kitchen, pause.cut(' ').0.to_int() else panic("it begins with the seconds"))
    }
  }

  expect heard.join("\n") == shown.join("\n")
  expect kitchen.waiting.is_empty() and kitchen.oven.is_empty() and kitchen.pass.is_empty()
}
