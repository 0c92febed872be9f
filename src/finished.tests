// The pass, in the words of the protocol.
import ./helpers { ask, kitchen_after, put_in, shown, tell, wait }
import ./kitchen { Kitchen }
import ./menu { order, order_as }

// It's second 1000, and the rolls have been done since 820. The door is open.
fn rolls_on_the_pass() -> Kitchen {
  var kitchen = Kitchen()
  put_in(edit kitchen, order(:rolls, "keeps=10m serve=30m"))
  kitchen.advance_to(1000)
  tell(edit kitchen, ["open"])
  expect ask(edit kitchen, "unload rolls").starts_with("ok state=done center=")
  kitchen
}

fn last_line(edit kitchen: Kitchen) -> Text {
  ask(edit kitchen, "status").cut_last('\n').1 else panic("a board has a line for the oven")
}

test "a done tray with `keeps` goes to the pass, where it can get a new serving time" {
  var kitchen = rolls_on_the_pass()
  expect ask(edit kitchen, "status").starts_with("ok lines=2\n")
  expect last_line(edit kitchen) == "pass rolls serve_in=800 late=0 stale=380 fit_for=420"
  tell(edit kitchen, ["serve 5m rolls"])
  expect last_line(edit kitchen) == "pass rolls serve_in=300 late=0 stale=0 fit_for=420"
  tell(edit kitchen, ["serve asap rolls"])
  expect last_line(edit kitchen) == "pass rolls fit_for=420"
}

test "a tray on the pass keeps its name, and has nothing more to do with the oven" {
  var kitchen = rolls_on_the_pass()
  expect ask(edit kitchen, order(:rolls)) == "no name-taken"
  expect ask(edit kitchen, "load rolls") == "no not-waiting"
  expect ask(edit kitchen, "unload rolls") == "no not-inside"
  expect ask(edit kitchen, "next") == "no nothing-waiting"
  expect ask(edit kitchen, "share") == "ok heat=20-300 humidity=0-100 free=6 trays="
  tell(edit kitchen, ["close", "clean"])
}

test "a tray stays on the pass until it's canceled, whatever its age" {
  var kitchen = rolls_on_the_pass()
  second = each(1000, 1421, 100_000)
  kitchen.advance_to(second)
  expect last_line(edit kitchen).ends_with(" late=0 stale=380 fit_for={1420 - second}")
  tell(edit kitchen, ["cancel rolls", order(:rolls)])
  expect last_line(edit kitchen).starts_with("waiting rolls ")
  expect shown(kitchen, "waiting rolls", "serve_in") is none
}

test "a tray that isn't done, or has no `keeps`, is forgotten when it comes out" {
  (keeps, second) = each(("keeps=10m", 100), ("keeps=10m", 819), ("", 1000))
  var kitchen = Kitchen()
  put_in(edit kitchen, order(:rolls, keeps))
  kitchen.advance_to(second)
  tell(edit kitchen, ["open", "unload rolls"])
  expect ask(edit kitchen, "status").starts_with("ok lines=1\n")
}

// The rolls were done at second 812 and the roots at 1202, and it's now 1300.
fn two_on_the_pass() -> Kitchen {
  var kitchen = kitchen_after([
    order(:rolls, "keeps=10m serve=10m"),
    order(:roots, "keeps=30m"),
    "open",
    "load rolls",
    "load roots",
    "close",
  ])

  kitchen.advance_to(1300)
  tell(edit kitchen, ["open", "unload roots", "unload rolls"])
  kitchen
}

test "the pass comes last on the board, with the least time left first" {
  var kitchen = two_on_the_pass()
  tell(edit kitchen, [order_as("more", :rolls)])
  expect ask(edit kitchen, "status")
    .ends_with("\npass rolls serve_in=-700 late=212 stale=0 fit_for=112\npass roots fit_for=1702")
}

test "trays with the same time left go by name" {
  var kitchen = kitchen_after(["open"])
  for name in ["b", "a"] {
    tell(edit kitchen, [order_as("{name}", :rolls, "keeps=1h"), "load {name}"])
  }

  tell(edit kitchen, ["close"])
  kitchen.advance_to(1000)
  tell(edit kitchen, ["open", "unload b", "unload a"])
  expect ask(edit kitchen, "status").ends_with("\npass a fit_for=3420\npass b fit_for=3420")
}

test "the pass counts toward a full rack, but always has room for a tray that comes out" {
  var kitchen = rolls_on_the_pass()
  put_in(edit kitchen, order(:roots, "keeps=30m"))
  wait(edit kitchen, 2000)
  for i in 0..99 { tell(edit kitchen, [order_as("rolls-{i}", :rolls)]) }
  expect ask(edit kitchen, order_as("more", :rolls)) == "no rack-full"

  tell(edit kitchen, ["open", "unload roots", "cancel rolls"])
  expect last_line(edit kitchen).starts_with("pass roots ")
  expect ask(edit kitchen, order_as("more", :rolls)) == "no rack-full"
  tell(edit kitchen, ["cancel roots", order_as("more", :rolls)])
}

test "a tray can't be sent from the rack or the oven, or once it's forgotten" {
  var kitchen = kitchen_after([order(:rolls, "keeps=10m serve=30m")])
  expect ask(edit kitchen, "send rolls") == "no not-on-pass"
  tell(edit kitchen, ["open", "load rolls", "close"])
  second = each(100, 1000)
  kitchen.advance_to(second)
  expect ask(edit kitchen, "send rolls") == "no not-on-pass"
  tell(edit kitchen, ["open", "unload rolls"])
  expect ask(edit kitchen, "send rolls") == if second == 100 { "no not-on-pass" } else { "ok" }
}

test "a tray can be sent until its last second, even early or during a cleaning" {
  var kitchen = rolls_on_the_pass()
  tell(edit kitchen, [each("serve asap rolls", "serve 1h rolls"), "close", "clean"])
  kitchen.advance_to(1420)
  expect ask(edit kitchen, "send rolls") == "ok"
  expect ask(edit kitchen, "status").starts_with("ok lines=1\n")
  tell(edit kitchen, [order(:rolls)])
  expect shown(kitchen, "waiting rolls", "serve_in") is none
}

test "a tray that's a second past its `keeps` can only be thrown away" {
  var kitchen = rolls_on_the_pass()
  tell(edit kitchen, ["serve asap rolls", "close", "clean"])
  kitchen.advance_to(1421)
  expect ask(edit kitchen, "send rolls") == "no stale"
  expect last_line(edit kitchen) == "pass rolls fit_for=-1"
  tell(edit kitchen, ["cancel rolls", order(:rolls)])
}

test "`send` takes all of its trays or none, and a repeated name counts once" {
  var kitchen = two_on_the_pass()
  kitchen.advance_to(1500)
  expect ask(edit kitchen, "send roots rolls") == "no stale"
  expect ask(edit kitchen, "send rolls hen") == "no not-on-pass"
  expect ask(edit kitchen, "status").starts_with("ok lines=3\n")
  expect ask(edit kitchen, "send roots roots") == "ok"
  expect ask(edit kitchen, "status").starts_with("ok lines=2\n")
  expect last_line(edit kitchen) == "pass rolls serve_in=-900 late=212 stale=0 fit_for=-88"
}

fn refusal_to_send(edit kitchen: Kitchen, names: [Name]) -> Text {
  kitchen.send(names) catch refusal { return refusal.reply() }
  panic("it's refused")
}

test "a refusal names just the trays at fault, each once" {
  var kitchen = two_on_the_pass()
  kitchen.advance_to(1500)
  expect refusal_to_send(edit kitchen, ["hen", "rolls", "fish", "hen"])
    == "no not-on-pass: the pass doesn't have hen, fish"
  expect refusal_to_send(edit kitchen, ["rolls", "roots", "rolls"])
    == "no stale: it's too late to send rolls"
}
