import ./board
import ./helpers { ask, kitchen_after, number, put_in, tell, wait }
import ./kitchen { Kitchen }
import ./menu { order, order_as }

fn roasting(serving: Str) -> Kitchen {
  var kitchen = Kitchen()
  put_in(edit kitchen, order(:roast, serving))
  kitchen
}

test "a tray that would make one inside late waits until that's out and the air has changed" {
  var kitchen = roasting("serve=70m")
  tell(edit kitchen, [order(:meringue)])
  expect ask(edit kitchen, "status").contains(" done_in=3822 serve_in=4200 late=0\n")
  expect number(kitchen, "waiting meringue", "load_in") == 3972
  expect ask(edit kitchen, "next") == "ok tray=meringue load_in=3972"
}

test "a tray doesn't wait for one that will still be in time, or that has no serving time" {
  var kitchen = roasting(each("serve=3h", ""))
  tell(edit kitchen, [order(:meringue)])
  expect ask(edit kitchen, "next") == "ok tray=meringue load_in=0"
}

test "a tray may add five minutes to another's lateness, and not a second more" {
  var kitchen = roasting("serve={7111 - 300}")
  tell(edit kitchen, [order(:meringue)])
  expect ask(edit kitchen, "next") == "ok tray=meringue load_in=0"
  tell(edit kitchen, ["serve {7111 - 301} roast"])
  expect ask(edit kitchen, "next") == "ok tray=meringue load_in=3972"
}

test "the cost of a cold tray is no reason to wait, even if it breaks a hold" {
  var kitchen = Kitchen()
  put_in(edit kitchen, "add eggs heat=64 humidity=90-100 thickness=5 probe=63 hold=30m serve=1m")
  wait(edit kitchen, 2400)
  late = number(kitchen, "inside eggs", "late")
  tell(edit kitchen, ["add ox heat=64 humidity=94 thickness=200 start=-40 time=1h"])
  expect ask(edit kitchen, "next") == "ok tray=ox load_in=0"
  tell(edit kitchen, ["open", "load ox"])
  expect number(kitchen, "inside eggs", "late") > late + 300
}

test "a tray that's held back can still share, and be loaded against the advice" {
  var kitchen = roasting("serve=70m")
  tell(edit kitchen, [order(:meringue), "open"])
  expect ask(edit kitchen, "share") == "ok heat=110-220 humidity=0-40 free=5 trays=meringue"
  expect ask(edit kitchen, "load meringue") == "ok shelf=2 done_in=5535"
  tell(edit kitchen, ["close"])
  expect ask(edit kitchen, "status").contains(" done_in=7111 serve_in=4200 late=2911\n")
}

test "a tray with a serving time waits too, and shows how late that makes it" {
  var kitchen = roasting("serve=70m")
  tell(edit kitchen, [order(:meringue, "serve=100m")])
  expect ask(edit kitchen, "status").ends_with(" load_in=3972 done_in=9462 serve_in=6000 late=3462")
  expect ask(edit kitchen, "next") == "ok tray=meringue load_in=3972"
}

test "a tray doesn't wait if the other will be nearly done by its time" {
  var kitchen = roasting("serve=70m")
  tell(edit kitchen, [order(:meringue, "serve=145m")])
  expect ask(edit kitchen, "next") == "ok tray=meringue load_in=3210"
}

test "of two trays that are harmless only by themselves, the second waits" {
  var kitchen = roasting("serve=70m")
  tell(edit kitchen, [
    "add dry heat=110-220 humidity=0 thickness=9 time=2h",
    "add cool heat=110-180 humidity=0-40 thickness=9 time=2h",
    "serve 80m roast",
  ])

  expect number(kitchen, "waiting dry", "load_in") == 0
  expect number(kitchen, "waiting cool", "load_in") > 3822
  tell(edit kitchen, ["cancel dry"])
  expect number(kitchen, "waiting cool", "load_in") == 0
}

test "a tray that's held back counts down steadily" {
  var kitchen = roasting("serve=70m")
  tell(edit kitchen, [order(:meringue)])
  while kitchen.now < 3822 {
    expect number(kitchen, "waiting meringue", "load_in") == 3972 - kitchen.now
    wait(edit kitchen, 100)
  }
}

test "a tray stops waiting when it would no longer do harm" {
  var kitchen = roasting("serve=70m")
  tell(edit kitchen, [order(:meringue), order_as("pavlova", :meringue), "open"])
  tell(edit kitchen, [each("serve 3h roast", "serve asap roast", "load pavlova")])
  expect number(kitchen, "waiting meringue", "load_in") == 0
}

test "a tray waits only for the air once the other is taken out" {
  var kitchen = roasting("serve=70m")
  tell(edit kitchen, [order(:meringue), "open", "unload roast", "close"])
  expect ask(edit kitchen, "next") == "ok tray=meringue load_in=165"  // From 17.6 °C.
}

test "trays that are held back leave their shelves to others" {
  var kitchen = roasting("serve=70m")
  for i in 0..12 { tell(edit kitchen, [order_as("meringue-{i}", :meringue)]) }
  tell(edit kitchen, [order(:buns)])
  expect ask(edit kitchen, "next") == "ok tray=buns load_in=0"
}

test "a tray that's held back doesn't push out a later dish that's on time" {
  var kitchen = roasting("serve=70m")
  tell(edit kitchen, [order(:meringue, "serve=100m"), order(:fish, "serve=130m")])

  expect number(kitchen, "waiting fish", "late") == 0
}

test "a tray gives way to one that isn't in yet" {
  var kitchen = kitchen_after([order(:roast, "serve=70m"), order(:meringue)])
  for line in ["status", "serve 100m meringue"] {
    tell(edit kitchen, [line])
    expect number(kitchen, "waiting roast", "late") == 0
    expect ask(edit kitchen, "next").starts_with("ok tray=roast ")
    expect number(kitchen, "waiting meringue", "load_in") == 4200 + 150
  }
}

test "dishes that slow each other and are both in time still share" {
  kitchen = kitchen_after([order(:roast, "serve=3h"), order(:meringue, "serve=3h")])
  expect board.text(kitchen).count(" done_in=10800 serve_in=10800 late=0") == 2
}

test "an unhurried tray gives way if slowing one dish would make the next one late" {
  // Beside the rusks, the pork would be in time, but the meringue can't go in until it's out.
  kitchen = kitchen_after([
    "add pork heat=120-240 humidity=0-19 thickness=73 probe=61 hold=5m serve=2h",
    order(:meringue, "serve=165m"),
    "add rusks heat=110-129 humidity=0-28 thickness=28 time=40m",
  ])

  for name in ["pork", "meringue"] { expect number(kitchen, "waiting {name}", "late") == 0 }
}

test "an unhurried tray doesn't use up the spare time that one with a serving time needs" {
  var kitchen = roasting("serve=80m")
  tell(edit kitchen, [
    "add dry heat=110-220 humidity=0 thickness=9 time=2h",
    "add cool heat=110-180 humidity=0-40 thickness=9 time=2h serve=125m",
  ])

  expect ask(edit kitchen, "next").starts_with("ok tray=cool ")
  expect number(kitchen, "waiting cool", "late") == 0
}

test "the door's cost is no reason to wait, however many trays it opens for" {
  var kitchen =
    kitchen_after(["add ham heat=150-250 humidity=0-40 thickness=30 start=20 time=2h serve=2h"])
  for i in 1..=20 {
    tell(edit kitchen, ["add wafer-{i} heat=160-240 humidity=0-30 thickness=5 start=20 time={i}m"])
  }

  expect number(kitchen, "waiting ham", "late") > 320 + 300
  expect kitchen.upcoming().all(slot => slot.from < 3600)
}
