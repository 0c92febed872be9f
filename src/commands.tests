import ./helpers { ask, full_reply, kitchen_after, number, put_in, shown, tell, wait }
import ./menu { Menu, order, order_as, order_with_goal, three_climates }

test "a tray waits until it's canceled" {
  var kitchen = kitchen_after([order(:buns)])
  expect ask(edit kitchen, order(:buns)) == "no name-taken"
  expect ask(edit kitchen, "status").contains("\nwaiting buns")
  expect ask(edit kitchen, "cancel buns") == "ok"
  expect ask(edit kitchen, "cancel buns") == "no not-waiting"
}

test "the rack holds 100 trays" {
  var kitchen = Kitchen()
  for i in 0..100 { tell(edit kitchen, [order_as("buns-{i}", :buns)]) }
  expect ask(edit kitchen, order(:buns)) == "no rack-full"
}

test "a name may have 32 letters and a time 24 hours, but no time may be longer" {
  fields = "heat=150-250 humidity=0-30 thickness=5 serve=24h"
  var kitchen = kitchen_after(["add {"a".repeat(32)} {fields} time=86400 keeps=1440m"])
  for (key, times) in [("time", "time=86401 keeps=1440m"), ("keeps", "time=86400 keeps=1441m")] {
    expect full_reply(edit kitchen, "add other {fields} {times}")
      == "no bad-value: {key} is missing, malformed or out of range"
  }
}

test "a tray goes in and comes out only through an open door" {
  var kitchen = kitchen_after([order(:buns)])
  expect ask(edit kitchen, "load buns") == "no door-shut"
  expect ask(edit kitchen, "open") == "ok"
  expect ask(edit kitchen, "unload buns") == "no not-inside"
  expect ask(edit kitchen, "load buns") == "ok shelf=1 done_in=880"
  expect ask(edit kitchen, "load buns") == "no not-waiting"
  expect ask(edit kitchen, order(:buns)) == "no name-taken"
  expect ask(edit kitchen, "close") == "ok"
  expect ask(edit kitchen, "unload buns") == "no door-shut"
  tell(edit kitchen, ["open", "unload buns", order(:buns)])
}

fn timed(heat: Str, humidity: Str) -> Text { "heat={heat} humidity={humidity} thickness=9 time=1h" }

test "a dish has to share a climate with everything inside, if only at one point" {
  var kitchen = Kitchen()
  put_in(edit kitchen, "add veal {timed("150-180", "0-100")}")
  put_in(edit kitchen, "add leeks {timed("170-220", "30-60")}")
  tell(edit kitchen, [
    "add too-hot {timed("181-200", "30-60")}",
    "add too-cool {timed("150-169", "30-60")}",
    "add too-dry {timed("170-180", "0-29")}",
    "add corner {timed("180-250", "60-90")}",
    "open",
  ])

  expect ask(edit kitchen, "share") == "ok heat=170-180 humidity=30-60 free=4 trays=corner"
  expect kitchen.load("too-hot") fails :no_climate(["veal"])
  expect kitchen.load("too-cool") fails :no_climate(["leeks"])
  expect kitchen.load("too-dry") fails :no_climate(["leeks"])
  expect ask(edit kitchen, "load corner") == "ok shelf=3 done_in=3883"
  expect shown(kitchen, "oven", "set_heat") == "180"
  expect shown(kitchen, "oven", "set_humidity") == "60"

  tell(edit kitchen, ["unload corner", "unload veal"])
  expect shown(kitchen, "oven", "set_heat") == "195"
  expect shown(kitchen, "oven", "set_humidity") == "45"
  expect ask(edit kitchen, "load too-hot") == "ok shelf=1 done_in=3904"
}

test "a refusal names the trays that can't share, or counts the shelves that are occupied" {
  var kitchen = Kitchen()
  for item in [Menu.hen, :roots] { put_in(edit kitchen, order(item)) }
  tell(edit kitchen, [order(:fish), "open"])
  expect full_reply(edit kitchen, "load fish") == "no no-climate: it can't share with hen, roots"
  expect full_reply(edit kitchen, "clean") == "no occupied: there's food on 2 shelves"
}

test "a seventh tray has to wait for a shelf" {
  var kitchen = kitchen_after([order(:buns)])
  for i in 1..=6 { put_in(edit kitchen, "add tray-{i} {timed("180", "0")}") }
  tell(edit kitchen, ["open"])
  expect ask(edit kitchen, "load buns") == "no oven-full"
  tell(edit kitchen, ["unload tray-4"])
  expect ask(edit kitchen, "load buns") == "ok shelf=4 done_in=886"
}

fn air_of(kitchen: Kitchen) -> Text {
  "{shown(kitchen, "oven", "heat") else "?"} {shown(kitchen, "oven", "humidity") else "?"}"
}

test "the air climbs to the setting, escapes through an open door, and recovers" {
  var kitchen = Kitchen()
  put_in(edit kitchen, "add bread heat=200 humidity=50 thickness=60 start=20 time=1h")
  wait(edit kitchen, 20)
  expect air_of(kitchen) == "30.0 40"
  wait(edit kitchen, 600)
  expect air_of(kitchen) == "200.0 50"

  tell(edit kitchen, ["open"])
  wait(edit kitchen, 10)
  expect air_of(kitchen) == "172.1 17"

  tell(edit kitchen, ["close"])
  wait(edit kitchen, 56)
  expect air_of(kitchen) == "200.0 50"
}

test "a tray chills the air more if it's colder or thicker, and a hot one doesn't" {
  for (heat, tray, after) in [
    (200, "thickness=20 start=20", "191.0 0"),
    (200, "thickness=20 start=-20", "189.0 0"),
    (200, "thickness=80 start=20", "173.0 0"),
    (60, "thickness=80 start=90", "60.0 0"),
  ] {
    var kitchen = Kitchen()
    put_in(edit kitchen, "add first {timed("{heat}", "0")}")
    wait(edit kitchen, 600)
    put_in(edit kitchen, "add second heat={heat} humidity=0 {tray} time=1h")
    expect air_of(kitchen) == after
  }
}

test "a flan can't follow a pita until the air has cooled" {
  var kitchen = Kitchen()
  put_in(edit kitchen, "add pita {timed("250", "0")}")
  wait(edit kitchen, 600)
  tell(edit kitchen, ["add flan {timed("80-90", "100")}", "open", "unload pita"])
  wait(edit kitchen, 70)
  expect ask(edit kitchen, "load flan") == "no too-hot"
  wait(edit kitchen, 1)
  expect ask(edit kitchen, "load flan") == "ok shelf=1 done_in=3683"
}

fn open_for(edit kitchen: Kitchen, seconds: Int) {
  tell(edit kitchen, ["open"])
  wait(edit kitchen, seconds)
  tell(edit kitchen, ["close"])
}

// An oven that's at 180 °C, where some scones have just started.
fn baking() -> Kitchen {
  var kitchen = Kitchen()
  put_in(edit kitchen, "add stone {timed("180", "0")}")
  wait(edit kitchen, 600)
  put_in(edit kitchen, "add scones heat=180 humidity=0 thickness=30 start=20 time=10m")
  wait(edit kitchen, 60)
  kitchen
}

test "a timer stops while the door is open, and runs slowly until the air recovers" {
  var kitchen = baking()
  expect shown(kitchen, "inside scones", "timer") == "57/600"
  open_for(edit kitchen, 10)
  expect shown(kitchen, "inside scones", "timer") == "57/600"
  wait(edit kitchen, 60)
  expect shown(kitchen, "inside scones", "timer") == "102/600"
  wait(edit kitchen, 60)
  expect shown(kitchen, "inside scones", "timer") == "162/600"
}

test "a cold tray slows the other timers" {
  var kitchen = baking()
  put_in(edit kitchen, "add goose heat=180 humidity=0 thickness=80 start=-18 time=1h")
  wait(edit kitchen, 60)
  expect shown(kitchen, "inside scones", "timer") == "95/600"
}

test "raising the setting for a new dish doesn't stall a timer whose air is hot enough" {
  var kitchen = Kitchen()
  put_in(edit kitchen, "add stone {timed("150-250", "0")}")
  wait(edit kitchen, 600)
  expect shown(kitchen, "inside stone", "timer") == "279/3600"
  put_in(edit kitchen, "add pita heat=250 humidity=0 thickness=1 start=99 time=5m")
  wait(edit kitchen, 60)
  expect shown(kitchen, "inside stone", "timer") == "339/3600"
}

test "a hold that's broken by the door starts again from nothing" {
  var kitchen = Kitchen()
  put_in(edit kitchen, "add eggs heat=64 humidity=100 thickness=5 probe=63 hold=5m")
  while shown(kitchen, "inside eggs", "hold") != "200/300" { wait(edit kitchen, 1) }

  open_for(edit kitchen, 40)
  expect shown(kitchen, "inside eggs", "hold") == "0/300"

  while shown(kitchen, "inside eggs", "hold") == "0/300" { wait(edit kitchen, 1) }
  wait(edit kitchen, 298)
  expect shown(kitchen, "inside eggs", "state") == "cooking"
  wait(edit kitchen, 1)
  expect shown(kitchen, "inside eggs", "state") == "done"

  // Cooling afterward doesn't undo it.
  open_for(edit kitchen, 600)
  expect shown(kitchen, "inside eggs", "state") == "done"
}

test "unloading says whether the tray was done" {
  var kitchen = baking()
  wait(edit kitchen, 600)
  tell(edit kitchen, ["open"])
  expect ask(edit kitchen, "unload scones").starts_with("ok state=done center=")
  expect ask(edit kitchen, "unload stone").starts_with("ok state=cooking center=")
}

test "cleaning needs every shelf to be empty, even of finished trays" {
  var kitchen = baking()
  wait(edit kitchen, 7200)
  expect kitchen.clean() fails :occupied(2)
  tell(edit kitchen, ["open", "unload stone", "close"])
  expect ask(edit kitchen, "clean") == "no occupied"
  tell(edit kitchen, ["open", "unload scones"])
  expect ask(edit kitchen, "clean") == "no door-open"
  tell(edit kitchen, ["close", "clean"])
}

test "the door stays locked for the whole of a cleaning" {
  var kitchen = kitchen_after([order(:buns), "clean", "close"])
  wait(edit kitchen, 1199)
  expect shown(kitchen, "oven", "clean_in") == "1"
  expect air_of(kitchen) == "90.0 100"
  for line in ["open", "load buns", "clean"] { expect ask(edit kitchen, line) == "no cleaning" }

  wait(edit kitchen, 1)
  expect shown(kitchen, "oven", "door") == "shut"
  tell(edit kitchen, ["open", "load buns"])
}

test "during a cleaning, a tray is still planned, listed by `share`, and can be canceled" {
  var kitchen = kitchen_after([order(:roots), "clean"])
  expect ask(edit kitchen, "status") == """
    ok lines=2
    oven door=locked heat=20.0 humidity=0 set_heat=90 set_humidity=100 clean_in=1200
    waiting roots load_in=1340 done_in=2400
    """
  expect ask(edit kitchen, "share") == "ok heat=20-300 humidity=0-100 free=6 trays=roots"
  expect ask(edit kitchen, "cancel roots") == "ok"
}

test "a serving time follows its tray into the oven, and leaves with it" {
  var kitchen = kitchen_after([order(:buns), "serve 10m buns", "open", "load buns"])
  expect ask(edit kitchen, "serve 1h buns ghost") == "no no-such-tray"
  expect shown(kitchen, "inside buns", "late") == "280"
  expect ask(edit kitchen, "next") == "no nothing-waiting"

  tell(edit kitchen, ["unload buns"])
  expect kitchen.serving.serve_in("buns") is none
}

test "a tray that was done in time isn't late, however long it stays inside" {
  var kitchen = Kitchen()
  put_in(edit kitchen, order(:rolls, "serve=20m"))
  expect shown(kitchen, "inside rolls", "done_in") == "820"
  wait(edit kitchen, 1500)
  expect ask(edit kitchen, "status").ends_with(" done_in=0 serve_in=-300 late=0")
}

test "a tray that was done late stays just that late, until it has a new serving time" {
  var kitchen = Kitchen()
  put_in(edit kitchen, order(:rolls, "serve=10m"))
  for second in [0, 819, 820, 821, 1500] {
    kitchen.advance_to(second)
    expect shown(kitchen, "inside rolls", "late") == "220"
  }

  expect ask(edit kitchen, "status").ends_with(" done_in=0 serve_in=-900 late=220")
  tell(edit kitchen, ["serve 5m rolls"])
  expect ask(edit kitchen, "status").ends_with(" done_in=0 serve_in=300 late=0")
}

test "a tray that goes in too soon shows how stale it will be, and then how long it has left" {
  var kitchen = Kitchen()
  put_in(edit kitchen, order(:rolls, "keeps=10m serve=30m"))
  for (second, end) in [
    (0, "done_in=820 serve_in=1800 late=0 stale=380"),
    (819, "done_in=1 serve_in=981 late=0 stale=380"),
    (820, "done_in=0 serve_in=980 late=0 stale=380 fit_for=600"),
    (1000, "done_in=0 serve_in=800 late=0 stale=380 fit_for=420"),
    (2000, "done_in=0 serve_in=-200 late=0 stale=380 fit_for=-580"),
  ] {
    kitchen.advance_to(second)
    expect ask(edit kitchen, "status").ends_with(" {end}")
  }
}

test "a tray with no serving time shows only how long it has left" {
  var kitchen = kitchen_after([order(:rolls, "keeps=10m")])
  expect shown(kitchen, "waiting rolls", "stale") is none
  tell(edit kitchen, ["open", "load rolls", "close"])
  expect ask(edit kitchen, "status").ends_with(" done_in=820")
  wait(edit kitchen, 1000)
  expect ask(edit kitchen, "status").ends_with(" done_in=0 fit_for=420")
}

// ## Changing a target

fn beef_inside_at(second: Int, more: Str = "") -> Kitchen {
  var kitchen = Kitchen()
  put_in(edit kitchen, order(:beef, more))
  kitchen.advance_to(second)
  kitchen
}

fn expect_beef_done_at(edit kitchen: Kitchen, second: Int) {
  kitchen.advance_to(second - 1)
  expect shown(kitchen, "inside beef", "hold") == "599/600"
  kitchen.advance_to(second)
  expect shown(kitchen, "inside beef", "state") == "done"
}

test "a new target moves a tray's finish and the plan at once, and leaves the oven alone" {
  (target, done_in, late, load_in) = each((60, 3506, 306, 3666), (50, 2673, 0, 2833))
  var kitchen = beef_inside_at(0, "serve=70m")
  tell(edit kitchen, [order(:fish)])
  kitchen.advance_to(1000)
  before = ask(edit kitchen, "status")
  expect before.contains(" done_in=2996 serve_in=3200 late=0\nwaiting fish load_in=3156 ")

  expect ask(edit kitchen, "target beef {target}") == "ok"
  after = ask(edit kitchen, "status")
  times = "done_in={done_in} serve_in=3200 late={late}"
  expect after.lines()[1] == before.lines()[1]
  expect after.lines()[2] == "inside beef shelf=1 state=cooking center=19.7 hold=0/600 {times}"
  expect shown(kitchen, "waiting fish", "load_in") == "{load_in}"
  expect_beef_done_at(edit kitchen, 1000 + done_in)
}

test "a lower target shows at once that a tray inside will be stale" {
  var kitchen = beef_inside_at(1000, "keeps=5m serve=70m")
  expect shown(kitchen, "inside beef", "stale") == "0"
  tell(edit kitchen, [each("open", "close"), "target beef 50"])
  expect shown(kitchen, "inside beef", "stale") == "227"
}

test "if the center is already at a new target, the hold starts now" {
  var kitchen = beef_inside_at(3200)
  expect ask(edit kitchen, "status").ends_with(" center=51.5 hold=0/600 done_in=796")
  tell(edit kitchen, ["target beef 48"])
  expect ask(edit kitchen, "status").ends_with(" center=51.5 hold=0/600 done_in=600")
  expect_beef_done_at(edit kitchen, 3800)
}

test "a hold carries on through any targets that all of it has met" {
  var kitchen = beef_inside_at(3600)
  before = ask(edit kitchen, "status")
  expect before.ends_with(" center=56.4 hold=204/600 done_in=396")
  for target in [54, 50, 53, 54][..each(2, 4)] {
    tell(edit kitchen, ["target beef {target}"])
    expect ask(edit kitchen, "status") == before
  }

  expect_beef_done_at(edit kitchen, 3996)
}

test "a target that's raised during a hold is held for as long as if it had been ordered" {
  target = each(55, 56, 57, 60)
  var ordered = Kitchen()
  put_in(edit ordered, order_with_goal(:beef, "probe={target} hold=10m"))
  ordered.advance_to(3600)

  var kitchen = beef_inside_at(3600)
  tell(edit kitchen, ["target beef {target}"])
  expect ask(edit kitchen, "status") == ask(edit ordered, "status")
  expect_beef_done_at(edit kitchen, 3600 + number(ordered, "inside beef", "done_in"))
}

test "changing a target back doesn't restore the seconds that a hold lost" {
  var kitchen = beef_inside_at(3600)
  for (target, held) in [(55, 122), (54, 122), (60, 0), (54, 0)] {
    tell(edit kitchen, ["target beef {target}"])
    expect shown(kitchen, "inside beef", "hold") == "{held}/600"
  }

  expect_beef_done_at(edit kitchen, 4200)
}

test "a waiting tray can get a new target, even during a cleaning" {
  var kitchen = kitchen_after([order(:beef, "keeps=45m serve=2h")])
  expect shown(kitchen, "waiting beef", "load_in") == "3260"
  tell(edit kitchen, ["target beef 60"])
  expect ask(edit kitchen, "status")
    .ends_with("\nwaiting beef load_in=2749 done_in=7200 serve_in=7200 late=0 stale=0")
  tell(edit kitchen, ["clean"])
  expect ask(edit kitchen, "target beef 54") == "ok"
}

test "a waiting tray with a new target is just as if it had been added with that `probe`" {
  orders = three_climates()
  var kitchen = kitchen_after(orders + ["target beef 60"])
  as_medium = orders.map(line => line.replace("probe=54", "probe=60"))
  var ordered = kitchen_after(as_medium)
  for line in ["status", "share", "open", "load beef", "status"] {
    expect ask(edit kitchen, line) == ask(edit ordered, line)
  }
}

test "it's too late for a new target once a tray is done" {
  var kitchen = beef_inside_at(3996, "keeps=45m")
  expect ask(edit kitchen, "target beef 50") == "no already-done"
  tell(edit kitchen, ["open", "unload beef"])
  expect ask(edit kitchen, "target beef 50") == "no already-done"
  tell(edit kitchen, ["send beef"])
  expect ask(edit kitchen, "target beef 50") == "no no-such-tray"
}

test "a target needs a probed dish that can reach it" {
  var kitchen = kitchen_after([order(:fish), order(:roots)])
  before = ask(edit kitchen, "status")
  expect ask(edit kitchen, "target hen 60") == "no no-such-tray"
  expect ask(edit kitchen, "target roots 60") == "no not-probed"
  expect ask(edit kitchen, "target fish 70") == "no never-done"
  expect ask(edit kitchen, "status") == before
  tell(edit kitchen, ["target fish 69", "target fish 30"])
}

test "a target for a tray inside is refused as not probed or never done, until the tray is done" {
  (item, reason) = each((Menu.greens, "not-probed"), (Menu.fish, "never-done"))
  var kitchen = Kitchen()
  put_in(edit kitchen, order(item))
  expect ask(edit kitchen, "target {item.name} 99") == "no {reason}"
  wait(edit kitchen, 3600)
  expect ask(edit kitchen, "target {item.name} 99") == "no already-done"
}
