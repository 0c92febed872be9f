// Which trays are held back, and for how long.
import random
import ./board
import ./cook { done_trays, due_trays, expect_to_end_well, follow_board, planned_late }
import ./helpers { ask, kitchen_after, number, put_in, tell, wait }
import ./kitchen { Kitchen }
import ./menu { Menu, order, order_as, order_with_goal, sharing_orders }
import ./model { draw, draw_sharer, Range, Recipe, Row, Service, share_a_climate }

fn roasting(serving: Str) -> Kitchen {
  var kitchen = Kitchen()
  put_in(edit kitchen, order(:roast, serving))
  kitchen
}

// ## Waiting for a tray that's inside

test "a tray that would make one inside late waits until that's out and the air has changed" {
  var kitchen = roasting("serve=70m")
  tell(edit kitchen, [order(:meringue)])
  expect ask(edit kitchen, "status").contains(" done_in=3822 serve_in=4200 late=0\n")
  expect number(kitchen, "waiting meringue", "load_in") == 3972
  expect ask(edit kitchen, "next") == "ok tray=meringue load_in=3972"
}

test "a tray doesn't wait for one that will still be in time, or that has no serving time" {
  var kitchen = roasting(each("serve=3h", ""))
  tell(edit kitchen, [order(:meringue)])
  expect ask(edit kitchen, "next") == "ok tray=meringue load_in=0"
}

test "a tray may add five minutes to another's lateness, and not a second more" {
  var kitchen = roasting("serve={7111 - 300}")
  tell(edit kitchen, [order(:meringue)])
  expect ask(edit kitchen, "next") == "ok tray=meringue load_in=0"
  tell(edit kitchen, ["serve {7111 - 301} roast"])
  expect ask(edit kitchen, "next") == "ok tray=meringue load_in=3972"
}

test "the cost of a cold tray is no reason to wait, even if it breaks a hold" {
  var kitchen = Kitchen()
  put_in(edit kitchen, "add eggs heat=64 humidity=90-100 thickness=5 probe=63 hold=30m serve=1m")
  wait(edit kitchen, 2400)
  late = number(kitchen, "inside eggs", "late")
  tell(edit kitchen, ["add ox heat=64 humidity=94 thickness=200 start=-40 time=1h"])
  expect ask(edit kitchen, "next") == "ok tray=ox load_in=0"
  tell(edit kitchen, ["open", "load ox"])
  expect number(kitchen, "inside eggs", "late") > late + 300
}

test "hurrying a tray that's inside is no reason to hold another back" {
  var kitchen = Kitchen()
  put_in(edit kitchen, order(:beef, "keeps=1m serve=4000"))
  expect number(kitchen, "inside beef", "stale") == 0
  tell(edit kitchen, [order(:gratin)])
  expect ask(edit kitchen, "next") == "ok tray=gratin load_in=0"
  tell(edit kitchen, ["open", "load gratin", "close"])
  expect number(kitchen, "inside beef", "stale") > 300
}

test "a tray that's held back can still share, and be loaded against the advice" {
  var kitchen = roasting("serve=70m")
  tell(edit kitchen, [order(:meringue), "open"])
  expect ask(edit kitchen, "share") == "ok heat=110-220 humidity=0-40 free=5 trays=meringue"
  expect ask(edit kitchen, "load meringue") == "ok shelf=2 done_in=5535"
  tell(edit kitchen, ["close"])
  expect ask(edit kitchen, "status").contains(" done_in=7111 serve_in=4200 late=2911\n")
}

test "a tray that has a serving time is held back, and shows how late that makes it" {
  var kitchen = roasting("serve=70m")
  tell(edit kitchen, [order(:meringue, "serve=100m")])
  expect ask(edit kitchen, "status").ends_with(" load_in=3972 done_in=9462 serve_in=6000 late=3462")
  expect ask(edit kitchen, "next") == "ok tray=meringue load_in=3972"
}

test "a tray doesn't wait if the other will be nearly done by its time" {
  var kitchen = roasting("serve=70m")
  tell(edit kitchen, [order(:meringue, "serve=145m")])
  expect ask(edit kitchen, "next") == "ok tray=meringue load_in=3210"
}

test "of two trays that are harmless only by themselves, the second waits" {
  var kitchen = roasting("serve=70m")
  tell(edit kitchen, [
    "add dry heat=110-220 humidity=0 thickness=9 time=2h",
    "add cool heat=110-180 humidity=0-40 thickness=9 time=2h",
    "serve 80m roast",
  ])

  expect number(kitchen, "waiting dry", "load_in") == 0
  expect number(kitchen, "waiting cool", "load_in") > 3822
  tell(edit kitchen, ["cancel dry"])
  expect number(kitchen, "waiting cool", "load_in") == 0
}

test "a cook who follows the board has a roast on time, though a meringue is waiting" {
  var kitchen = Kitchen()
  put_in(edit kitchen, order(:roast, "serve=70m"))
  tell(edit kitchen, [order(:meringue, each("", "serve=100m"))])
  expect follow_board(edit kitchen)["roast"] == 3830
}

test "a tray isn't put off as it falls due, even if an estimate would just have let it in" {
  var kitchen = Kitchen()
  put_in(
    edit kitchen,
    "add ham heat=63-149 humidity=0-100 thickness=70 probe=59 hold=30m serve=21m",
  )
  tell(edit kitchen, ["add tart heat=111-193 humidity=0-10 thickness=30 time=18m serve=54m"])
  wait(edit kitchen, number(kitchen, "waiting tart", "load_in"))
  expect due_trays(kitchen) + done_trays(kitchen) != []
}

// The board, if a tray of this recipe went in as soon as the air was cool enough for the named one.
fn rows_after_trying(service: Service, name: Str, recipe: Recipe) -> List<Row> {
  var trial = copy service
  trial.add("trial", recipe)
  trial.open()

  // A model's wait reads the board twice, which is too slow to do for each second.
  var cooling = copy trial
  while cooling.is_too_hot_for(name) { wait(edit cooling.kitchen, 1) }
  trial.wait(cooling.kitchen.now() - trial.kitchen.now())
  trial.load("trial")
  trial.rows()
}

// Compares loading this tray with one that's as cold and thick, but leaves the setting alone.
fn check_is_harmless(service: Service, name: Str) {
  recipe = service.recipes[name]
  easygoing = Recipe {
    ..recipe,
    heat: Range { low: 30, high: 300 },
    humidity: Range { low: 0, high: 100 },
    target: none,
  }

  unchanged = Map.of(rows_after_trying(service, name, easygoing), row => (row.name, row.late))
  for row in rows_after_trying(service, name, recipe) {
    if service.inside.has(row.name) and row.late is some(late) {
      expect unchanged[row.name] is some(anyway) and late <= anyway + 300
    }
  }
}

test "no tray that's due adds over five minutes to a `late` by its setting" (seed: u32) {
  set_time_limit(120s)
  var rng = random.new(seed), service = Service {}
  for i in 0..6 {
    service.add_sharer(edit rng, "tray-{i}")
    if i == 0 or rng.below(4) == 0 {
      service.open()
      service.load("tray-{rng.below(i + 1)}")
      service.close()
    }

    service.wait(draw(edit rng, 0, 600))
    for row in service.rows() {
      if row.load_in == 0 { check_is_harmless(service, row.name) }
    }
  }

  service.finish()
}

test "a tray waits only if it would do harm, and only until the other is out" (seed: u32) {
  set_time_limit(120s)
  var rng = random.new(seed), service = Service {}
  service.add_sharer(edit rng, "first")
  service.open()
  service.load("first")
  service.close()
  service.wait(draw(edit rng, 0, 1200))

  recipe = draw_sharer(edit rng)
  if not share_a_climate([service.recipes["first"], recipe]) { return }
  service.add("second", recipe)
  [first, second] = service.rows() else panic("there are two trays")
  if second.load_in == 0 { return }

  // No two of these dishes are more than 80 degrees apart, which with the swap takes 190 seconds.
  expect second.load_in is some(time) and time <= first.done_in + 190
  slowed = rows_after_trying(service, "second", recipe)[0]
  expect first.late is some(before) and slowed.late is some(after) and after > before + 300
}

test "a tray that's planned to join one inside isn't put off when its time comes" {
  set_time_limit(120s)
  var rng = random.new(1), joins = 0
  while joins < 100 {
    var service = Service {}
    service.add_sharer(edit rng, "first")
    service.open()
    service.load("first")
    service.close()
    service.wait(draw(edit rng, 0, 1200))
    service.add_sharer(edit rng, "second")
    [first, second] = service.rows() else panic("there are two trays")
    if second.load_in is some(time) and 0 < time < first.done_in {
      service.wait(time)
      expect service.ask("next") == "ok tray=second load_in=0"
      joins += 1
    }
  }
}

// ## During a wait, and after it

test "a tray that's held back counts down steadily" {
  var kitchen = roasting("serve=70m")
  tell(edit kitchen, [order(:meringue)])
  while kitchen.now() < 3822 {
    expect number(kitchen, "waiting meringue", "load_in") == 3972 - kitchen.now()
    wait(edit kitchen, 100)
  }
}

test "trays that are held back leave their shelves to others" {
  var kitchen = roasting("serve=70m")
  for i in 0..12 { tell(edit kitchen, [order_as("meringue-{i}", :meringue)]) }
  tell(edit kitchen, [order(:buns)])
  expect ask(edit kitchen, "next") == "ok tray=buns load_in=0"
}

test "a tray that's held back doesn't push out a later dish that's on time" {
  var kitchen = roasting("serve=70m")
  tell(edit kitchen, [order(:meringue, "serve=100m"), order(:fish, "serve=130m")])

  expect number(kitchen, "waiting fish", "late") == 0
}

test "a tray stops waiting when it would no longer do harm" {
  var kitchen = roasting("serve=70m")
  tell(edit kitchen, [order(:meringue), order_as("pavlova", :meringue), "open"])
  tell(edit kitchen, [each("serve 3h roast", "serve asap roast", "load pavlova")])
  expect number(kitchen, "waiting meringue", "load_in") == 0
}

test "a tray waits only for the air once the other is taken out" {
  var kitchen = roasting("serve=70m")
  tell(edit kitchen, [order(:meringue), "open", "unload roast", "close"])
  expect ask(edit kitchen, "next") == "ok tray=meringue load_in=165"  // From 17.6 °C.
}

test "rolls don't go on waiting for a pudding that's been taken out" {
  var kitchen = Kitchen()
  put_in(edit kitchen, order(:pudding))
  tell(edit kitchen, [
    order(:rolls, "serve=40m"),
    order(:roast, "keeps=10m serve=7h"),
    order(:crisps, "keeps=10m serve=380m"),
  ])

  wait(edit kitchen, 300)
  tell(edit kitchen, ["open", "unload pudding", "close"])
  expect ask(edit kitchen, "next").starts_with("ok tray=rolls ")
  expect number(kitchen, "waiting rolls", "load_in") <= 1560
  expect number(kitchen, "waiting rolls", "late") == 0
  expect follow_board(edit kitchen)["rolls"] <= 40 * 60
}

test "once a tray is taken out, no dish is later than if it had never been in" (seed: u32) {
  var rng = random.new(seed), held_up = Kitchen()
  put_in(edit held_up, order_as("gone", each(Menu.pudding, :meringue, :roast)))
  orders = sharing_orders(edit rng)
  take_out: List<Text> = ["open", "unload gone", "close"]

  var free = copy held_up
  tell(edit held_up, orders + take_out)
  tell(edit free, take_out + orders)
  for name, late in planned_late(held_up) { expect late <= planned_late(free)[name] }
}

test "once a tray has been cooked out of turn, the other waits only for the air" {
  var kitchen = kitchen_after([
    order_as("hot", each(Menu.roast, :beef), "keeps={each("1m", "10m", "1h")} serve=3h"),
    order_as(
      "cool",
      each(Menu.crisps, :confit, :meringue),
      "keeps=10m serve={120 + 10 * each(0..10)}m",
    ),
  ])

  [first, second] = kitchen.upcoming() else panic("there are two trays")
  tell(edit kitchen, ["open", "load {first.dish.name}", "close"])
  wait(edit kitchen, number(kitchen, "inside {first.dish.name}", "done_in"))
  tell(edit kitchen, ["open", "unload {first.dish.name}", "close"])

  // No two of these dishes need air that's more than 120 degrees apart.
  subject = "waiting {second.dish.name}"
  expect number(kitchen, subject, "late") == 0 or number(kitchen, subject, "load_in") <= 240
}

// ## Waiting for a tray that isn't in yet, or sharing with it

test "a tray gives way to one that isn't in yet" {
  var kitchen = kitchen_after([order(:roast, "serve=70m"), order(:meringue)])
  for line in ["status", "serve 100m meringue"] {
    tell(edit kitchen, [line])
    expect number(kitchen, "waiting roast", "late") == 0
    expect ask(edit kitchen, "next").starts_with("ok tray=roast ")
    expect number(kitchen, "waiting meringue", "load_in") == 4200 + 150
  }
}

test "a cook who follows the board has a roast on time, if it and a meringue start on the rack" {
  var kitchen = kitchen_after([
    order(:roast, "serve=70m"),
    order(:meringue, each("", "serve=97m", "serve=100m")),
  ])

  expect follow_board(edit kitchen, each(10, 180))["roast"] <= 4500
}

test "dishes that slow each other and are both in time still share" {
  kitchen = kitchen_after([order(:roast, "serve=3h"), order(:meringue, "serve=3h")])
  expect board.text(kitchen).count(" done_in=10800 serve_in=10800 late=0") == 2
}

test "a roast starts early enough that a short, cool dish can still share with it" {
  var kitchen = kitchen_after([
    order(:roast, "serve=3h"),
    order_with_goal(:meringue, "time={each("5m", "20m", "1h")}", "serve=150m"),
  ])

  came_out = follow_board(edit kitchen)
  expect (came_out["meringue"] - 150 * 60).abs() <= 300
  expect 160 * 60 <= came_out["roast"] <= 3 * 3600
}

test "a roast and a meringue for the same table are cooked together, and neither is late" {
  var kitchen = kitchen_after([order(:roast, "serve=3h"), order(:meringue, "serve=3h")])
  came_out = follow_board(edit kitchen)
  expect (came_out["roast"], came_out["meringue"]) == (10239, 10769)
}

test "a roast and a meringue for half an hour later are both in time" {
  set_time_limit(120s)
  var kitchen =
    kitchen_after([order(:roast, "serve=3h"), order(:meringue, "serve={each(200..221)}m")])

  expect_to_end_well(edit kitchen)
}

test "a roast, a gratin and a beef for one table are cooked together" {
  serve = each("serve=3h", "serve=2h")
  orders: List<Text> = [
    order(:roast, "keeps=30m {serve}"),
    order(:gratin, "keeps=30m {serve}"),
    order(:beef, "keeps=45m {serve}"),
  ]

  var kitchen = kitchen_after(each(orders, orders.reversed()))
  expect_to_end_well(edit kitchen)
}

// ## Standby trays, which have no serving time

test "a meringue with no serving time gives way to a roast that doesn't keep" {
  orders: List<Text> = [order(:roast, "keeps={each("30m", "24h")} serve=100m"), order(:meringue)]

  var kitchen = kitchen_after(each(orders, orders.reversed()))
  expect_to_end_well(edit kitchen)
}

test "a confit with no serving time still goes first if it can be out in time" {
  var kitchen = kitchen_after([order(:fish, "serve=85m"), order(:confit)])
  expect ask(edit kitchen, "next") == "ok tray=confit load_in=140"
  expect_to_end_well(edit kitchen)
}

test "a roast and a beef with no serving time wait for a fish, and a confit goes ahead of it" {
  var kitchen =
    kitchen_after([order(:fish, "serve=85m"), order(:roast), order(:beef), order(:confit)])
  expect kitchen.upcoming().map(slot => "{slot.dish.name} {slot.from}").join(", ")
    == "confit 140, fish 4253, beef 5260, roast 5300"
  expect_to_end_well(edit kitchen)
}

test "a standby tray gives way if slowing one dish would make the next one late" {
  // Beside the rusks, the pork would be in time, but the meringue can't go in until it's out.
  kitchen = kitchen_after([
    "add pork heat=120-240 humidity=0-19 thickness=73 probe=61 hold=5m serve=2h",
    order(:meringue, "serve=165m"),
    "add rusks heat=110-129 humidity=0-28 thickness=28 time=40m",
  ])

  for name in ["pork", "meringue"] { expect number(kitchen, "waiting {name}", "late") == 0 }
}

test "a confit doesn't slow a beef that's inside, if a fish has to follow that" {
  var kitchen = kitchen_after([
    order(:fish, "keeps=5m serve=87m"),
    order(:beef, "keeps=45m serve=87m"),
    order(:confit),
  ])

  expect_to_end_well(edit kitchen)
}

test "a standby tray doesn't use up the spare time that one with a serving time needs" {
  var kitchen = roasting("serve=80m")
  tell(edit kitchen, [
    "add dry heat=110-220 humidity=0 thickness=9 time=2h",
    "add cool heat=110-180 humidity=0-40 thickness=9 time=2h serve=125m",
  ])

  expect ask(edit kitchen, "next").starts_with("ok tray=cool ")
  expect number(kitchen, "waiting cool", "late") == 0
}

test "the door's cost is no reason to wait, however many trays it opens for" {
  var kitchen =
    kitchen_after(["add ham heat=150-250 humidity=0-40 thickness=30 start=20 time=2h serve=2h"])
  for i in 1..=20 {
    tell(edit kitchen, ["add wafer-{i} heat=160-240 humidity=0-30 thickness=5 start=20 time={i}m"])
  }

  expect number(kitchen, "waiting ham", "late") > 320 + 300
  expect kitchen.upcoming().all(slot => slot.from < 3600)
}

test "a standby tray really makes no dish over five minutes late" {
  set_time_limit(240s)
  serve = "serve={80 + 5 * each(0..10)}m"
  slow = order_as("slow", each(Menu.roast, :beef), "{each("", "keeps=30m")} {serve}")
  var without = kitchen_after([slow])
  if each(false, true) { tell(edit without, [order(:fish, "keeps=5m {serve}")]) }

  times = copy without.serving.times
  var kitchen = copy without
  tell(edit kitchen, [order_as("standby", each(Menu.meringue, :confit, :crisps))])
  anyway = follow_board(edit without)
  came_out = follow_board(edit kitchen)

  door_cost = 60  // The door opens twice for it, which is no reason to wait.
  for name, time in times {
    expect came_out[name] <= max(time, anyway[name]) + 300 + door_cost
  }
}

fn check_standby_trays(seed: Int) {
  var rng = random.new(seed), service = Service {}
  for i in 0..=rng.below(4) { service.add_sharer(edit rng, "tray-{i}") }

  service.add("standby", draw_sharer(edit rng))
  with_them = Map.of(service.rows(), row => (row.name, row.late))
  standby = service.rows().filter(row => row.serve_in is none)
  for row in standby {
    tell(edit service.kitchen, ["cancel {row.name}"])
    service.forget(row.name)
  }

  door_cost = 60 * standby.size  // The door opens twice for each, which is no reason to wait.
  for row in service.rows() {
    expect with_them[row.name] is some(late)
      and row.late is some(anyway)
      and late <= anyway + 300 + door_cost
  }
}

test "standby trays add at most five minutes to a waiting one's `late`" (seed: u32) {
  set_time_limit(120s)
  check_standby_trays(seed)
}

// Drawn seeds seldom reach this harm, so these were kept when it was found. A standby tray would
// change the sequence of the dishes that have serving times, and make one up to three hours later.
// Eight of them fail without `decide_waits`' comparison of two plans. Of those, 35420 and 71305
// also need its fallback sequence, and 35420 and 220945 its last resort.
test "standby trays make no dish five minutes later by changing which of the others goes first" {
  check_standby_trays(
    each(
      1579665371,
      2989050781,
      1307738673,
      763,
      1802,
      2712,
      3384,
      4277,
      4769,
      35420,
      35469,
      71305,
      86420,
      89622,
      166335,
      220945,
    )
  )
}
