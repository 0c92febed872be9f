// Whole services, by a cook who does what the plan says.
import random
import ./cook {
  done_trays, due_trays, expect_to_end_well, follow_board, planned_late, serving_times,
  worst_on_pass,
}
import ./helpers { act, Action, ask, kitchen_after, number, put_in, shown, tell, wait }
import ./menu {
  any_sharer, dinner, lunch, Menu, order, order_as, order_with_goal, sharing_orders, three_climates,
}

test "an empty oven preheats for the next tray, and keeps its setting if there's none" {
  var kitchen = kitchen_after([order(:pizza)])
  wait(edit kitchen, 439)
  expect ask(edit kitchen, "next") == "ok tray=pizza load_in=1"
  wait(edit kitchen, 1)
  expect ask(edit kitchen, "next") == "ok tray=pizza load_in=0"

  // Opening the door for it doesn't put it off again.
  tell(edit kitchen, ["open"])
  wait(edit kitchen, 10)
  expect ask(edit kitchen, "next") == "ok tray=pizza load_in=0"

  tell(edit kitchen, ["close", "cancel pizza"])
  wait(edit kitchen, 600)
  expect shown(kitchen, "oven", "heat") == "260.0"
}

// Most of the menu, to be served in two and a half hours or up to `spread` minutes after.
fn random_service(edit rng: random.Rng, spread: Int) -> Kitchen {
  var kitchen = Kitchen()
  for item in lunch {
    if rng.below(4) == 0 { continue }
    tell(edit kitchen, [order(item, "serve={150 + rng.below(spread)}m")])
  }

  kitchen
}

test "a cook who follows the plan gets each dish out within five minutes of the first estimate" {
  set_time_limit(120s)
  var rng = random.new(1)
  for round in 0..150 {
    var kitchen = random_service(edit rng, [1, 10, 40][round % 3])
    first_plan = kitchen.upcoming()
    for slot in first_plan {
      expect shown(kitchen, "waiting {slot.dish.name}", "late") == "0"
    }

    came_out = follow_board(edit kitchen)
    for slot in first_plan {
      expect came_out.get(slot.dish.name) is some(time) and (time - slot.to).abs() <= 300
    }
  }
}

test "a cook who's slow, or has ignored the plan, can still finish by it" (actions: List<Action>) {
  var kitchen = Kitchen()
  for action in actions { act(edit kitchen, action) }

  tell(edit kitchen, ["close"])
  waiting = kitchen.waiting.map(dish => dish.name)
  came_out = follow_board(edit kitchen, 180)
  expect waiting.all(name => came_out.has(name))
}

test "a roast is still served on time if the dish that kept the oven hot is taken out" {
  var kitchen = Kitchen()
  put_in(edit kitchen, "add ribs heat=220 humidity=0-20 thickness=30 time=5h")
  tell(edit kitchen, [order(:sirloin, "serve=3h"), "open", "unload ribs", "close"])
  expect (follow_board(edit kitchen)["sirloin"] - 3 * 3600).abs() <= 300
}

test "a roast is still served on time if a cool dish is loaded out of turn" {
  var kitchen = kitchen_after([order(:sirloin, "serve=3h")])
  put_in(edit kitchen, "add pavlova heat=100-110 humidity=0-20 thickness=20 time=4h serve=10h")
  expect (follow_board(edit kitchen)["sirloin"] - 3 * 3600).abs() <= 300
}

// ## Dishes that don't keep

test "a roast that doesn't keep isn't done early for sharing with a cool dish at the end" {
  var kitchen = kitchen_after([
    order(:roast, "keeps=5m serve=3h"),
    order_with_goal(:meringue, "time={each("5m", "20m", "1h", "90m")}", "serve=3h"),
  ])

  came_out = follow_board(edit kitchen)
  expect came_out["meringue"] <= 3 * 3600 + 10
  expect number(kitchen, "pass roast", "stale") == 0 and number(kitchen, "pass roast", "late") == 0
}

fn roast_and_short_meringue(roast_keeps: Str, meringue_keeps: Str) -> Kitchen {
  kitchen_after([
    order(:roast, "keeps={roast_keeps} serve=3h"),
    order_with_goal(:meringue, "time={each("5m", "20m")}", "keeps={meringue_keeps} serve=150m"),
  ])
}

test "if a roast doesn't keep long enough to start early, a cool dish that can wait goes first" {
  var kitchen = roast_and_short_meringue(each("1m", "5m"), "1h")
  came_out = follow_board(edit kitchen)
  expect came_out["meringue"] < came_out["roast"] <= 3 * 3600
  for name in ["roast", "meringue"] { expect number(kitchen, "pass {name}", "stale") == 0 }
}

test "if that dish can't wait either, the board says from the start how late one will be" {
  var kitchen = roast_and_short_meringue("5m", "10m")
  first_plan = kitchen.upcoming()
  came_out = follow_board(edit kitchen)
  for slot in first_plan {
    // The plan allows 150 seconds to change the air, which the roast turns out not to need.
    expected = if slot.dish.name == "roast" { slot.to - 150 } else { slot.to }
    expect (came_out[slot.dish.name] - expected).abs() <= 60
    expect number(kitchen, "pass {slot.dish.name}", "stale") == 0
  }
}

test "a roast that keeps long enough still starts early to share" {
  var kitchen = roast_and_short_meringue("20m", "10m")
  came_out = follow_board(edit kitchen)
  expect (came_out["meringue"] - 150 * 60).abs() <= 60 and came_out["roast"] <= 3 * 3600
  expect number(kitchen, "pass roast", "stale") == 0
}

test "a cook who follows the board has the fish and greens fresh, and the rest in time" {
  keeps = each("keeps=30m", "")
  sturdy = [Menu.hen, :roots, :gratin].map(item => order(item, "{keeps} serve=90m"))
  delicate = [Menu.fish, :greens].map(item => order(item, "keeps=5m serve=90m"))
  var kitchen = kitchen_after(each(sturdy + delicate, delicate + sturdy))
  expect follow_board(edit kitchen, each(10, 60)).all((_, time) => time <= 90 * 60 + 300)
  expect kitchen.pass.size == if keeps == "" { 2 } else { 5 }
  expect worst_on_pass(kitchen, "late") <= 60 and worst_on_pass(kitchen, "stale") == 0
}

test "so does one with a dinner in three climates and a souffle" {
  var kitchen = kitchen_after(each(three_climates(), three_climates().reversed()))
  _ = follow_board(edit kitchen, each(10, 60))
  expect kitchen.pass.size == 6
  expect worst_on_pass(kitchen, "late") <= 60 and worst_on_pass(kitchen, "stale") == 0
}

table usual_keeps(item: Menu) -> Str {
  :souffle         => "2m"
  :fish or :greens => "5m"
  :beef            => "45m"
  :rolls           => "2h"
  else             => "30m"
}

// One to three tables of two to four dishes each, 20 to 60 minutes apart. Nothing stops a table
// from ordering two dishes that can neither share nor wait.
fn ordinary_service(edit rng: random.Rng) -> Kitchen {
  var kitchen = Kitchen(), minutes = 90 + rng.below(60)
  for table_number in 0..=rng.below(3) {
    var items = copy dinner[..]
    rng.shuffle(edit items)
    for item in items[..2 + rng.below(3)] {
      more = "keeps={usual_keeps(item)} serve={minutes}m"
      tell(edit kitchen, [order_as("{item.name}-{table_number}", item, more)])
    }

    minutes += 20 + rng.below(41)
  }

  kitchen
}

// How a dish came out, beside the `late` that the board first showed for it.
type Outcome { first_late: Int, late: Int, stale: Int }

// README.md gives these figures.
test "how stale and how late dishes really come out, in 300 ordinary services" {
  set_time_limit(240s)
  var rng = random.new(1), outcomes = List<Outcome>()
  for _ in 0..300 {
    var kitchen = ordinary_service(edit rng)
    first_plan = planned_late(kitchen)
    _ = follow_board(edit kitchen)
    for name, first_late in first_plan {
      late = number(kitchen, "pass {name}", "late")
      outcomes.push(Outcome { first_late, late, stale: number(kitchen, "pass {name}", "stale") })
    }
  }

  in_time = outcomes.filter(outcome => outcome.first_late == 0)
  expect outcomes.size == 1783 and in_time.size >= 1534
  expect outcomes.count(outcome => outcome.stale > 0) <= 2
  expect outcomes.all(outcome => outcome.stale <= 60 and outcome.late <= 30 * 60)
  expect in_time.all(outcome => outcome.late <= 180)
  expect outcomes.count(outcome => outcome.late > 300) <= 210

  // That one is a souffle, which is held back when it falls due beside a beef that's late already.
  expect outcomes.count(outcome => outcome.late > outcome.first_late + 300) <= 1
}

// ## Following the board makes no dish needlessly late

test "a plan that has a roast and a meringue in time stays that way while nothing is touched" {
  var kitchen = kitchen_after([order(:roast, "serve=3h"), order(:meringue, "serve=210m")])
  while due_trays(kitchen).is_empty() {
    expect planned_late(kitchen).values() == [0, 0]
    wait(edit kitchen, 10)
  }
}

// Lets time pass until there's something to do, with the door shut.
fn expect_steady_board(edit kitchen: Kitchen) {
  var in_time = Set<Name>()
  while not kitchen.waiting.is_empty()
      and done_trays(kitchen).is_empty()
      and due_trays(kitchen).is_empty() {
    for name, late in planned_late(kitchen) {
      expect late <= 300 or not in_time.has(name)
      if late == 0 { in_time.add(name) }
    }

    wait(edit kitchen, 60)
  }
}

// The cook mostly follows the board, but may dawdle, leave the door open or load out of turn.
fn check_steady_service(seed: Int) {
  var rng = random.new(seed)
  var kitchen =
    kitchen_after(sharing_orders(edit rng) + [order_as("unhurried", any_sharer(edit rng))])
  for _ in 0..8 {
    expect_steady_board(edit kitchen)
    wait(edit kitchen, [0, 0, 0, 300][rng.below(4)])
    kitchen.open()
    for name in done_trays(kitchen) { _ = kitchen.unload(name) }
    for name in due_trays(kitchen) { _ = ask(edit kitchen, "load {name}") }
    if rng.below(8) == 0 { _ = ask(edit kitchen, "load tray-{rng.below(5)}") }
    wait(edit kitchen, [0, 10, 10, 100][rng.below(4)])
    kitchen.close()
  }
}

test "time alone never takes a dish from in time to over five minutes late, in 300 services" {
  set_time_limit(120s)
  check_steady_service(each(0..300))
}

test "if the first board has all in time, none ends over five minutes late, in 400 services" {
  set_time_limit(240s)
  var rng = random.new(each(0..400))
  var kitchen = kitchen_after(sharing_orders(edit rng))
  if planned_late(kitchen).any((_, late) => late > 0) { return }

  times = serving_times(kitchen)
  for name, time in follow_board(edit kitchen) { expect time <= times[name] + 300 }
}

// The hen has to be out before the fish can go in, and there's no time to spare.
fn hen_overdue(more_orders: [Text]) -> Kitchen {
  var kitchen = Kitchen()
  put_in(edit kitchen, order(:gratin))
  tell(edit kitchen, [order(:hen, "serve=50m"), order(:fish, "serve=50m")] + more_orders)
  wait(edit kitchen, number(kitchen, "waiting hen", "load_in") + each(10, 60))
  kitchen
}

test "a hen that's due stays due when a later order is added" {
  var kitchen = hen_overdue([])
  tell(edit kitchen, [order(:roots, each("serve=3h", "serve=80m", ""))])
  expect ask(edit kitchen, "next") == "ok tray=hen load_in=0"
  expect_to_end_well(edit kitchen)
}

test "so it does when a later order is canceled or changed" {
  var kitchen = hen_overdue([order(:roots, "serve=3h"), order(:beef, "serve=6h")])
  tell(edit kitchen, [each("cancel roots", "serve 4h roots", "target beef 60")])
  expect ask(edit kitchen, "next") == "ok tray=hen load_in=0"
  expect_to_end_well(edit kitchen)
}

test "an order for hours later never takes the turn of a tray that's due, in 300 services" {
  set_time_limit(120s)
  var rng = random.new(each(0..300)), kitchen = Kitchen()
  put_in(edit kitchen, order_as("first", any_sharer(edit rng)))
  tell(
    edit kitchen,
    sharing_orders(edit rng) + [order_as("later", any_sharer(edit rng), "serve=24h")],
  )
  wait(edit kitchen, kitchen.upcoming()[0].from + rng.below(120))

  due = due_trays(kitchen)
  for line in [
    order_as("more", any_sharer(edit rng), "serve=16h"),
    "cancel later",
    "serve 16h later",
  ] {
    var changed = copy kitchen
    tell(edit changed, [line])
    expect due.all(name => due_trays(changed).has(name))
  }
}

test "an urgent order may still take the turn of a tray that can wait" {
  var kitchen = kitchen_after([order(:confit)])
  wait(edit kitchen, 140)
  expect ask(edit kitchen, "next") == "ok tray=confit load_in=0"
  tell(edit kitchen, [each(order(:fish, "serve=20m"), order(:pudding, "serve=250m"))])
  expect planned_late(kitchen).values() == [0, 0]
}
