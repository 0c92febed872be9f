// Whole services, by a cook who does what the plan says.
import random
import ./cook { expect_to_end_well, follow_board, planned_late }
import ./helpers { act, Action, ask, kitchen_after, number, put_in, shown, tell, wait }
import ./menu { dinner, lunch, Menu, order, order_as, sharing_orders }

test "an empty oven preheats for the next tray, and keeps its setting if there's none" {
  var kitchen = kitchen_after([order(:pizza)])
  wait(edit kitchen, 439)
  expect ask(edit kitchen, "next") == "ok tray=pizza load_in=1"
  wait(edit kitchen, 1)
  expect ask(edit kitchen, "next") == "ok tray=pizza load_in=0"

  // Opening the door for it doesn't put it off again.
  tell(edit kitchen, ["open"])
  wait(edit kitchen, 10)
  expect ask(edit kitchen, "next") == "ok tray=pizza load_in=0"

  tell(edit kitchen, ["close", "cancel pizza"])
  wait(edit kitchen, 600)
  expect shown(kitchen, "oven", "heat") == "260.0"
}

// Most of the menu, to be served in two and a half hours or up to `spread` minutes after.
fn random_service(edit rng: random.Rng, spread: Int) -> Kitchen {
  var kitchen = Kitchen()
  for item in lunch {
    if rng.below(4) == 0 { continue }
    tell(edit kitchen, [order(item, "serve={150 + rng.below(spread)}m")])
  }

  kitchen
}

test "a cook who follows the plan gets each dish out within five minutes of the first estimate" {
  set_time_limit(120s)
  var rng = random.new(1)
  for round in 0..150 {
    var kitchen = random_service(edit rng, [1, 10, 40][round % 3])
    first_plan = kitchen.upcoming()
    for slot in first_plan {
      expect shown(kitchen, "waiting {slot.dish.name}", "late") == "0"
    }

    came_out = follow_board(edit kitchen)
    for slot in first_plan {
      expect came_out.get(slot.dish.name) is some(time) and (time - slot.to).abs() <= 300
    }
  }
}

test "a cook who's slow, or has ignored the plan, can still finish by it" (actions: List<Action>) {
  var kitchen = Kitchen()
  for action in actions { act(edit kitchen, action) }

  tell(edit kitchen, ["close"])
  waiting = kitchen.waiting.map(dish => dish.name)
  came_out = follow_board(edit kitchen, 180)
  expect waiting.all(name => came_out.has(name))
}

test "a roast is still served on time if the dish that kept the oven hot is taken out" {
  var kitchen = Kitchen()
  put_in(edit kitchen, "add ribs heat=220 humidity=0-20 thickness=30 time=5h")
  tell(edit kitchen, [order(:sirloin, "serve=3h"), "open", "unload ribs", "close"])
  expect (follow_board(edit kitchen)["sirloin"] - 3 * 3600).abs() <= 300
}

test "a roast is still served on time if a cool dish is loaded out of turn" {
  var kitchen = kitchen_after([order(:sirloin, "serve=3h")])
  put_in(edit kitchen, "add pavlova heat=100-110 humidity=0-20 thickness=20 time=4h serve=10h")
  expect (follow_board(edit kitchen)["sirloin"] - 3 * 3600).abs() <= 300
}

test "taking an unfinished beef out gives the greens that it kept out their turn" {
  var kitchen = Kitchen()
  put_in(edit kitchen, order(:beef))
  tell(edit kitchen, [order(:gratin, "serve=70m"), order(:greens, "serve=35m")])
  tell(edit kitchen, ["open", "unload beef", "close"])
  expect ask(edit kitchen, "next") == "ok tray=greens load_in=1740"
  expect ask(edit kitchen, "status").contains("\nwaiting gratin load_in=2412 done_in=4200 ")
  expect_to_end_well(edit kitchen)
}

test "if the first board has all in time, none ends over five minutes late, in 400 services" {
  set_time_limit(240s)
  var rng = random.new(each(0..400))
  var kitchen = kitchen_after(sharing_orders(edit rng))
  if planned_late(kitchen).any((_, late) => late > 0) { return }

  times = copy kitchen.serving.times
  for name, time in follow_board(edit kitchen) { expect time <= times[name] + 300 }
}

// ## How ordinary services come out

table usual_keeps(item: Menu) -> Str {
  :souffle         => "2m"
  :fish or :greens => "5m"
  :beef            => "45m"
  :rolls           => "2h"
  else             => "30m"
}

// One to three tables of two to four dishes each, 20 to 60 minutes apart. Nothing stops a table
// from ordering two dishes that can neither share nor wait.
fn ordinary_service(edit rng: random.Rng) -> Kitchen {
  var kitchen = Kitchen(), minutes = 90 + rng.below(60)
  for table_number in 0..=rng.below(3) {
    var items = copy dinner[..]
    rng.shuffle(edit items)
    for item in items[..2 + rng.below(3)] {
      more = "keeps={usual_keeps(item)} serve={minutes}m"
      tell(edit kitchen, [order_as("{item.name}-{table_number}", item, more)])
    }

    minutes += 20 + rng.below(41)
  }

  kitchen
}

// How a dish came out, beside the `late` that the board first showed for it.
type Outcome { first_late: Int, late: Int, stale: Int }

// README.md gives these figures.
test "how stale and how late dishes really come out, in 300 ordinary services" {
  set_time_limit(240s)
  var rng = random.new(1), outcomes = List<Outcome>()
  for _ in 0..300 {
    var kitchen = ordinary_service(edit rng)
    first_plan = planned_late(kitchen)
    _ = follow_board(edit kitchen)
    for name, first_late in first_plan {
      late = number(kitchen, "pass {name}", "late")
      outcomes.push(Outcome { first_late, late, stale: number(kitchen, "pass {name}", "stale") })
    }
  }

  in_time = outcomes.filter(outcome => outcome.first_late == 0)
  expect outcomes.size == 1783 and in_time.size >= 1534
  expect outcomes.count(outcome => outcome.stale > 0) <= 2
  expect outcomes.all(outcome => outcome.stale <= 60 and outcome.late <= 30 * 60)
  expect in_time.all(outcome => outcome.late <= 180)
  expect outcomes.count(outcome => outcome.late > 300) <= 210

  // That one is a souffle, which is held back when it falls due beside a beef that's late already.
  expect outcomes.count(outcome => outcome.late > outcome.first_late + 300) <= 1
}
