// Which dishes are cooked early, when some of them don't keep.
import random
import ./board
import ./cook { follow_board, worst_on_pass }
import ./helpers { every_order, kitchen_after, number, put_in, tell }
import ./kitchen { Kitchen }
import ./menu { dinner, Menu, order, order_with_goal, three_climates }

fn done_in(kitchen: Kitchen, name: Str) -> Int { number(kitchen, "waiting {name}", "done_in") }

fn is_all_in_time(kitchen: Kitchen) -> Bool {
  board.text(kitchen).count(" late=0") == kitchen.waiting.size
}

// ## Which go first

test "the fish and greens are cooked last, after the dishes that can wait" {
  keeps = each("keeps=30m", "")
  sturdy = [Menu.hen, :roots, :gratin].map(item => order(item, "{keeps} serve=90m"))
  delicate = [Menu.fish, :greens].map(item => order(item, "keeps=5m serve=90m"))
  for lines in every_order(sturdy + delicate) {
    kitchen = kitchen_after(lines)
    expect is_all_in_time(kitchen)
    expect board.text(kitchen).count(" stale=0") == if keeps == "" { 2 } else { 5 }
    expect ["fish", "greens"].all(name => 5100 <= done_in(kitchen, name) <= 5400)
    expect ["hen", "roots", "gratin"].all(name => done_in(kitchen, name) < 5100)
  }
}

test "a dinner in three climates and a souffle are all fresh and in time" {
  set_time_limit(120s)
  for lines in every_order(three_climates()) {
    kitchen = kitchen_after(lines)
    expect board.text(kitchen).count(" late=0 stale=0") == 6
    expect 8700 <= done_in(kitchen, "greens") <= 9000
  }
}

test "of two dishes that can't share, the one that keeps longer goes first" {
  fish = order(:fish, each("keeps=2m serve=60m", "keeps=25m serve=60m"))
  souffle = order(:souffle, each("keeps=30m serve=60m", "serve=60m"))
  for lines in every_order([fish, souffle]) {
    kitchen = kitchen_after(lines)
    expect is_all_in_time(kitchen)
    expect (done_in(kitchen, "souffle"), done_in(kitchen, "fish")) == (2513, 3600)
  }
}

test "the dish that keeps longer goes last if that's the only way for both to be fresh and in time" {
  // The rolls can wait longer, but not for as long as the beef takes.
  kitchen = kitchen_after([order(:beef, "keeps=20m serve=3h"), order(:rolls, "keeps=30m serve=3h")])
  expect is_all_in_time(kitchen) and done_in(kitchen, "rolls") == 3 * 3600
}

test "a dish that can wait goes last if the oven isn't free for it any sooner" {
  var kitchen = Kitchen()
  put_in(edit kitchen, order(:beef))
  tell(edit kitchen, [order(:fish, "serve=90m"), order(:roots, "keeps=30m serve=90m")])
  expect is_all_in_time(kitchen) and done_in(kitchen, "fish") == 5400
}

test "a dish has some of its `keeps` to spare if the next is late anyway" {
  kitchen =
    kitchen_after([order(:fish, "keeps=2m serve=60m"), order(:souffle, "keeps=2m serve=60m")])
  expect done_in(kitchen, "fish") + 120 == 3600 + 90
}

test "dishes that can't all be in time don't disturb another table" {
  kitchen = kitchen_after([
    order(:fish, "keeps=2m serve=60m"),
    order(:souffle, "keeps=2m serve=60m"),
    order(:beef, "serve=5h"),
    order(:greens, "keeps=4h serve=5h"),
  ])

  expect done_in(kitchen, "greens") == 5 * 3600 and done_in(kitchen, "beef") < 5 * 3600
}

// Lays dishes out one after another with time to spare, and gives each a serving time and a `keeps`
// that this meets. So there's a plan that has them all fresh and in time.
fn possible_service(edit rng: random.Rng) -> List<Text> {
  var items = copy dinner[..], lines = List<Text>(), end = 0
  rng.shuffle(edit items)
  for item in items[..2 + rng.below(5)] {
    end += done_in(kitchen_after([order(item)]), item.name) + 300
    spare = rng.below(3600)
    lines.push(order(item, "serve={end + spare} keeps={spare + 120 + rng.below(600)}"))
  }

  rng.shuffle(edit lines)
  lines
}

test "in 500 services that can be all fresh and in time, the plan finds a way" {
  set_time_limit(120s)
  var rng = random.new(1)
  for _ in 0..500 {
    expect is_all_in_time(kitchen_after(possible_service(edit rng)))
  }
}

// ## Staying fresh comes first

test "of two dishes that can't share or wait, one is late and neither is stale" {
  (one, other) = each((Menu.fish, Menu.souffle), (Menu.souffle, Menu.fish))
  kitchen = kitchen_after([order(one, "keeps=2m serve=60m"), order(other, "keeps=2m serve=60m")])
  [first, second] = kitchen.upcoming().map(slot => "waiting {slot.dish.name}") else panic("two")
  expect number(kitchen, first, "stale") == 0 and number(kitchen, second, "stale") == 0
  expect number(kitchen, first, "late") == 0 and 3480 <= number(kitchen, first, "done_in") <= 3600
  expect 600 <= number(kitchen, second, "late") <= 1300
}

test "a dish doesn't take an earlier gap if it wouldn't keep" {
  var kitchen = Kitchen()
  put_in(edit kitchen, order(:beef))
  expect number(kitchen, "inside beef", "done_in") == 3996
  tell(edit kitchen, [order(:roots, "keeps=2m serve=75m"), order(:fish, "keeps=5m serve=75m")])
  for name in ["roots", "fish"] { expect number(kitchen, "waiting {name}", "stale") == 0 }
  expect number(kitchen, "waiting roots", "done_in") >= 4380
  tell(edit kitchen, ["serve 2h roots"])
  expect number(kitchen, "waiting roots", "done_in") >= 7080
}

test "a dish doesn't start early to share if it wouldn't keep" {
  for (keeps, is_early) in [("", true), ("keeps=1m", false)] {
    kitchen = kitchen_after([
      order(:roast, "serve=3h {keeps}"),
      order_with_goal(:meringue, "time=20m", "serve=150m"),
    ])

    expect (number(kitchen, "waiting roast", "done_in") < 3 * 3600 - 60) == is_early
  }
}

// ## For a cook who follows the board

test "a roast that doesn't keep isn't done early for sharing with a cool dish at the end" {
  var kitchen = kitchen_after([
    order(:roast, "keeps=5m serve=3h"),
    order_with_goal(:meringue, "time={each("5m", "20m", "1h", "90m")}", "serve=3h"),
  ])

  came_out = follow_board(edit kitchen)
  expect came_out["meringue"] <= 3 * 3600 + 10
  expect number(kitchen, "pass roast", "stale") == 0 and number(kitchen, "pass roast", "late") == 0
}

fn roast_and_short_meringue(roast_keeps: Str, meringue_keeps: Str) -> Kitchen {
  kitchen_after([
    order(:roast, "keeps={roast_keeps} serve=3h"),
    order_with_goal(:meringue, "time={each("5m", "20m")}", "keeps={meringue_keeps} serve=150m"),
  ])
}

test "if a roast doesn't keep long enough to start early, a cool dish that can wait goes first" {
  var kitchen = roast_and_short_meringue(each("1m", "5m"), "1h")
  came_out = follow_board(edit kitchen)
  expect came_out["meringue"] < came_out["roast"] <= 3 * 3600
  for name in ["roast", "meringue"] { expect number(kitchen, "pass {name}", "stale") == 0 }
}

test "if neither a roast nor a cool dish can wait, the first board says how late one will be" {
  var kitchen = roast_and_short_meringue("5m", "10m")
  first_plan = kitchen.upcoming()
  came_out = follow_board(edit kitchen)
  for slot in first_plan {
    // The plan allows 150 seconds to change the air, which the roast turns out not to need.
    expected = if slot.dish.name == "roast" { slot.to - 150 } else { slot.to }
    expect (came_out[slot.dish.name] - expected).abs() <= 60
    expect number(kitchen, "pass {slot.dish.name}", "stale") == 0
  }
}

test "a roast that keeps long enough starts early to share with a cool dish" {
  var kitchen = roast_and_short_meringue("20m", "10m")
  came_out = follow_board(edit kitchen)
  expect (came_out["meringue"] - 150 * 60).abs() <= 60 and came_out["roast"] <= 3 * 3600
  expect number(kitchen, "pass roast", "stale") == 0
}

test "a cook who follows the board has the fish and greens fresh, and the rest in time" {
  keeps = each("keeps=30m", "")
  sturdy = [Menu.hen, :roots, :gratin].map(item => order(item, "{keeps} serve=90m"))
  delicate = [Menu.fish, :greens].map(item => order(item, "keeps=5m serve=90m"))
  var kitchen = kitchen_after(each(sturdy + delicate, delicate + sturdy))
  expect follow_board(edit kitchen, each(10, 60)).all((_, time) => time <= 90 * 60 + 300)
  expect kitchen.pass.size == if keeps == "" { 2 } else { 5 }
  expect worst_on_pass(kitchen, "late") <= 60 and worst_on_pass(kitchen, "stale") == 0
}

test "a cook who follows the board has a dinner in three climates and a souffle fresh and in time" {
  var kitchen = kitchen_after(each(three_climates(), three_climates().reversed()))
  _ = follow_board(edit kitchen, each(10, 60))
  expect kitchen.pass.size == 6
  expect worst_on_pass(kitchen, "late") <= 60 and worst_on_pass(kitchen, "stale") == 0
}
