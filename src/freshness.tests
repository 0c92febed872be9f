// Which dishes are cooked early, as the board shows it.
import random
import ./board
import ./helpers { every_order, kitchen_after, number, put_in, tell }
import ./kitchen { Kitchen }
import ./menu { dinner, Menu, order, three_climates }

fn done_in(kitchen: Kitchen, name: Str) -> Int { number(kitchen, "waiting {name}", "done_in") }

fn is_all_in_time(kitchen: Kitchen) -> Bool {
  board.text(kitchen).count(" late=0") == kitchen.waiting.size
}

test "the fish and greens are cooked last, after the dishes that can wait" {
  keeps = each("keeps=30m", "")
  sturdy = [Menu.hen, :roots, :gratin].map(item => order(item, "{keeps} serve=90m"))
  delicate = [Menu.fish, :greens].map(item => order(item, "keeps=5m serve=90m"))
  for lines in every_order(sturdy + delicate) {
    kitchen = kitchen_after(lines)
    expect is_all_in_time(kitchen)
    expect board.text(kitchen).count(" stale=0") == if keeps == "" { 2 } else { 5 }
    expect ["fish", "greens"].all(name => 5100 <= done_in(kitchen, name) <= 5400)
    expect ["hen", "roots", "gratin"].all(name => done_in(kitchen, name) < 5100)
  }
}

test "a dinner in three climates and a souffle are all fresh and in time" {
  set_time_limit(120s)
  for lines in every_order(three_climates()) {
    kitchen = kitchen_after(lines)
    expect board.text(kitchen).count(" late=0 stale=0") == 6
    expect 8700 <= done_in(kitchen, "greens") <= 9000
  }
}

test "of two dishes that can't share, the one that keeps longer goes first" {
  fish = order(:fish, each("keeps=2m serve=60m", "keeps=25m serve=60m"))
  souffle = order(:souffle, each("keeps=30m serve=60m", "serve=60m"))
  for lines in every_order([fish, souffle]) {
    kitchen = kitchen_after(lines)
    expect is_all_in_time(kitchen)
    expect (done_in(kitchen, "souffle"), done_in(kitchen, "fish")) == (2513, 3600)
  }
}

test "but it goes last if that's the only way for both to be fresh and in time" {
  // The rolls can wait longer, but not for as long as the beef takes.
  kitchen = kitchen_after([order(:beef, "keeps=20m serve=3h"), order(:rolls, "keeps=30m serve=3h")])
  expect is_all_in_time(kitchen) and done_in(kitchen, "rolls") == 3 * 3600
}

test "it goes last too if the oven isn't free for it any sooner" {
  var kitchen = Kitchen()
  put_in(edit kitchen, order(:beef))
  tell(edit kitchen, [order(:fish, "serve=90m"), order(:roots, "keeps=30m serve=90m")])
  expect is_all_in_time(kitchen) and done_in(kitchen, "fish") == 5400
}

test "a dish has some of its `keeps` to spare if the next is late anyway" {
  kitchen =
    kitchen_after([order(:fish, "keeps=2m serve=60m"), order(:souffle, "keeps=2m serve=60m")])
  expect done_in(kitchen, "fish") + 120 == 3600 + 90
}

test "dishes that can't all be in time don't disturb another table" {
  kitchen = kitchen_after([
    order(:fish, "keeps=2m serve=60m"),
    order(:souffle, "keeps=2m serve=60m"),
    order(:beef, "serve=5h"),
    order(:greens, "keeps=4h serve=5h"),
  ])

  expect done_in(kitchen, "greens") == 5 * 3600 and done_in(kitchen, "beef") < 5 * 3600
}

// Lays dishes out one after another with time to spare, and gives each a serving time and a `keeps`
// that this meets. So there's a plan that has them all fresh and in time.
fn possible_service(edit rng: random.Rng) -> List<Text> {
  var items = copy dinner[..], lines = List<Text>(), end = 0
  rng.shuffle(edit items)
  for item in items[..2 + rng.below(5)] {
    end += done_in(kitchen_after([order(item)]), item.name) + 300
    spare = rng.below(3600)
    lines.push(order(item, "serve={end + spare} keeps={spare + 120 + rng.below(600)}"))
  }

  rng.shuffle(edit lines)
  lines
}

test "in 500 services that can be all fresh and in time, the plan finds a way" {
  set_time_limit(120s)
  var rng = random.new(1)
  for _ in 0..500 {
    expect is_all_in_time(kitchen_after(possible_service(edit rng)))
  }
}
