import random
import ./helpers { act, Action, ask, kitchen_after, number, put_in, shown, tell, wait }
import ./kitchen { Kitchen }
import ./menu { lunch, order }

fn stays(kitchen: Kitchen) -> List<Text> {
  kitchen.upcoming().map(slot => "{slot.dish.name} {slot.from}..{slot.to}")
}

test "a tray is loaded in time to finish as it's served" {
  var kitchen = kitchen_after([order(:buns, "serve=1h")])
  expect ask(edit kitchen, "next") == "ok tray=buns load_in=2940"
  wait(edit kitchen, 100)
  expect ask(edit kitchen, "status")
    .ends_with("\nwaiting buns load_in=2840 done_in=3500 serve_in=3500 late=0")
}

test "dishes for one table finish together, and the longer goes in first" {
  var kitchen = kitchen_after([order(:buns), order(:roots), "serve 1h buns roots"])
  expect stays(kitchen) == ["roots 2499..3600", "buns 2940..3600"]
}

test "of two dishes that can't share, one is cooked early and neither late" {
  kitchen = kitchen_after([order(:buns, "serve=1h"), order(:fish, "serve=1h")])
  expect stays(kitchen) == ["fish 1863..2710", "buns 2940..3600"]
}

test "a dish that would be late behind another is cooked early, beside what's inside" {
  var kitchen = Kitchen()
  put_in(edit kitchen, "add ham heat=160-180 humidity=0-40 thickness=30 start=20 time=55m")
  tell(edit kitchen, [order(:buns, "serve=80m"), order(:fish, "serve=80m")])
  for name in ["buns", "fish"] { expect shown(kitchen, "waiting {name}", "late") == "0" }
}

test "a serving time that can't be met is reported as late" {
  kitchen = kitchen_after([order(:buns, "serve=5m")])
  expect stays(kitchen) == ["buns 300..960"]
  expect shown(kitchen, "waiting buns", "late") == "660"
}

test "a tray with no serving time uses a gap only if it fits" {
  var kitchen = kitchen_after([order(:fish), order(:buns, "serve=1h")])
  expect stays(kitchen) == ["fish 100..947", "buns 2940..3600"]
  tell(edit kitchen, ["serve 20m buns"])
  expect stays(kitchen) == ["buns 540..1200", "fish 1430..2277"]
  tell(edit kitchen, ["serve asap buns"])
  expect stays(kitchen) == ["fish 100..947", "buns 1177..1837"]
}

test "a tray waits for a cleaning, and for the air to change after it" {
  expect stays(kitchen_after([order(:buns), "clean"])) == ["buns 1360..2020"]
}

test "a finished tray keeps out what it can't share with until it's unloaded" {
  var kitchen = Kitchen()
  put_in(edit kitchen, order(:buns))
  wait(edit kitchen, 3600)
  tell(edit kitchen, [order(:fish)])
  expect ask(edit kitchen, "next") == "ok tray=fish load_in=231"
}

test "after any service, every tray is planned, and one that's due can go in" (
  actions: List<Action>,
) {
  var kitchen = Kitchen()
  for action in actions { act(edit kitchen, action) }

  slots = kitchen.upcoming()
  expect slots.map(slot => slot.dish.name).sorted()
    == kitchen.waiting.map(dish => dish.name).sorted()
  for slot in slots {
    expect 0 <= slot.from < slot.to
    if slot.from > 0 { continue }

    tell(edit kitchen, ["open"])
    while kitchen.oven.air.heat > slot.dish.accepts.high.heat * degree { wait(edit kitchen, 1) }
    tell(edit kitchen, ["load {slot.dish.name}"])
  }
}

// Whether a shelf is free for this whole stay, with ten minutes to spare on each side of any tray
// that it can't share with. That's more than any change of air takes.
fn is_plainly_free(others: [Slot], dish: Dish, from: Int, to: Int) -> Bool {
  near = others.filter(other => other.from < to + 600 and from - 600 < other.to)
  near.size < 6 and near.all(other => other.dish.accepts.can_share_with(dish.accepts))
}

test "whatever is inside, no dish is planned late if there's a gap for it in time" (seed: u32) {
  set_time_limit(120s)
  var rng = random.new(seed), kitchen = Kitchen()
  accepts = lunch[rng.below(lunch.size)].tray.cut_text(" thickness").0
  for i in 0..rng.below(7) {
    put_in(edit kitchen, "add ham-{i} {accepts} thickness=30 start=20 time={1 + rng.below(90)}m")
  }

  for item in lunch {
    if rng.below(3) == 0 {
      tell(edit kitchen, [order(item, "serve={60 + rng.below(60)}m")])
    }
  }

  waiting = kitchen.upcoming()
  all = schedule_inside(kitchen.oven, forecast.seconds_left(kitchen.oven)).slots + waiting
  for slot in waiting {
    serve_in = kitchen.serving.serve_in(slot.dish.name) else panic("each has a serving time")
    if slot.to <= serve_in { continue }

    others = all.filter(other => other.dish != slot.dish)
    length = slot.to - slot.from
    for from in 600..serve_in - length by 60 {
      expect not is_plainly_free(others, slot.dish, from, from + length)
    }
  }
}

// ## Known limits
// README.md gives these. They say what the plan does, and not what's best.

test "the plan has a meringue late, though the rolls could go first" {
  kitchen = kitchen_after([
    order(:rolls, "keeps=2h serve=110m"),
    order(:meringue, "keeps=2h serve=110m"),
    order(:roast, "keeps=30m serve=110m"),
  ])

  expect stays(kitchen) == ["roast 2404..6120", "rolls 6060..6600", "meringue 6840..12330"]
  expect number(kitchen, "waiting meringue", "late") == 5730
}

test "the plan has crisps late, though they, a beef and rolls can all be in time" {
  kitchen = kitchen_after([
    order(:beef, "keeps=45m serve=85m"),
    order(:crisps, "keeps=10m serve=85m"),
    order(:rolls, "keeps=2h serve=85m"),
  ])

  for (name, load_in) in [("rolls", 340), ("beef", 1160), ("crisps", 5210)] {
    expect number(kitchen, "waiting {name}", "load_in") == load_in
  }

  expect number(kitchen, "waiting crisps", "late") == 1370
}
