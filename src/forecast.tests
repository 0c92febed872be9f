import ./helpers { act, Action, put_in, shown, tell, wait }
import ./kitchen { Kitchen }

test "an open door and a cold tray each put a finish time back" {
  var kitchen = Kitchen()
  put_in(edit kitchen, "add duck heat=180 humidity=50 thickness=40 probe=74 hold=2m")
  put_in(edit kitchen, "add scones heat=180 humidity=50 thickness=20 time=20m")
  wait(edit kitchen, 600)
  undisturbed = seconds_left(kitchen.oven)

  tell(edit kitchen, ["open"])
  wait(edit kitchen, 20)
  after_door = seconds_left(kitchen.oven)

  put_in(edit kitchen, "add goose heat=180 humidity=50 thickness=80 start=-18 time=1h")
  after_pie = seconds_left(kitchen.oven)
  for at in 0..2 {
    expect undisturbed[at] < 20 + after_door[at] and after_door[at] < after_pie[at]
  }

  expect shown(kitchen, "inside duck", "done_in") == "{after_pie[0]}"
}

// How much later the tray on the first shelf is done, if the door is opened for this long.
fn delay_from_door(edit kitchen: Kitchen, seconds: Int) -> Int {
  undisturbed = seconds_left(kitchen.oven)[0]
  tell(edit kitchen, ["open"])
  wait(edit kitchen, seconds)
  seconds + seconds_left(kitchen.oven)[0] - undisturbed
}

test "an open door doesn't bring a finish time forward, even in air that's far below freezing" {
  var kitchen = Kitchen()
  put_in(edit kitchen, "add wafer heat=180 humidity=0 thickness=1 start=20 time=90")
  for i in 0..5 {
    put_in(edit kitchen, "add ox-{i} heat=180 humidity=0 thickness=200 start=-40 time=1h")
  }

  expect delay_from_door(edit kitchen, each(1, 10, 30, 100)) >= 0
}

test "an open door doesn't help a tray by keeping freezing air dry" {
  var kitchen = Kitchen()
  put_in(edit kitchen, "add dough heat=30 humidity=65 thickness=175 start=18 time=1")
  for i in 0..2 {
    put_in(edit kitchen, "add ox-{i} heat=30 humidity=65 thickness=200 start=-40 time=1h")
  }

  expect delay_from_door(edit kitchen, each(1, 7, 30, 100)) >= 0
}

test "an open door doesn't help a tray by holding back full steam from freezing air" {
  var kitchen = Kitchen()
  put_in(edit kitchen, "add dough heat=30 humidity=100 thickness=200 start=20 time=22")
  wait(edit kitchen, 4)
  for i in 0..5 {
    put_in(edit kitchen, "add ox-{i} heat=30 humidity=100 thickness=200 start=-40 time=1h")
  }

  expect delay_from_door(edit kitchen, each(1..=10)) >= 0
}

test "an open door doesn't keep in the heat or the steam that the oven is venting" {
  var kitchen = Kitchen()
  accepts = each("heat=30-60 humidity=0", "heat=30 humidity=0-40")
  put_in(edit kitchen, "add dough {accepts} thickness=200 start={each(-40, 18)} time=1m")
  wait(edit kitchen, 100)
  put_in(edit kitchen, "add other heat=30-45 humidity=0 thickness=1 start=99 time=1h")
  expect delay_from_door(edit kitchen, each(1, 10, 20, 30)) >= 0
}

test "after any service, each tray is done at the very second reported" (actions: List<Action>) {
  var kitchen = Kitchen()
  for action in actions { act(edit kitchen, action) }

  promised = seconds_left(kitchen.oven)
  tell(edit kitchen, ["close"])
  start = kitchen.now()
  for seconds in promised.flat_map(left => [max(left - 1, 0), left]).sorted() {
    kitchen.advance_to(start + seconds)
    for at, shelf in kitchen.oven.shelves {
      if shelf is some(tray) { expect tray.is_done == (seconds >= promised[at]) }
    }
  }
}

test "the slowest dishes that can be described do finish" {
  for (fields, hours) in [
    ("heat=100 humidity=0 thickness=200 start=-40 probe=99 hold=24h", 92),
    ("heat=30 humidity=0 thickness=200 start=-40 time=24h", 50),
  ] {
    var kitchen = Kitchen()
    put_in(edit kitchen, "add ox {fields}")
    expect seconds_left(kitchen.oven)[0] / 3600 == hours
  }
}
