import random
import ./climate { Tolerance }
import ./dish { Goal, Seconds, StartHeat }

fn tray_of(thickness: Thickness, start: StartHeat, goal: Goal) -> Tray {
  accepts = Tolerance { ..climate.any_climate, low: Climate { heat: 100, humidity: 0 } }
  Tray(Dish { name: "test", accepts, thickness, start, goal })
}

fn steady(heat: Int, humidity: Int) -> Air {
  Air { heat: heat * degree, steam: humidity * air.percent }
}

fn seconds_in(around: Air, take tray: Tray) -> Int {
  var cooking = tray, seconds = 0
  while not cooking.is_done {
    cooking.cook(around, full_pace)
    seconds += 1
  }

  seconds
}

test "familiar dishes take about as long as a cook would expect" {
  chicken_breast = tray_of(30, 4, :probed(74, 15))
  expect seconds_in(steady(180, 0), chicken_breast) / 60 == 21
  expect seconds_in(steady(180, 100), chicken_breast) / 60 == 8

  roast_beef = tray_of(100, 4, :probed(55, 60))
  expect seconds_in(steady(160, 0), roast_beef) / 60 == 98
}

test "a timer starts once the center is at room temperature" {
  minutes =
    [20, 4, -18].map(start => seconds_in(steady(180, 0), tray_of(30, start, :timed(600))) / 60)
  expect minutes == [10, 14, 19]
}

test "a tray that goes in hot still needs its whole hold" {
  expect seconds_in(steady(180, 0), tray_of(30, 74, :probed(74, 90))) == 90
}

test "a center stops at boiling" {
  var tray = tray_of(1, 99, :timed(1))
  for _ in 0..100 { tray.cook(steady(300, 100), full_pace) }
  expect tray.center == 100 * degree
}

type Spell { heat: Int, seconds: Int } where 20 <= heat <= 100 and 1 <= seconds <= 40

test "a probed dish is done just when its readings have an unbroken hold" (spells: List<Spell>) {
  var tray = tray_of(1, 59, :probed(60, 30)), seen: List<Int> = [59 * degree], has_held = false
  for spell in spells {
    for _ in 0..spell.seconds {
      tray.cook(steady(spell.heat, 100), full_pace)
      seen.push(tray.center)
      if seen.size > 30 and seen.last_items(31).all(heat => heat >= 60 * degree) { has_held = true }
      expect tray.is_done == has_held
    }
  }
}

// This keeps every reading of the hold, where a tray keeps only counts.
test "whatever targets a dish is given, it's done just after an unbroken hold at the last" {
  var rng = random.new(each(0..300)), target: Target = 60
  hold: Seconds = 1 + rng.below(120)
  var tray = tray_of(1, 50 + rng.below(20), :probed(target, hold))
  var held: List<Int> = if tray.center >= target * degree { [tray.center] } else { [] }
  for _ in 0..100 {
    // The hottest of this air takes the center past two whole degrees in a second.
    around = steady(if rng.below(8) == 0 { 300 } else { 20 + rng.below(70) }, 100)
    for _ in 0..rng.below(3) * rng.below(10) {
      tray.cook(around, full_pace)
      if tray.center >= target * degree { held.push(tray.center) } else { held.clear() }
      expect tray.is_done == (held.size > hold)
      if tray.is_done { return }
    }

    target = (tray.center / degree + 2 - rng.below(12)).clamp(30, 99)
    tray.set_target(target)
    if held.is_empty() { held.push(tray.center) }
    while held.any(heat => heat < target * degree) { _ = held.remove(0) }
    expect tray.seconds_held() == max(held.size - 1, 0) and not tray.is_done
  }
}

test "the closed form is within a second and 1% of the model" {
  goal = each(Goal.timed(60), Goal.probed(55, 1), Goal.probed(99, 60))
  tray = tray_of(each(1, 30, 200), each(-40, 20, 99), goal)
  setting = each(Climate { heat: 100, humidity: 0 }, Climate { heat: 300, humidity: 100 })
  modeled = seconds_in(steady(setting.heat, setting.humidity), tray)
  expect (steady_time(tray.dish, setting) - modeled).abs() <= 1 + modeled / 100
}

test "after a change of setting, the closed form is within a minute and 1% of the model" {
  goal = each(Goal.timed(600), Goal.probed(55, 1), Goal.probed(90, 600))
  var tray = tray_of(each(1, 30, 200), each(-40, 20, 99), goal)
  cool = Climate { heat: 110, humidity: 0 }
  hot = Climate { heat: 250, humidity: 100 }
  (before, after) = each((cool, hot), (hot, cool))

  first_air = steady(before.heat, before.humidity)
  for _ in 0..seconds_in(first_air, tray) * each(0, 3, 9) / 10 { tray.cook(first_air, full_pace) }

  estimated = time_left_after_change(tray.dish, seconds_in(first_air, tray), before, after)
  modeled = seconds_in(steady(after.heat, after.humidity), tray)
  expect (estimated - modeled).abs() <= 60 + modeled / 100
}
