// A tray that goes in may change the setting, and so slow the others. It *spoils* one if that adds
// more than five minutes to its `late`. Nothing here is estimated. Times are in seconds from now.
import ./dish { Dish, Name }
import ./forecast
import ./oven { Oven, shelf_count }
import ./serving { Serving }

pub const max_added_late = 5 * 60

// Whether it spoils the tray to move its finish from `before` to `after`.
pub fn is_spoiled(serving: Serving, name: Name, before: Int, after: Int) -> Bool {
  serving.serve_in(name) is some(serve_in) and after - max(before, serve_in) > max_added_late
}

// The trays inside that the dish would spoil if it went in now, by the exact forecast. Both ovens
// here pay for the door and the cold tray, so only the setting differs.
pub fn spoiled_now(oven: Oven, serving: Serving, dish: Dish) -> List<Name> {
  claim if result.is_empty() { is_harmless(oven, serving, dish) }
  claim every name in result { oven.holds(name) }

  is_any_at_stake =
    oven.shelves.any(shelf => shelf is some(tray) and serving.has_time_for(tray.dish))
  if not is_any_at_stake { return [] }

  (cooled, waited) = oven.cooled_for(dish)
  chilled = cooled.chilled_by(dish)
  changed = chilled.set_for(dish)
  if changed.setting == chilled.setting { return [] }

  before = forecast.seconds_left(chilled)
  after = forecast.seconds_left(changed)

  var spoiled = List<Name>()
  for at, shelf in oven.shelves {
    name = shelf?.dish.name else continue
    if is_spoiled(serving, name, waited + before[at], waited + after[at]) { spoiled.push(name) }
  }

  spoiled
}

// The same, if the oven is left shut for this long first.
pub fn spoiled_after(seconds: Int, oven: Oven, serving: Serving, dish: Dish) -> List<Name> {
  if oven.is_empty() or oven.set_for(dish).setting == oven.setting { return [] }

  var future = oven.closed()
  for _ in 0..seconds { future.tick() }
  spoiled_now(future, Serving { ..serving, now: serving.now + seconds }, dish)
}

// ## What the claims mean

// **Waiting.** Suppose that the door is opened now, and the dish goes in as soon as the air is cool
// enough. Then its setting adds at most five minutes to the `late` of each tray inside. The number
// is written out, so that changing the code's can't change the rule.
pub spec fn is_harmless(oven: Oven, serving: Serving, dish: Dish) -> Bool {
  if oven.cooled_for(dish) returns (cooled, waited)
      and forecast.seconds_left(cooled.chilled_by(dish)) returns anyway
      and forecast.seconds_left(cooled.chilled_by(dish).set_for(dish)) returns left {
    every at in 0..shelf_count {
      if oven.shelves[at] is some(tray) and serving.times.get(tray.dish.name) is some(time) {
        serve_in = time - serving.now - waited
        max(left[at] - serve_in, 0) <= max(anyway[at] - serve_in, 0) + 300
      }
    }
  }
}
