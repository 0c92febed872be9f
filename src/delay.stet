// A tray that goes in may change the setting, and so slow the others. It *spoils* one if that adds
// more than five minutes to its `late`. Times are in seconds from now.
import ./dish { Dish, Name }
import ./forecast
import ./oven { Oven }
import ./schedule { Schedule, Slot }

const max_added_late = 5 * 60

// Each tray's serving time on the kitchen's clock, and what that clock says.
pub data Serving { times: read Map<Name, Int>, now: Int }

pub fn Serving.serve_in(self, name: Name) -> Int? { (try @times.get(name)) - @now }

// Whether it spoils the tray to move its finish from `before` to `after`.
fn Serving.is_spoiled(self, name: Name, before: Int, after: Int) -> Bool {
  @serve_in(name) is some(serve_in) and after - max(before, serve_in) > max_added_late
}

// The trays inside that the dish would spoil if it went in now, by the exact forecast. Both ovens
// here pay for the door and the cold tray, so only the setting differs.
fn spoiled_now(oven: Oven, serving: Serving, dish: Dish) -> List<Name> {
  is_any_at_stake =
    oven.shelves.any(shelf => { shelf is some(tray) and serving.times.has(tray.dish.name) })

  if not is_any_at_stake or oven.set_for(dish).setting == oven.setting { return [] }

  (cooled, waited) = oven.cooled_for(dish)
  chilled = cooled.chilled_by(dish)
  before = forecast.seconds_left(chilled)
  after = forecast.seconds_left(chilled.set_for(dish))

  var spoiled = List<Name>()
  for at, shelf in oven.shelves {
    name = shelf?.dish.name else continue
    if serving.is_spoiled(name, waited + before[at], waited + after[at]) { spoiled.push(name) }
  }

  spoiled
}

// Goes through the waiting trays in order of loading, and puts off each that would spoil another
// until that one is out. The schedule begins with the slots of the trays inside.
pub fn hold_back(edit schedule: Schedule, inside: [Slot], oven: Oven, serving: Serving) {
  var pending = List.filled_by(schedule.slots.size - inside.size, i => inside.size + i)
  while pending.find_min_by(at => schedule.slots[at].from) is some(place) {
    at = pending[place]
    newcomer = schedule.slots[at]
    names: List<Name> = if newcomer.from == 0 {
      spoiled_now(oven, serving, newcomer.dish)
    } else {
      []
    }

    victims = inside.filter(slot => names.has(slot.dish.name))
    if victims.max_by(slot => slot.to) is some(victim) {
      schedule.postpone(at, victim.makes_way_for(newcomer.dish))
    } else {
      _ = pending.remove(place)
    }
  }
}
