// A tray that goes in may change the setting, and so slow the others. It *spoils* one if that adds
// more than five minutes to its `late`. A *standby* tray has no serving time. Times are in seconds
// from now.
import ./dish { Dish, Name }
import ./estimate { Outlook }
import ./forecast
import ./oven { Oven, shelf_count }
import ./schedule { Schedule, Slot }
import ./serving { Serving }
import ./tray

const max_added_late = 5 * 60
const outlook_margin = 150  // For the error of an estimate, and the door that it leaves out.

// Whether it spoils the tray to move its finish from `before` to `after`.
fn is_spoiled(serving: Serving, name: Name, before: Int, after: Int) -> Bool {
  serving.serve_in(name) is some(serve_in) and after - max(before, serve_in) > max_added_late
}

// The trays inside that the dish would spoil if it went in now, by the exact forecast. Both ovens
// here pay for the door and the cold tray, so only the setting differs.
pub fn spoiled_now(oven: Oven, serving: Serving, dish: Dish) -> List<Name> {
  claim if result.is_empty() { is_harmless(oven, serving, dish) }
  claim every name in result { oven.holds(name) }

  is_any_at_stake =
    oven.shelves.any(shelf => shelf is some(tray) and serving.has_time_for(tray.dish))
  if not is_any_at_stake { return [] }

  (cooled, waited) = oven.cooled_for(dish)
  chilled = cooled.chilled_by(dish)
  changed = chilled.set_for(dish)
  if changed.setting == chilled.setting { return [] }

  before = forecast.seconds_left(chilled)
  after = forecast.seconds_left(changed)

  var spoiled = List<Name>()
  for at, shelf in oven.shelves {
    name = shelf?.dish.name else continue
    if is_spoiled(serving, name, waited + before[at], waited + after[at]) { spoiled.push(name) }
  }

  spoiled
}

// The same, if the oven is left shut for this long first.
fn spoiled_after(seconds: Int, oven: Oven, serving: Serving, dish: Dish) -> List<Name> {
  if oven.is_empty() or oven.set_for(dish).setting == oven.setting { return [] }

  var future = oven.closed()
  for _ in 0..seconds { future.tick() }
  spoiled_now(future, Serving { ..serving, now: serving.now + seconds }, dish)
}

// A schedule, as its waiting trays are gone through in order of loading.
type Review {
  oven: read Oven,
  serving: read Serving,
  inside: [Slot],
  draft: Schedule,      // As it was before any tray was held back.
  earlier: List<Slot>,  // The trays inside, and the waiting ones that have passed so far.
}

// Holds back each waiting tray that would spoil another, until that one is out. The schedule begins
// with the slots of the trays inside. Returns the first tray that each of those had to wait for.
pub fn hold_back(
  edit schedule: Schedule,
  inside: [Slot],
  oven: Oven,
  serving: Serving,
) -> Map<Name, Name> {
  proved require inside.size <= schedule.slots.size and lists_all(inside, oven)
  claim is_postponed(schedule.slots, old schedule.slots, inside.size)
  claim every at in inside.size..schedule.slots.size {
    if schedule.slots[at].from == 0 { is_harmless(oven, serving, schedule.slots[at].dish) }
  }

  var review = Review { oven, serving, inside, draft: schedule, earlier: inside }
  var waits = Map<Name, Name>()
  var pending = List<Int>()
  for at in inside.size..schedule.slots.size {
    invariant every other: Int { pending.has(other) == (inside.size <= other < at) }

    pending.push(at)
  }

  while pending.find_min_by(at => schedule.slots[at].from) is some(place) {
    invariant every at in pending { inside.size <= at < schedule.slots.size }
    invariant every at in inside.size..schedule.slots.size {
      slot = schedule.slots[at]
      pending.has(at) or slot.from != 0 or is_harmless(oven, serving, slot.dish)
    }

    at = pending[place]
    newcomer = schedule.slots[at]
    waiting = schedule.slots[inside.size..]
    spoiled = review.spoiled_inside(newcomer)
      + inside.filter(slot => review.holds_up_follower(newcomer, slot, waiting))
      + waiting.filter(slot => review.spoils_waiting(newcomer, slot, schedule))
    if spoiled.max_by(slot => slot.to) is some(last) {
      _ = waits.get_or_insert(newcomer.dish.name, last.dish.name)
      schedule.postpone(at, last.makes_way_for(newcomer.dish))
    } else {
      review.earlier.push(newcomer)
      _ = pending.remove(place)
    }
  }

  waits
}

fn Review.spoiled_inside(self, newcomer: Slot) -> List<Slot> {
  proved require lists_all(@inside, @oven)
  claim if result.is_empty() and newcomer.from == 0 { is_harmless(@oven, @serving, newcomer.dish) }

  // A cook may load any of the trays that are due first, so each has to be harmless by itself.
  is_first = @earlier.size == @inside.size
  if newcomer.from == 0 {
    names = spoiled_now(@oven, @serving, newcomer.dish)
    spoiled = @inside.filter(slot => names.has(slot.dish.name))
    prove if names.first() is some(name) {
      any slot in spoiled { slot.dish.name == name }
    }

    if is_first or not spoiled.is_empty() { return spoiled }
  }

  estimated = @inside.filter(slot => {
    @spoils_on_entry(newcomer, slot, Outlook { setting: @oven.setting, done_in: slot.to })
  })

  // If it's the cook's next job, the check that it will face when it falls due can be made now.
  is_next = is_first and @inside.all(slot => newcomer.from < slot.to)
  if not is_next or not estimated.is_empty() { return estimated }
  foreseen = spoiled_after(newcomer.from, @oven, @serving, newcomer.dish)
  @inside.filter(slot => foreseen.has(slot.dish.name))
}

// A standby tray may slow one inside that's still in time, and so spoil the next.
fn Review.holds_up_follower(self, newcomer: Slot, slot: Slot, waiting: [Slot]) -> Bool {
  if @serving.has_time_for(newcomer.dish) or newcomer.from >= slot.to { return false }

  before = estimate.slot_inside_among(slot, @oven.setting, @earlier)
  after = estimate.slot_inside_among(slot, @oven.setting, @earlier + [newcomer])
  waiting.any(next => {
    if next.dish.accepts.can_share_with(slot.dish.accepts) { return false }
    length = next.to - next.from
    anyway = max(next.to, before.makes_way_for(next.dish) + length)
    is_spoiled(@serving, next.dish.name, anyway, after.makes_way_for(next.dish) + length)
  })
}

fn Review.spoils_waiting(self, newcomer: Slot, slot: Slot, schedule: Schedule) -> Bool {
  name = slot.dish.name
  if not slot.overlaps(newcomer.from, newcomer.to) or name == newcomer.dish.name { return false }

  serve_in = @serving.serve_in(name) else return false
  if @will_be_held_back(newcomer, slot) { return true }

  // A waiting tray's times already allow for its company, so one that's in time is unharmed.
  is_standby = not @serving.has_time_for(newcomer.dish)
  gives_way = is_standby or slot.from <= newcomer.from
  if not gives_way or @end_among(slot, schedule.slots) <= serve_in + max_added_late { return false }

  // The trays that have a serving time have first call on any time that there is to spare.
  ahead = schedule.slots.filter(other => is_standby and @serving.has_time_for(other.dish))
  company = @earlier + ahead
  is_spoiled(@serving, name, @end_among(slot, company), @end_among(slot, company + [newcomer]))
    or @spoils_on_entry(newcomer, slot, estimate.outlook_alone(slot))
}

// Once the slot's tray is inside, its `late` won't allow for any company that's still to come or
// go. A close call is left until then, when it can be made exactly.
fn Review.will_be_held_back(self, newcomer: Slot, slot: Slot) -> Bool {
  if not @earlier.any(other => other.dish == slot.dish) { return false }
  outlook = estimate.outlook_alone(slot)
  @spoils_on_entry(newcomer, slot, Outlook { ..outlook, done_in: outlook.done_in - outlook_margin })
}

// When a waiting tray would be done with this company, in place of what it had in the draft.
fn Review.end_among(self, slot: Slot, company: [Slot]) -> Int {
  drafted = estimate.cooking_on_average(@draft.slot_of(slot.dish), @draft.slots)
  slot.to - drafted + estimate.cooking_on_average(slot, company)
}

// Whether the board would show the slot's tray as spoiled once the newcomer was in beside it.
fn Review.spoils_on_entry(self, newcomer: Slot, slot: Slot, start: Outlook) -> Bool {
  time = newcomer.from
  if not (slot.from <= time < slot.to) { return false }

  before = start.at(time, slot, @earlier)
  after = start.at(time, slot, @earlier + [newcomer])
  is_spoiled(@serving, slot.dish.name, before.done_in, after.done_in)
}

// The last tray in a schedule `without` the standby trays that's spoiled in the `whole` one.
pub fn last_spoiled(without: Schedule, whole: Schedule, serving: Serving) -> Slot? {
  standby = whole.slots.filter(slot => not without.slots.any(other => other.dish == slot.dish))
  spoiled = without.slots.filter(slot => {
    end = whole.slot_of(slot.dish).to
    visits = 2 * standby.count(other => other.from < end)
    is_spoiled(serving, slot.dish.name, slot.to + visits * estimate.max_visit_allowance, end)
  })

  spoiled.max_by(slot => slot.to)
}

// The board's `late` supposes that the setting stays as a newcomer leaves it. So one that's planned
// to share could still be held back when it falls due. Returns how much sooner the slot's tray has
// to go in for the board to show it in time throughout, or none if there's no such risk, even with
// an estimate that's `margin` too short.
pub fn head_start(
  slot: Slot,
  slots: [Slot],
  serving: Serving,
  margin: Int = outlook_margin,
) -> Int? {
  serve_in = try serving.serve_in(slot.dish.name)
  if slot.to > serve_in { return none }

  company = slots.filter(other => other.overlaps(slot.from, slot.to))
  start = estimate.outlook_alone(slot)
  leads = company.filter_map(newcomer => {
    time = newcomer.from
    joins = slot.from <= time and newcomer.dish != slot.dish
    if not (joins and serving.has_time_for(newcomer.dish)) { return none }

    before = start.at(time, slot, company.filter(other => other.from < time))
    after = start.at(time, slot, company)
    if not is_spoiled(serving, slot.dish.name, before.done_in, after.done_in + margin) {
      return none
    }

    affordable =
      tray.time_left_after_change(slot.dish, serve_in - time, after.setting, before.setting)
    before.done_in - time - affordable
  })

  leads.max()
}

// ## What the claims mean

// **Waiting.** Suppose that the door is opened now, and the dish goes in as soon as the air is cool
// enough. Then its setting adds at most five minutes to the `late` of each tray inside. The number
// is written out, so that changing the code's can't change the rule.
pub spec fn is_harmless(oven: Oven, serving: Serving, dish: Dish) -> Bool {
  if oven.cooled_for(dish) returns (cooled, waited)
      and forecast.seconds_left(cooled.chilled_by(dish)) returns anyway
      and forecast.seconds_left(cooled.chilled_by(dish).set_for(dish)) returns left {
    every at in 0..shelf_count {
      if oven.shelves[at] is some(tray) and serving.times.get(tray.dish.name) is some(time) {
        serve_in = time - serving.now - waited
        max(left[at] - serve_in, 0) <= max(anyway[at] - serve_in, 0) + 300
      }
    }
  }
}

pub spec fn lists_all(inside: [Slot], oven: Oven) -> Bool {
  every shelf in oven.shelves {
    if shelf is some(tray) {
      any slot in inside { slot.dish == tray.dish }
    }
  }
}

// The same stays, none of them sooner, and the first `fixed` just as they were.
pub spec fn is_postponed(slots: [Slot], before: [Slot], fixed: Int) -> Bool {
  slots.size == before.size and every at in 0..slots.size {
    slots[at].dish == before[at].dish
      and slots[at].from >= before[at].from
      and slots[at].to - slots[at].from == before[at].to - before[at].from
      and (at >= fixed or slots[at] == before[at])
  }
}
