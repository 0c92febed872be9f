// Holds a waiting tray back if it would spoil another. Times are in seconds from now, and a tray on
// *standby* has no serving time. These are all the cases in which a newcomer is held back:
//
//     The newcomer           Would spoil                                 Judged by
//  1  is due now             a tray inside                               the exact forecast
//  2  is the next to go in   a tray inside, by then                      the exact forecast
//  3  goes in at any time    a tray inside, by then                      an estimate
//  4  is on standby          a tray that has to follow one inside        an estimate
//  5  joins a waiting tray   that one, as the board will then show it    an estimate
//  6  meets a waiting tray   that one, by when it will really be done    an estimate
//  7  is on standby          any tray, in some other way                 two estimated plans
//
// Only the first is proved. `hold_back` tries the first six, and `decide_waits` the last.
import ./dish { Name }
import ./estimate { Outlook }
import ./oven { Oven }
import ./schedule { Schedule, Slot }
import ./serving { Serving }
import ./spoiling { is_harmless, is_spoiled, max_added_late }
import ./tray

// A schedule, as its waiting trays are gone through in order of loading.
type Review {
  oven: read Oven,
  serving: read Serving,
  inside: [Slot],
  draft: Schedule,      // As it was before any tray was held back.
  earlier: List<Slot>,  // The trays inside, and the waiting ones that have passed so far.
}

// Holds back each waiting tray that would spoil another, until that one is out. The schedule begins
// with the slots of the trays inside. Returns the first tray that each of those had to wait for.
pub fn hold_back(
  edit schedule: Schedule,
  inside: [Slot],
  oven: Oven,
  serving: Serving,
) -> Map<Name, Name> {
  proved require inside.size <= schedule.slots.size and lists_all(inside, oven)
  claim is_postponed(schedule.slots, old schedule.slots, inside.size)
  claim every at in inside.size..schedule.slots.size {
    if schedule.slots[at].from == 0 { is_harmless(oven, serving, schedule.slots[at].dish) }
  }

  var review = Review { oven, serving, inside, draft: schedule, earlier: inside }
  var waits = Map<Name, Name>()
  var pending = List<Int>()
  for at in inside.size..schedule.slots.size {
    invariant every other: Int { pending.has(other) == (inside.size <= other < at) }

    pending.push(at)
  }

  while pending.find_min_by(at => schedule.slots[at].from) is some(place) {
    invariant every at in pending { inside.size <= at < schedule.slots.size }
    invariant every at in inside.size..schedule.slots.size {
      slot = schedule.slots[at]
      pending.has(at) or slot.from != 0 or is_harmless(oven, serving, slot.dish)
    }

    at = pending[place]
    newcomer = schedule.slots[at]
    if review.spoiled_by(newcomer, schedule).max_by(slot => slot.to) is some(last) {
      _ = waits.get_or_insert(newcomer.dish.name, last.dish.name)
      schedule.postpone(at, last.makes_way_for(newcomer.dish))
    } else {
      review.earlier.push(newcomer)
      _ = pending.remove(place)
    }
  }

  waits
}

fn Review.spoiled_by(self, newcomer: Slot, schedule: Schedule) -> List<Slot> {
  proved require lists_all(@inside, @oven) and @inside.size <= schedule.slots.size
  claim if result.is_empty() and newcomer.from == 0 { is_harmless(@oven, @serving, newcomer.dish) }

  waiting = schedule.slots[@inside.size..]
  @spoiled_inside(newcomer)
    + @inside.filter(slot => @seems_to_spoil_follower(newcomer, slot, waiting))
    + waiting.filter(slot => {
      @is_at_stake(newcomer, slot)
        and (@seems_to_spoil_on_board(newcomer, slot)
          or @seems_to_spoil_finish(newcomer, slot, schedule))
    })
}

// ## Spoiling a tray that's inside

// The forecast knows only of the trays inside, so it's the whole answer just for the first
// newcomer.
fn Review.spoiled_inside(self, newcomer: Slot) -> List<Slot> {
  proved require lists_all(@inside, @oven)
  claim if result.is_empty() and newcomer.from == 0 { is_harmless(@oven, @serving, newcomer.dish) }

  // A cook may load any of the trays that are due first, so each has to be harmless by itself.
  is_first = @earlier.size == @inside.size
  if newcomer.from == 0 {
    spoiled = @exactly_spoiled_now(newcomer)
    if is_first or not spoiled.is_empty() { return spoiled }
  }

  // An estimate is quicker, so the forecast is asked about the next tray only if that finds no
  // harm.
  estimated = @inside.filter(slot => @seems_to_spoil_inside(newcomer, slot))
  is_next = is_first and @inside.all(slot => newcomer.from < slot.to)
  if is_next and estimated.is_empty() { @exactly_spoiled_when_due(newcomer) } else { estimated }
}

// Case 1.
fn Review.exactly_spoiled_now(self, newcomer: Slot) -> List<Slot> {
  proved require lists_all(@inside, @oven)
  claim if result.is_empty() { is_harmless(@oven, @serving, newcomer.dish) }

  names = spoiling.spoiled_now(@oven, @serving, newcomer.dish)
  spoiled = @inside.filter(slot => names.has(slot.dish.name))
  prove if names.first() is some(name) {
    any slot in spoiled { slot.dish.name == name }
  }

  spoiled
}

// Case 2. Nothing goes in or out before then, so the check that it will face can be made now.
fn Review.exactly_spoiled_when_due(self, newcomer: Slot) -> List<Slot> {
  names = spoiling.spoiled_after(newcomer.from, @oven, @serving, newcomer.dish)
  @inside.filter(slot => names.has(slot.dish.name))
}

// Case 3.
fn Review.seems_to_spoil_inside(self, newcomer: Slot, slot: Slot) -> Bool {
  @spoils_outlook(newcomer, slot, Outlook { setting: @oven.setting, done_in: slot.to })
}

// Whether the board would show the slot's tray as spoiled once the newcomer was in beside it, if
// that tray's outlook began as `start`. Cases 3, 5 and 6 all ask this.
fn Review.spoils_outlook(self, newcomer: Slot, slot: Slot, start: Outlook) -> Bool {
  time = newcomer.from
  if not (slot.from <= time < slot.to) { return false }

  before = start.at(time, slot, @earlier)
  after = start.at(time, slot, @earlier + [newcomer])
  is_spoiled(@serving, slot.dish.name, before.done_in, after.done_in)
}

// ## Spoiling a tray that's waiting

// Case 4. The slot's tray is inside, and may well be in time itself. It's the one to wait for.
fn Review.seems_to_spoil_follower(self, newcomer: Slot, slot: Slot, waiting: [Slot]) -> Bool {
  if @serving.has_time_for(newcomer.dish) or newcomer.from >= slot.to { return false }

  before = estimate.slot_inside_among(slot, @oven.setting, @earlier)
  after = estimate.slot_inside_among(slot, @oven.setting, @earlier + [newcomer])
  waiting.any(next => {
    if next.dish.accepts.can_share_with(slot.dish.accepts) { return false }
    length = next.to - next.from
    anyway = max(next.to, before.makes_way_for(next.dish) + length)
    is_spoiled(@serving, next.dish.name, anyway, after.makes_way_for(next.dish) + length)
  })
}

// Cases 5 and 6 are about another tray that's in at the same time, and has a serving time.
fn Review.is_at_stake(self, newcomer: Slot, slot: Slot) -> Bool {
  slot.overlaps(newcomer.from, newcomer.to)
    and slot.dish.name != newcomer.dish.name
    and @serving.has_time_for(slot.dish)
}

// Case 5. Once the slot's tray is inside, its `late` won't allow for any company that's still to
// come or go, so case 1 would hold the newcomer back then. This goes by the outlook at best, which
// leaves a close call until it can be made exactly.
fn Review.seems_to_spoil_on_board(self, newcomer: Slot, slot: Slot) -> Bool {
  @earlier.any(other => other.dish == slot.dish)
    and @spoils_outlook(newcomer, slot, estimate.outlook_alone(slot).at_best())
}

// Case 6. A newcomer gives way to a tray that goes in first, and a standby one to any.
fn Review.seems_to_spoil_finish(self, newcomer: Slot, slot: Slot, schedule: Schedule) -> Bool {
  is_standby = not @serving.has_time_for(newcomer.dish)
  if not is_standby and slot.from > newcomer.from { return false }

  // A waiting tray's times already allow for its company, so one that's in time is unharmed.
  name = slot.dish.name
  if @serving.late(name, @end_among(slot, schedule.slots)) <= max_added_late { return false }

  // The trays that have a serving time have first call on any time that there is to spare.
  ahead = schedule.slots.filter(other => is_standby and @serving.has_time_for(other.dish))
  company = @earlier + ahead
  is_spoiled(@serving, name, @end_among(slot, company), @end_among(slot, company + [newcomer]))
    or @spoils_outlook(newcomer, slot, estimate.outlook_alone(slot))
}

// When a waiting tray would be done with this company, in place of what it had in the draft.
fn Review.end_among(self, slot: Slot, company: [Slot]) -> Int {
  drafted = estimate.cooking_on_average(@draft.slot_of(slot.dish), @draft.slots)
  slot.to - drafted + estimate.cooking_on_average(slot, company)
}

// Case 7. The last tray in a schedule `without` the standby trays that's spoiled in the `whole`
// one.
pub fn last_spoiled_by_standby(without: Schedule, whole: Schedule, serving: Serving) -> Slot? {
  standby = whole.slots.filter(slot => not without.slots.any(other => other.dish == slot.dish))
  spoiled = without.slots.filter(slot => {
    end = whole.slot_of(slot.dish).to
    visits = 2 * standby.count(other => other.from < end)
    is_spoiled(serving, slot.dish.name, slot.to + visits * estimate.max_visit_allowance, end)
  })

  spoiled.max_by(slot => slot.to)
}

// ## Starting early, so that no tray has to be held back

// A risk is `likely` if the outlook shows it, and `possible` if the outlook at worst does. A head
// start costs little, so it's given for any that's possible. Planning two dishes apart may make one
// late, so that's tried only for a likely one.
pub type Risk = likely | possible

// The board's `late` supposes that the setting stays as a newcomer leaves it. So one that's planned
// to share could still be held back when it falls due. Returns how much sooner the slot's tray has
// to go in for the board to show it in time throughout, or none if there's no such risk.
pub fn head_start(slot: Slot, slots: [Slot], serving: Serving, risk: Risk) -> Int? {
  serve_in = try serving.serve_in(slot.dish.name)
  if slot.to > serve_in { return none }

  company = slots.filter(other => other.overlaps(slot.from, slot.to))
  start = estimate.outlook_alone(slot)
  leads = company.filter_map(newcomer => {
    time = newcomer.from
    joins = slot.from <= time and newcomer.dish != slot.dish
    if not (joins and serving.has_time_for(newcomer.dish)) { return none }

    before = start.at(time, slot, company.filter(other => other.from < time))
    after = start.at(time, slot, company)
    feared = match risk {
      :likely => after
      :possible => after.at_worst()
    }

    if not is_spoiled(serving, slot.dish.name, before.done_in, feared.done_in) { return none }

    affordable =
      tray.time_left_after_change(slot.dish, serve_in - time, after.setting, before.setting)
    before.done_in - time - affordable
  })

  leads.max()
}

// ## What the claims mean

pub spec fn lists_all(inside: [Slot], oven: Oven) -> Bool {
  every shelf in oven.shelves {
    if shelf is some(tray) {
      any slot in inside { slot.dish == tray.dish }
    }
  }
}

// The same stays, none of them sooner, and the first `fixed` just as they were.
pub spec fn is_postponed(slots: [Slot], before: [Slot], fixed: Int) -> Bool {
  slots.size == before.size and every at in 0..slots.size {
    slots[at].dish == before[at].dish
      and slots[at].from >= before[at].from
      and slots[at].to - slots[at].from == before[at].to - before[at].from
      and (at >= fixed or slots[at] == before[at])
  }
}
