// Quick estimates of how long a dish takes, for the plan. Running the oven forward is exact, but a
// plan asks too often for that.
import ./climate { Climate }
import ./dish { Dish, Goal }
import ./schedule { Schedule, Slot }
import ./tray

const loading_allowance = 60  // About how much cooking a dish loses as it goes in.
pub const max_visit_allowance = 30
const climate_samples = 8

pub fn time_alone(dish: Dish) -> Int {
  tray.steady_time(dish, dish.accepts.middle()) + loading_allowance
}

// An average over its settings is often minutes too long for a roast. That only makes it early,
// which does no harm unless it `can_go_stale`.
pub fn time_in_company(draft: Schedule, dish: Dish, can_go_stale: Bool) -> Int {
  slot = draft.slot_of(dish)
  if can_go_stale { return time_to_end(draft, slot) }
  cooking_time(slot, draft.slots) + loading_allowance + door_allowance(draft, slot)
}

// How long a dish takes if it's to be done at the end of its slot.
pub fn time_to_end(draft: Schedule, slot: Slot) -> Int {
  time_to_finish(slot, draft.slots) + loading_allowance + door_allowance(draft, slot)
}

// How long a dish takes if it goes in at the start of its slot. It follows the center on from
// there, through each change of company.
pub fn time_from_start(draft: Schedule, slot: Slot) -> Int {
  outlook = outlook_alone(slot).at(slot.to - 1, slot, draft.slots)
  outlook.done_in - slot.from + door_allowance(draft, slot)
}

fn door_allowance(draft: Schedule, slot: Slot) -> Int {
  visit_allowance(slot.dish.goal) * draft.visits_during(slot)
}

// How long before the end of its slot a dish has to go in. It follows the center back from there,
// through each change of company.
fn time_to_finish(slot: Slot, company: [Slot]) -> Int {
  met = company.filter(other => other.overlaps(slot.from, slot.to))
  changes = met.flat_map(other => [other.from, other.to]).filter(time => slot.from < time < slot.to)
  var time = slot.to, setting = slot.setting_among(met, time - 1), left = 0
  for change in reverse changes.sorted() {
    earlier = slot.setting_among(met, change - 1)
    left = tray.time_left_after_change(slot.dish, left + time - change, setting, earlier)
    time = change
    setting = earlier
  }

  slot.to - time + tray.steady_time(slot.dish, setting) - left
}

// How long the slot's dish takes at the settings that this company gives it, behind a shut door.
pub fn cooking_time(slot: Slot, company: [Slot]) -> Int {
  var total = 0
  for sample in 0..climate_samples {
    time = slot.from + (slot.to - slot.from) * (2 * sample + 1) / (2 * climate_samples)
    total += tray.steady_time(slot.dish, slot.setting_among(company, time))
  }

  total / climate_samples
}

// About how much it loses each time the door opens for another. A center hardly notices.
table visit_allowance(goal: Goal) -> Int {
  :timed(_)     => max_visit_allowance
  :probed(_, _) => 10
}

// When a tray would be done if the oven stayed at this setting, which is what the board supposes of
// a tray that's inside.
pub data Outlook { setting: Climate, done_in: Int }

// A waiting tray's outlook as it goes in, before any company is counted.
pub fn outlook_alone(slot: Slot) -> Outlook {
  Outlook { setting: slot.dish.accepts.middle(), done_in: slot.from + time_alone(slot.dish) }
}

// Follows a tray's outlook from the start of its slot to `time`, as its company comes and goes.
pub fn Outlook.at(self, time: Int, slot: Slot, company: [Slot]) -> Outlook {
  met = company.filter(other => other.overlaps(slot.from, time + 1))
  changes = met.flat_map(other => [max(other.from, slot.from), other.to])
  var outlook = self
  for change in changes.filter(change => change <= time).sorted() {
    setting = slot.setting_among(met, change)
    left =
      tray.time_left_after_change(slot.dish, outlook.done_in - change, outlook.setting, setting)
    outlook = Outlook { setting, done_in: change + left }
  }

  outlook
}

// The stay of a tray that's inside, if this company comes and goes. Its slot supposes that the
// `setting` stays as it is.
pub fn stay_among(slot: Slot, setting: Climate, company: [Slot]) -> Slot {
  last = company.map(other => other.to).max() else return slot
  start = Outlook { setting, done_in: slot.to }
  Slot { ..slot, to: start.at(last, Slot { ..slot, to: last + 1 }, company).done_in }
}
