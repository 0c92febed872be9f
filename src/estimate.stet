// Quick estimates of how long a dish takes, for the plan. Running the oven forward is exact, but a
// plan asks too often for that.
import ./climate { Climate }
import ./dish { Dish, Goal }
import ./schedule { Schedule, Slot }
import ./tray

const loading_allowance = 60  // About how much cooking a dish loses as it goes in.
pub const max_visit_allowance = 30
const climate_samples = 8
const outlook_error = 150  // How far out an outlook may be, since it leaves out the door.

// ## Lengths
// A *length* is how long to book a shelf for, and allows for loading and for the door. These differ
// in how they count the dish's company, which changes the setting as it comes and goes.

// With no company.
pub fn length_alone(dish: Dish) -> Int {
  tray.steady_time(dish, dish.accepts.middle()) + loading_allowance
}

// By an average over the slot's settings, which is often minutes too long for a roast.
pub fn length_on_average(draft: Schedule, slot: Slot) -> Int {
  cooking_on_average(slot, draft.slots) + loading_allowance + door_allowance(draft, slot)
}

// For a dish that's to be done at the end of its slot. This follows the center back from there,
// through each change of company.
pub fn length_back_from_end(draft: Schedule, slot: Slot) -> Int {
  cooking_back_from_end(slot, draft.slots) + loading_allowance + door_allowance(draft, slot)
}

// For a dish that goes in at the start of its slot. This follows the center on from there.
pub fn length_on_from_start(draft: Schedule, slot: Slot) -> Int {
  outlook = outlook_alone(slot).at(slot.to - 1, slot, draft.slots)
  outlook.done_in - slot.from + door_allowance(draft, slot)
}

fn door_allowance(draft: Schedule, slot: Slot) -> Int {
  visit_allowance(slot.dish.goal) * draft.visits_during(slot)
}

// About how much it loses each time the door opens for another. A center hardly notices.
table visit_allowance(goal: Goal) -> Int {
  :timed(_)     => max_visit_allowance
  :probed(_, _) => 10
}

// ## Cooking
// These are the lengths of the same names without the allowances, as if the door stayed shut.

fn cooking_back_from_end(slot: Slot, company: [Slot]) -> Int {
  met = company.filter(other => other.overlaps(slot.from, slot.to))
  changes = met.flat_map(other => [other.from, other.to]).filter(time => slot.from < time < slot.to)
  var time = slot.to, setting = slot.setting_among(met, time - 1), left = 0
  for change in reverse changes.sorted() {
    earlier = slot.setting_among(met, change - 1)
    left = tray.time_left_after_change(slot.dish, left + time - change, setting, earlier)
    time = change
    setting = earlier
  }

  slot.to - time + tray.steady_time(slot.dish, setting) - left
}

pub fn cooking_on_average(slot: Slot, company: [Slot]) -> Int {
  var total = 0
  for sample in 0..climate_samples {
    time = slot.from + (slot.to - slot.from) * (2 * sample + 1) / (2 * climate_samples)
    total += tray.steady_time(slot.dish, slot.setting_among(company, time))
  }

  total / climate_samples
}

// ## Outlooks

// When a tray would be done if the oven stayed at this setting, which is what the board supposes of
// a tray that's inside.
pub data Outlook { setting: Climate, done_in: Int }

pub fn Outlook.at_best(self) -> Outlook { Outlook { ..self, done_in: @done_in - outlook_error } }

pub fn Outlook.at_worst(self) -> Outlook { Outlook { ..self, done_in: @done_in + outlook_error } }

// A waiting tray's outlook as it goes in, before any company is counted.
pub fn outlook_alone(slot: Slot) -> Outlook {
  Outlook { setting: slot.dish.accepts.middle(), done_in: slot.from + length_alone(slot.dish) }
}

// Follows a tray's outlook from the start of its slot to `time`, as its company comes and goes.
pub fn Outlook.at(self, time: Int, slot: Slot, company: [Slot]) -> Outlook {
  met = company.filter(other => other.overlaps(slot.from, time + 1))
  changes = met.flat_map(other => [max(other.from, slot.from), other.to])
  var outlook = self
  for change in changes.filter(change => change <= time).sorted() {
    setting = slot.setting_among(met, change)
    left =
      tray.time_left_after_change(slot.dish, outlook.done_in - change, outlook.setting, setting)
    outlook = Outlook { setting, done_in: change + left }
  }

  outlook
}

// The stay of a tray that's inside, if this company comes and goes. Its slot supposes that the
// `setting` stays as it is.
pub fn slot_inside_among(slot: Slot, setting: Climate, company: [Slot]) -> Slot {
  last = company.map(other => other.to).max() else return slot
  start = Outlook { setting, done_in: slot.to }
  Slot { ..slot, to: start.at(last, Slot { ..slot, to: last + 1 }, company).done_in }
}
