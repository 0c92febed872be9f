// A timetable for the oven's shelves. Times are in seconds, from any starting point.
part proofs/schedule

import ./air
import ./climate { Climate }
import ./dish { Dish }
import ./oven { Shelf, shelf_count }

const swap_seconds = 30  // What it takes a cook to get one tray out and fetch another.

// A dish's stay in the oven, from `from` until just before `to`.
pub data Slot { dish: Dish, shelf: Shelf, from: Int, to: Int }

pub type Schedule { pub readonly slots: List<Slot> = [] }
  // **The plan.** Trays that are in at the same time have different shelves, and can share.
  claim every later in 0..@slots.size {
    every earlier in 0..later { get_along(@slots[earlier], @slots[later]) }
  }

pub spec fn get_along(a: Slot, b: Slot) -> Bool {
  a.to <= b.from
    or b.to <= a.from
    or (a.shelf != b.shelf and a.dish.accepts.can_share_with(b.dish.accepts))
}

pub spec fn trays_at(slots: [Slot], time: Int) -> Int {
  slots.count(slot => slot.from <= time < slot.to)
}

pub fn Schedule.new() -> Schedule { Schedule {} }

pub fn Schedule.slot_of(self, dish: Dish) -> Slot {
  @slots.first_where(slot => slot.dish.name == dish.name) else panic("it was booked")
}

pub fn Slot.overlaps(self, from: Int, to: Int) -> Bool { @from < to and from < @to }

// The dish has nothing to wait for, even if all the others are in at once.
pub spec fn Schedule.has_room_beside_all(self, dish: Dish) -> Bool {
  @slots.size < shelf_count
    and every slot in @slots { slot.dish.accepts.can_share_with(dish.accepts) }
}

// Books the first stay that fits and doesn't start before `earliest`, and returns its start.
pub fn Schedule.book(edit self, dish: Dish, earliest: Int, length: Int) -> Int {
  require length > 0
  claim result >= earliest
  claim @slots.size == old @slots.size + 1 and @slots[..old @slots.size] == old @slots
  claim @slots.last() is some(slot)
    and slot.dish == dish
    and slot.from == result
    and slot.to == result + length

  claim if @has_room_beside_all(dish) { result == earliest }

  slot = @first_fit(dish, earliest, length)
  @slots.push(slot)
  slot.from
}

// Moves one slot to the first stay that fits and doesn't start before `earliest`.
pub fn Schedule.postpone(edit self, at: Int, earliest: Int) {
  require 0 <= at < @slots.size and earliest > @slots[at].from
  claim @slots.size == old @slots.size
  claim every other in 0..@slots.size { other == at or @slots[other] == old @slots[other] }
  claim @slots[at].dish == old @slots[at].dish and @slots[at].from >= earliest
  claim @slots[at].to - @slots[at].from == old @slots[at].to - old @slots[at].from

  slot = @slots.remove(at)
  @slots.insert(at, @first_fit(slot.dish, earliest, slot.to - slot.from))
}

// The stay that `book` would book.
pub fn Schedule.first_fit(self, dish: Dish, earliest: Int, length: Int) -> Slot {
  claim result.dish == dish and result.from >= earliest and result.to == result.from + length
  claim every slot in @slots { get_along(slot, result) }
  claim if @has_room_beside_all(dish) { result.from == earliest }

  var from = earliest
  loop {
    to = from + length
    if @slots.first_where(slot => slot.keeps_out(dish, from, to)) is some(blocker) {
      from = blocker.makes_way_for(dish)
    } else if @free_shelf(from, to) is some(shelf) {
      return Slot { dish, shelf, from, to }
    } else {
      from = @first_departure(from, to)
    }
  }
}

// The start of the last stay that fits and doesn't start after `latest`.
pub fn Schedule.last_start(self, dish: Dish, latest: Int, length: Int) -> Int {
  mirrored = Schedule { slots: @slots.map(slot => Slot { ..slot, from: -slot.to, to: -slot.from }) }
  -mirrored.first_fit(dish, -(latest + length), length).to
}

// Dishes that can't share have to be apart by enough time for the air to change.
fn Slot.keeps_out(self, dish: Dish, from: Int, to: Int) -> Bool {
  if @dish.accepts.can_share_with(dish.accepts) { return false }
  gap = changeover(@dish, dish)
  @overlaps(from - gap, to + gap)
}

// When this slot's tray is out, and the air has had time to change for the dish.
pub fn Slot.makes_way_for(self, dish: Dish) -> Int { @to + changeover(@dish, dish) }

fn changeover(a: Dish, b: Dish) -> Int {
  claim result > 0

  difference = a.accepts.middle().heat - b.accepts.middle().heat
  swap_seconds + air.seconds_to_change(difference.abs() * air.degree)
}

fn Schedule.free_shelf(self, from: Int, to: Int) -> Shelf? {
  claim if result is some(shelf) {
    every slot in @slots { slot.shelf != shelf or not slot.overlaps(from, to) }
  }

  claim if @slots.size < shelf_count { result is not none }

  for shelf in 0..shelf_count {
    if not @slots.any(slot => slot.shelf == shelf and slot.overlaps(from, to)) { return shelf }
  }

  none
}

fn Schedule.first_departure(self, from: Int, to: Int) -> Int {
  claim result > from

  ends = @slots.filter_map(slot => if slot.overlaps(from, to) { slot.to } else { none })
  ends.min() else panic("every shelf is taken by some slot")
}

// What the oven would be set to at a moment of this slot.
pub fn Slot.setting_among(self, company: [Slot], time: Int) -> Climate {
  require @from <= time < @to

  var common = @dish.accepts
  for other in company {
    if not other.overlaps(time, time + 1) { continue }

    // Ranges that overlap in pairs all have a point in common.
    common = common.overlap(other.dish.accepts) else panic("trays that are in together can share")
  }

  common.middle()
}

// How often the door opens for other trays during this slot. One visit moves all those that are
// due.
pub fn Schedule.visits_during(self, slot: Slot) -> Size {
  times = @slots.flat_map(other => [other.from, other.to])
  var visits: Size = 0, last_visit = slot.from
  for time in times.filter(time => time < slot.to).sorted() {
    if time - last_visit > swap_seconds {
      visits += 1
      last_visit = time
    }
  }

  visits
}
