// Lemmas for the claims about a timetable.
part of schedule

// Trays that are in together have different shelves, and there are only so many of those.
pub proof fn never_overfull(schedule: Schedule, time: Int) {
  claim trays_at(schedule.slots, time) <= shelf_count

  present = schedule.slots.filter(slot => slot.from <= time < slot.to)
  pigeonhole_in_range(present, slot => Int(slot.shelf), 0, shelf_count)
}
