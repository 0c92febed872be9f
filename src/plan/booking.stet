// Fits a sequence to the oven as it is now, by booking a shelf for each job in turn.
part of plan

// An open door soon takes the air this many degrees down. A cook who's holding a tray shouldn't be
// told to wait for them to come back.
const door_dip = 40

// An estimate that's off by no more than this stands, so that a display's times don't flicker.
const estimate_slack = 120

// The schedule has the trays inside, and then a slot for each of the jobs.
type Booking { jobs: List<Job>, schedule: Schedule }

fn schedule_inside(oven: Oven, seconds_left: [Int]) -> Schedule {
  proved require seconds_left.size == shelf_count
  claim books_inside(result.slots, oven, seconds_left, shelf_count)

  var inside = Schedule()
  for at, shelf in oven.shelves {
    invariant every slot in inside.slots { slot.dish.accepts.suits(oven.setting) }
    invariant books_inside(inside.slots, oven, seconds_left, at)

    // A tray that's done still keeps others out until someone unloads it.
    if shelf is some(tray) { _ = inside.book(tray.dish, 0, max(seconds_left[at], 1)) }
  }

  inside
}

// Books the jobs in turn, each at its start or as soon after that as it fits.
fn book_jobs(oven: Oven, inside: Schedule, jobs: [Job], serving: Serving) -> Schedule {
  claim is_booked(result.slots, oven, inside.slots, jobs.map(job => job.dish))
  claim is_all_fresh(result.slots[inside.slots.size..], serving)

  var schedule = copy inside
  for job in jobs {
    wanted = job.ideal_start else 0
    ready = soonest_start(oven, serving, job.dish, job.length)
    earliest = end_of_wait(schedule, job, max(wanted, ready))
    _ = schedule.book(job.dish, earliest, job.length)
  }

  schedule
}

// A job goes in after the trays that it waits for, unless it can be out before any is in.
fn end_of_wait(schedule: Schedule, job: Job, earliest: Int) -> Int {
  claim result >= earliest

  awaited = schedule.slots.filter(
    slot => job.waits_for.has(slot.dish.name) or job.apart_from.has(slot.dish.name)
  )
  clear = awaited.map(slot => slot.makes_way_for(job.dish)).max() else return earliest
  fit = schedule.first_fit(job.dish, earliest, job.length)
  if awaited.all(slot => fit.makes_way_for(slot.dish) <= slot.from) { return earliest }
  max(earliest, clear)
}

// A dish can't start until the oven is ready, nor so soon that it would be stale when it's served.
fn soonest_start(oven: Oven, serving: Serving, dish: Dish, length: Int) -> Int {
  ready = ready_in(oven, dish)
  if serving.fresh_from(dish) is some(end) { max(ready, end - length) } else { ready }
}

// How long an empty oven needs to end any cleaning, and to bring its air into the dish's range. If
// it isn't empty, the trays inside decide.
fn ready_in(oven: Oven, dish: Dish) -> Int {
  claim result >= oven.locked_for()

  if not oven.is_empty() { return 0 }

  (locked_for, heat) = if oven.door is :locked(left) {
    (left, cleaning_climate.heat * degree)
  } else {
    (0, oven.air.heat)
  }

  coolest = dish.accepts.low.heat - if oven.door is :open { door_dip } else { 0 }
  gap = max(coolest * degree - heat, heat - dish.accepts.high.heat * degree)
  locked_for + air.seconds_to_change(max(gap, 0))
}

// Books the jobs for as long as they take in their company, which may not be what it was when the
// plan was made. A new length moves a job into other company again, so that's then checked.
// Head starts go by the lengths, and so come last.
fn book_and_revise(oven: Oven, inside: Schedule, jobs: [Job], serving: Serving) -> Booking {
  claim is_booked(result.schedule.slots, oven, inside.slots, jobs.map(job => job.dish))
  claim is_all_fresh(result.schedule.slots[inside.slots.size..], serving)
  claim result.jobs.map(job => job.dish) == jobs.map(job => job.dish)

  draft = book_jobs(oven, inside, jobs, serving)
  var revised = revise(jobs, job => drafted_length(draft, job.dish, serving))
  var rounds = 0
  loop {
    schedule = book_jobs(oven, inside, revised, serving)
    var checked = revise(revised, job => checked_length(job, schedule, serving))
    if checked == revised { checked = give_head_starts(revised, schedule, serving) }
    if checked == revised or rounds == max_length_rounds {
      return Booking { jobs: revised, schedule }
    }

    revised = checked
    rounds += 1
  }
}

// An average only makes a dish early, which does no harm unless it can go stale.
fn drafted_length(draft: Schedule, dish: Dish, serving: Serving) -> Int {
  slot = draft.slot_of(dish)
  if serving.can_go_stale(dish) {
    estimate.length_back_from_end(draft, slot)
  } else {
    estimate.length_on_average(draft, slot)
  }
}

// A job that's been held up has a fixed start, and any other has a fixed end.
fn checked_length(job: Job, schedule: Schedule, serving: Serving) -> Int {
  slot = schedule.slot_of(job.dish)
  length = if job.ideal_start == slot.from {
    estimate.length_back_from_end(schedule, slot)
  } else {
    estimate.length_on_from_start(schedule, slot)
  }

  // A stay that's too long does no harm, unless it makes the dish stale or shows it as late.
  is_close_needed = serving.can_go_stale(job.dish) or serving.late_in(slot) > 0
  if is_close_needed { length } else { max(length, job.length) }
}

// If a job now takes longer or shorter, its start moves so that it ends at the same time.
fn revise(jobs: [Job], length_of: fn(Job) -> Int) -> List<Job> {
  claim result.map(job => job.dish) == jobs.map(job => job.dish)

  jobs.map(job => {
    length = length_of(job)
    if (length - job.length).abs() <= estimate_slack { return job }
    Job { ..job, length, ideal_start: job.ideal_start.map(start => start + job.length - length) }
  })
}

// A dish starts early if that saves a later one from having to wait for it.
fn give_head_starts(jobs: [Job], draft: Schedule, serving: Serving) -> List<Job> {
  claim result.map(job => job.dish) == jobs.map(job => job.dish)

  jobs.map(job => {
    slot = draft.slot_of(job.dish)
    lead = delay.head_start(slot, draft.slots, serving, :possible) else return job
    Job { ..job, ideal_start: job.ideal_start.map(start => min(start, slot.from - lead)) }
  })
}
