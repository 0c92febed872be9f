// Decides who waits for whom, so that no tray spoils another. delay.stet says when one would.
part of plan

// A standby tray may slow one that's still in time, and so hold up the next. That shows only
// beside a plan that has no standby trays. The same jobs then go in the sequence of `fallback`.
fn decide_waits(
  oven: Oven,
  inside: Schedule,
  jobs: [Job],
  fallback: [Job],
  serving: Serving,
) -> List<Job> {
  proved require delay.lists_all(inside.slots, oven)
  proved require is_permutation(fallback.map(job => job.dish), jobs.map(job => job.dish))
  claim is_permutation(result.map(job => job.dish), jobs.map(job => job.dish))

  var whole = book_with_waits(oven, inside, jobs, serving)
  standby = fallback.filter(job => job.is_standby())
  if standby.is_empty() { return whole.jobs }

  scheduled = book_with_waits(oven, inside, fallback.filter(job => not job.is_standby()), serving)
  proof jobs_split(fallback)
  for is_last_resort in [false, true] {
    invariant is_permutation(whole.jobs.map(job => job.dish), jobs.map(job => job.dish))

    spoiled = delay.last_spoiled_by_standby(scheduled.schedule, whole.schedule, serving) else break
    behind = standby.map(job => {
      awaited = scheduled.schedule.slots.filter(
        slot => is_last_resort or (slot.from < spoiled.to and narrows(job.dish, slot.dish))
      )
      Job { ..job, waits_for: awaited.map(slot => slot.dish.name) }
    })

    prove behind.map(job => job.dish) == standby.map(job => job.dish)
    prove is_permutation(
      (scheduled.jobs + behind).map(job => job.dish),
      fallback.map(job => job.dish),
    )
    whole = book_with_waits(oven, inside, copy scheduled.jobs + behind, serving)
  }

  whole.jobs
}

// Whether the newcomer could change the setting by joining the other dish.
fn narrows(newcomer: Dish, other: Dish) -> Bool {
  other.accepts.overlap(newcomer.accepts) is some(shared) and shared != other.accepts
}

// Books the jobs so that none spoils another, and returns them with what each now waits for. To
// hold one back changes the company of others and frees a shelf, so they're all booked again.
fn book_with_waits(oven: Oven, inside: Schedule, jobs: [Job], serving: Serving) -> Booking {
  proved require delay.lists_all(inside.slots, oven)
  claim is_permutation(result.jobs.map(job => job.dish), jobs.map(job => job.dish))
  claim is_fitted(result.schedule, oven, inside, jobs.map(job => job.dish), serving)

  var current = copy jobs, rounds = 0
  loop {
    var schedule = book_and_revise(oven, inside, current, serving).schedule
    waits = delay.hold_back(edit schedule, inside.slots, oven, serving)
    prove schedule.slots[inside.slots.size..].map(slot => slot.dish) == current.map(job => job.dish)
    if waits.is_empty() { return Booking { jobs: current, schedule } }

    current = with_waits(current, waits)
    rounds += 1
    if rounds == max_wait_rounds { return Booking { jobs: current, schedule } }
  }
}

// A job that waits goes to the back, though ahead of the standby ones if it has a serving time.
// It's then booked after those that it waits for, and can't push out a dish that's on time.
fn with_waits(jobs: [Job], waits: Map<Name, Name>) -> List<Job> {
  claim is_permutation(result.map(job => job.dish), jobs.map(job => job.dish))

  marked = jobs.map(job => {
    other = waits.get(job.dish.name) else return job
    Job { ..job, waits_for: job.waits_for + [other] }
  })

  marked.sorted_by(job => (job.is_standby(), waits.has(job.dish.name)))
}
