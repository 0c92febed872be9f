// Chooses the sequence of the waiting trays, and when each would ideally start.
part of plan

// Stands in for a tray when only its shelf matters.
const shares_with_any = Dish {
  name: "occupied",
  accepts: Tolerance {
    low: Climate { heat: dish.min_cooking_heat, humidity: 0 },
    high: climate.any_climate.high,
  },
  thickness: 1,
  start: climate.room_heat,
  goal: :timed(1),
}

// A dish may not keep long enough for the head start that it needs. Its company would then be held
// back when it fell due, and the dish would be done early without it. So they're planned apart,
// unless that makes for more lateness.
fn choose_sequence(oven: Oven, inside: Schedule, orders: [Order], serving: Serving) -> List<Job> {
  proved require delay.lists_all(inside.slots, oven)
  claim is_permutation(result.map(job => job.dish), orders.map(order => order.dish))

  jobs = sequence_for_company(oven, inside, orders, serving, [])
  if not orders.any(order => serving.can_go_stale(order.dish)) { return jobs }

  draft = book_jobs(oven, inside, jobs, serving)
  unslowed = draft.slots[inside.slots.size..].filter(slot => {
    serving.fresh_from(slot.dish) is some(soonest)
      and delay.head_start(slot, draft.slots, serving, :likely) is some(lead)
      and slot.to - lead < soonest
  })

  if unslowed.is_empty() { return jobs }
  apart = sequence_for_company(oven, inside, orders, serving, unslowed.map(slot => slot.dish.name))
  cost_together = serving.total_cost(book_with_waits(oven, inside, jobs, serving).schedule.slots)
  cost_apart = serving.total_cost(book_with_waits(oven, inside, apart, serving).schedule.slots)
  if cost_together < cost_apart { jobs } else { apart }
}

// The `unslowed` dishes get no company that needs cooler or drier air than they'd have alone.
fn sequence_for_company(
  oven: Oven,
  inside: Schedule,
  orders: [Order],
  serving: Serving,
  unslowed: [Name],
) -> List<Job> {
  claim is_permutation(result.map(job => job.dish), orders.map(order => order.dish))

  // How long a dish takes depends on its company, so a draft comes first, to see who that is.
  alone = draft_sequence(oven, inside, orders, serving, unslowed, length_alone)
  draft = book_jobs(oven, inside, alone, serving)
  var jobs = draft_sequence(
    oven,
    inside,
    orders,
    serving,
    unslowed,
    dish => drafted_length(draft, dish, serving),
  )

  // Moving one dish changes the company of others, which may then need a gap too.
  for _ in 0..max_gap_rounds {
    revised = book_and_revise(oven, inside, jobs, serving).jobs
    jobs = use_earlier_gaps(oven, inside, revised, serving)
    if jobs == revised { break }
  }

  jobs
}

// A sequence for dishes that take this long, whatever company it gives them.
fn draft_sequence(
  oven: Oven,
  inside: Schedule,
  orders: [Order],
  serving: Serving,
  unslowed: [Name],
  length_of: fn(Dish) -> Int,
) -> List<Job> {
  claim is_permutation(result.map(job => job.dish), orders.map(order => order.dish))

  if orders.any(order => serving.can_go_stale(order.dish)) {
    sequence_by_keeps(oven, inside, orders, serving, unslowed, length_of)
  } else {
    sequence_by_serving_time(inside, orders, length_of)
  }
}

// First the dishes that have a serving time, each with the latest start that meets it given the
// others, and then the rest as they were ordered.
fn sequence_by_serving_time(
  inside: Schedule,
  orders: [Order],
  length_of: fn(Dish) -> Int,
) -> List<Job> {
  claim is_permutation(result.map(job => job.dish), orders.map(order => order.dish))

  // With time running backward, the first stay that fits is the latest one.
  var mirrored = Schedule()

  // Only the shelves of the trays inside count here. If their climates did, one that ran a second
  // over would send the dish that follows it to the front of the line.
  for slot in inside.slots { _ = mirrored.book(shares_with_any, -slot.to, slot.to) }

  var unplaced = List<Slot>(), placed = List<Job>(), standby = List<Job>()
  for at, order in orders {
    invariant every dish: Dish {
      copies(dish, unplaced, placed, standby) == orders[..at].map(each => each.dish).count_of(dish)
    }

    length = length_of(order.dish)
    if order.serve_in is some(serve_in) {
      unplaced.push(mirrored.first_fit(order.dish, -serve_in, length))
    } else {
      standby.push(Job { dish: order.dish, length, ideal_start: none })
    }
  }

  while unplaced.find_min_by(slot => slot.from) is some(at) {
    invariant every dish: Dish {
      copies(dish, unplaced, placed, standby) == orders.map(order => order.dish).count_of(dish)
    }

    wanted = unplaced.remove(at)
    length = wanted.to - wanted.from
    fit = mirrored.first_fit(wanted.dish, wanted.from, length)
    if fit.from == wanted.from {
      _ = mirrored.book(fit.dish, fit.from, length)
      placed.push(Job { dish: fit.dish, length, ideal_start: -fit.to })
    } else {
      // It has to be early anyway, so those that needn't be as early choose first.
      unplaced.insert(at, fit)
    }
  }

  placed.sorted_by(job => job.ideal_start else panic("each was given a start")) + standby
}

// The dishes that can wait are the ones to go early. Those on standby come last, as they were
// ordered.
fn sequence_by_keeps(
  oven: Oven,
  inside: Schedule,
  orders: [Order],
  serving: Serving,
  unslowed: [Name],
  length_of: fn(Dish) -> Int,
) -> List<Job> {
  claim is_permutation(result.map(job => job.dish), orders.map(order => order.dish))

  jobs = orders.map(order => {
    length = length_of(order.dish)
    Job { dish: order.dish, length, ideal_start: order.serve_in.map(serve_in => serve_in - length) }
  })

  starts = freshness.starts(inside, serving, jobs.filter_map(job => {
    serve_in = try serving.serve_in(job.dish.name)
    ready = soonest_start(oven, serving, job.dish, job.length)
    soonest = inside.first_fit(job.dish, ready, job.length).from
    dish = Dish { ..job.dish, accepts: wished(job.dish, unslowed) }
    Wish { dish, length: job.length, serve_in, soonest }
  }))

  prove jobs.map(job => job.dish) == orders.map(order => order.dish)
  sorted = jobs.sorted_by(job => (job.is_standby(), starts.get(job.dish.name) else 0))
  prove is_permutation(sorted.map(job => job.dish), orders.map(order => order.dish))

  with_starts(sorted, starts, unslowed)
}

// A dish that's late keeps its ideal start, so that it goes in as soon as it can. A later start
// would outlast the trays that caused it, so the job names any that it has to avoid instead.
fn with_starts(jobs: [Job], starts: Map<Name, Int>, unslowed: [Name]) -> List<Job> {
  claim result.map(job => job.dish) == jobs.map(job => job.dish)

  jobs.map(job => {
    ideal = job.ideal_start else return job
    found = starts[job.dish.name]
    if found <= ideal { return Job { ..job, ideal_start: found } }

    wish = wished(job.dish, unslowed)
    apart = jobs.filter(other => {
      starts.get(other.dish.name) is some(start)
        and start < found
        and job.dish.accepts.can_share_with(other.dish.accepts)
        and not wish.can_share_with(wished(other.dish, unslowed))
    })

    Job { ..job, apart_from: apart.map(other => other.dish.name) }
  })
}

// The climates that a dish is planned to be in.
fn wished(dish: Dish, unslowed: [Name]) -> Tolerance {
  if not unslowed.has(dish.name) { return dish.accepts }
  Tolerance { low: dish.accepts.middle(), high: dish.accepts.high }
}

// The trays inside may hold a sequence up. A dish that would then be late takes the last gap that's
// in time, if there is one. The jobs come back in the order that they'd be loaded, standby last.
fn use_earlier_gaps(oven: Oven, inside: Schedule, jobs: [Job], serving: Serving) -> List<Job> {
  claim is_permutation(result.map(job => job.dish), jobs.map(job => job.dish))

  var schedule = copy inside, booked = List<(Int, Job)>(), standby = List<Job>()
  for at, job in jobs {
    invariant every dish: Dish {
      booked.map(entry => entry.1.dish).count_of(dish)
          + standby.map(each => each.dish).count_of(dish)
        == jobs[..at].map(each => each.dish).count_of(dish)
    }

    ideal = job.ideal_start else {
      standby.push(job)
      continue
    }

    ready = soonest_start(oven, serving, job.dish, job.length)
    gap = schedule.last_start(job.dish, ideal, job.length)
    start = if gap >= ready { gap } else { ideal }
    earliest = end_of_wait(schedule, job, max(start, ready))
    booked.push((schedule.book(job.dish, earliest, job.length), Job { ..job, ideal_start: start }))
  }

  booked.sorted_by(((from, _)) => from).map(((_, job)) => job) + standby
}
