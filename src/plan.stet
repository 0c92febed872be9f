// Works out when to load each waiting tray. Times are in seconds from now.
part countdown, turns, proofs/plan

import ./air { degree }
import ./climate { Climate, Tolerance }
import ./delay
import ./dish { Dish, Name }
import ./estimate { time_alone, time_in_company }
import ./forecast
import ./freshness { Wish }
import ./oven { cleaning_climate, Oven, shelf_count }
import ./schedule { Schedule, Slot }
import ./serving { Serving }

// An open door soon takes the air this many degrees down. A cook who's holding a tray shouldn't be
// told to wait for them to come back.
const door_dip = 40

const max_gap_rounds = 4
const max_length_rounds = 4
const max_wait_rounds = 4

// An estimate that's off by no more than this stands, so that a display's times don't flicker.
const estimate_slack = 120

// Stands in for a tray when only its shelf matters.
const shares_with_any = Dish {
  name: "occupied",
  accepts: Tolerance {
    low: Climate { heat: dish.min_cooking_heat, humidity: 0 },
    high: climate.any_climate.high,
  },
  thickness: 1,
  start: climate.room_heat,
  goal: :timed(1),
}

// A waiting dish. With a serving time it's *scheduled*. With none it's on *standby*, and takes the
// first gap that the others leave.
pub data Order { dish: Dish, serve_in: Int? }

// A waiting dish's place in the sequence.
type Job {
  dish: Dish,
  length: Int,

  // When it would ideally go in, or none if it's on standby. This may be in the past, which
  // keeps the sequence steady when a cook falls behind: all slip a little, and none loses its turn.
  ideal_start: Int?,

  // The trays that it would have spoiled. If these weren't kept, it would fall due without warning,
  // as soon as it would make them just five minutes late.
  waits_for: List<Name> = [],

  // The trays that it could share with, but is planned apart from.
  apart_from: List<Name> = [],
}

fn Job.is_standby(self) -> Bool { @ideal_start is none }

// The sequence of the waiting trays, and when each would ideally start. It's made only when the
// orders change or a tray comes out unfinished. If it were made for every report, a near tie could
// reshuffle it in mid-service.
pub type Plan {
  made_at: Int = 0,  // The second on the kitchen's clock that the jobs' starts count from.
  jobs: List<Job> = [],
  promises: List<Promise> = [],  // The times that the board is counting down, if any.
}
  claim @promises.is_empty() or is_permutation(@promises.map(promise => promise.dish), @dishes())

pub spec fn Plan.dishes(self) -> [Dish] { @jobs.map(job => job.dish) }

pub fn empty() -> Plan { Plan {} }

fn plan_afresh(oven: Oven, serving: Serving, orders: [Order]) -> Plan {
  claim is_permutation(result.dishes(), orders.map(order => order.dish))

  inside = schedule_inside(oven, forecast.seconds_left(oven))
  jobs = choose_sequence(oven, inside, orders, serving)
  scheduled = orders.filter(order => order.serve_in is not none)
  standby = orders.filter(order => order.serve_in is none)
  proof orders_split(orders)
  fallback = if standby.is_empty() {
    copy jobs
  } else {
    choose_sequence(oven, inside, scheduled, serving)
      + sequence_by_serving_time(inside, standby, time_alone)
  }

  Plan { made_at: serving.now, jobs: decide_waits(oven, inside, jobs, fallback, serving) }
}

// A dish may not keep long enough for the head start that it needs. Its company would then be held
// back when it fell due, and the dish would be done early without it. So they're planned apart,
// unless that makes for more lateness.
fn choose_sequence(oven: Oven, inside: Schedule, orders: [Order], serving: Serving) -> List<Job> {
  proved require delay.lists_all(inside.slots, oven)
  claim is_permutation(result.map(job => job.dish), orders.map(order => order.dish))

  jobs = sequence_for_company(oven, inside, orders, serving, [])
  if not orders.any(order => serving.can_go_stale(order.dish)) { return jobs }

  draft = book_jobs(oven, inside, jobs, serving)
  unslowed = draft.slots[inside.slots.size..].filter(slot => {
    serving.fresh_from(slot.dish) is some(soonest)
      and delay.head_start(slot, draft.slots, serving, margin: 0) is some(lead)
      and slot.to - lead < soonest
  })

  if unslowed.is_empty() { return jobs }
  apart = sequence_for_company(oven, inside, orders, serving, unslowed.map(slot => slot.dish.name))
  cost_together = serving.total_cost(book_with_waits(oven, inside, jobs, serving).schedule.slots)
  cost_apart = serving.total_cost(book_with_waits(oven, inside, apart, serving).schedule.slots)
  if cost_together < cost_apart { jobs } else { apart }
}

// The `unslowed` dishes get no company that needs cooler or drier air than they'd have alone.
fn sequence_for_company(
  oven: Oven,
  inside: Schedule,
  orders: [Order],
  serving: Serving,
  unslowed: [Name],
) -> List<Job> {
  claim is_permutation(result.map(job => job.dish), orders.map(order => order.dish))

  // How long a dish takes depends on its company, so a draft comes first, to see who that is.
  alone = draft_sequence(oven, inside, orders, serving, unslowed, time_alone)
  draft = book_jobs(oven, inside, alone, serving)
  var jobs = draft_sequence(
    oven,
    inside,
    orders,
    serving,
    unslowed,
    dish => time_in_company(draft, dish, serving.can_go_stale(dish)),
  )

  // Moving one dish changes the company of others, which may then need a gap too.
  for _ in 0..max_gap_rounds {
    revised = book_and_revise(oven, inside, jobs, serving).jobs
    jobs = use_earlier_gaps(oven, inside, revised, serving)
    if jobs == revised { break }
  }

  jobs
}

// The jobs, with their starts counted from now.
fn Plan.jobs_from(self, now: Int) -> List<Job> {
  claim result.map(job => job.dish) == @dishes()

  age = now - @made_at
  @jobs.map(job => Job { ..job, ideal_start: job.ideal_start.map(start => start - age) })
}

pub fn Plan.remove(edit self, name: Name) {
  claim @dishes() == (old @dishes()).filter(dish => dish.name != name)

  @promises = []
  @jobs.retain(job => job.dish.name != name)
}

// Works out again which trays have to wait for which, after one has gone in or out.
pub fn Plan.review_waits(edit self, oven: Oven, serving: Serving) {
  claim is_permutation(@dishes(), old @dishes())

  if @jobs.is_empty() { return }
  inside = schedule_inside(oven, forecast.seconds_left(oven))
  freed = @jobs_from(serving.now).map(job => Job { ..job, waits_for: [] })
  self = Plan { made_at: serving.now, jobs: decide_waits(oven, inside, freed, freed, serving) }
}

// Fits the plan around the oven as it is now, given its forecast. Returns a slot for each waiting
// tray, the next to load first.
pub fn Plan.slots(self, oven: Oven, seconds_left: [Int], serving: Serving) -> List<Slot> {
  proved require seconds_left.size == shelf_count
  claim is_safe(result, oven, seconds_left)
  claim every slot in result { slot.from >= oven.locked_for() }
  claim is_permutation(result.map(slot => slot.dish), @dishes()) and is_in_order(result)
  claim spoils_none_now(result, oven, serving) and is_all_fresh(result, serving)

  inside = schedule_inside(oven, seconds_left)
  schedule = @count_down(oven, inside, serving)
    else book_with_waits(oven, inside, @jobs_from(serving.now), serving).schedule
  waiting = schedule.slots[inside.slots.size..]
  sorted = waiting.sorted_by(slot => slot.from)
  proof rest_is_safe(oven, seconds_left, schedule, inside.slots, waiting)
  sorted
}

fn schedule_inside(oven: Oven, seconds_left: [Int]) -> Schedule {
  proved require seconds_left.size == shelf_count
  claim books_inside(result.slots, oven, seconds_left, shelf_count)

  var inside = Schedule()
  for at, shelf in oven.shelves {
    invariant every slot in inside.slots { slot.dish.accepts.suits(oven.setting) }
    invariant books_inside(inside.slots, oven, seconds_left, at)

    // A tray that's done still keeps others out until someone unloads it.
    if shelf is some(tray) { _ = inside.book(tray.dish, 0, max(seconds_left[at], 1)) }
  }

  inside
}

// A standby tray may slow one that's still in time, and so hold up the next. That shows only
// beside a plan that has no standby trays. The same jobs then go in the sequence of `fallback`.
fn decide_waits(
  oven: Oven,
  inside: Schedule,
  jobs: [Job],
  fallback: [Job],
  serving: Serving,
) -> List<Job> {
  proved require delay.lists_all(inside.slots, oven)
  proved require is_permutation(fallback.map(job => job.dish), jobs.map(job => job.dish))
  claim is_permutation(result.map(job => job.dish), jobs.map(job => job.dish))

  var whole = book_with_waits(oven, inside, jobs, serving)
  standby = fallback.filter(job => job.is_standby())
  if standby.is_empty() { return whole.jobs }

  scheduled = book_with_waits(oven, inside, fallback.filter(job => not job.is_standby()), serving)
  proof jobs_split(fallback)
  for is_last_resort in [false, true] {
    invariant is_permutation(whole.jobs.map(job => job.dish), jobs.map(job => job.dish))

    spoiled = delay.last_spoiled(scheduled.schedule, whole.schedule, serving) else break
    behind = standby.map(job => {
      awaited = scheduled.schedule.slots.filter(
        slot => is_last_resort or (slot.from < spoiled.to and narrows(job.dish, slot.dish))
      )
      Job { ..job, waits_for: awaited.map(slot => slot.dish.name) }
    })

    prove behind.map(job => job.dish) == standby.map(job => job.dish)
    prove is_permutation(
      (scheduled.jobs + behind).map(job => job.dish),
      fallback.map(job => job.dish),
    )
    whole = book_with_waits(oven, inside, copy scheduled.jobs + behind, serving)
  }

  whole.jobs
}

// Whether the newcomer could change the setting by joining the other dish.
fn narrows(newcomer: Dish, other: Dish) -> Bool {
  other.accepts.overlap(newcomer.accepts) is some(shared) and shared != other.accepts
}

// The schedule has the trays inside, and then a slot for each of the jobs.
type Booking { jobs: List<Job>, schedule: Schedule }

// Books the jobs so that none spoils another, and returns them with what each now waits for. To
// hold one back changes the company of others and frees a shelf, so they're all booked again.
fn book_with_waits(oven: Oven, inside: Schedule, jobs: [Job], serving: Serving) -> Booking {
  proved require delay.lists_all(inside.slots, oven)
  claim is_permutation(result.jobs.map(job => job.dish), jobs.map(job => job.dish))
  claim is_fitted(result.schedule, oven, inside, jobs.map(job => job.dish), serving)

  var current = copy jobs, rounds = 0
  loop {
    var schedule = book_and_revise(oven, inside, current, serving).schedule
    waits = delay.hold_back(edit schedule, inside.slots, oven, serving)
    prove schedule.slots[inside.slots.size..].map(slot => slot.dish) == current.map(job => job.dish)
    if waits.is_empty() { return Booking { jobs: current, schedule } }

    current = with_waits(current, waits)
    rounds += 1
    if rounds == max_wait_rounds { return Booking { jobs: current, schedule } }
  }
}

// A job that waits goes to the back, though ahead of the standby ones if it has a serving time.
// It's then booked after those that it waits for, and can't push out a dish that's on time.
fn with_waits(jobs: [Job], waits: Map<Name, Name>) -> List<Job> {
  claim is_permutation(result.map(job => job.dish), jobs.map(job => job.dish))

  marked = jobs.map(job => {
    other = waits.get(job.dish.name) else return job
    Job { ..job, waits_for: job.waits_for + [other] }
  })

  marked.sorted_by(job => (job.is_standby(), waits.has(job.dish.name)))
}

// Books the jobs in turn, each at its start or as soon after that as it fits.
fn book_jobs(oven: Oven, inside: Schedule, jobs: [Job], serving: Serving) -> Schedule {
  claim is_booked(result.slots, oven, inside.slots, jobs.map(job => job.dish))
  claim is_all_fresh(result.slots[inside.slots.size..], serving)

  var schedule = copy inside
  for job in jobs {
    wanted = job.ideal_start else 0
    earliest =
      end_of_wait(schedule, job, max(wanted, soonest_start(oven, serving, job.dish, job.length)))
    _ = schedule.book(job.dish, earliest, job.length)
  }

  schedule
}

// A job goes in after the trays that it waits for, unless it can be out before any is in.
fn end_of_wait(schedule: Schedule, job: Job, earliest: Int) -> Int {
  claim result >= earliest

  awaited = schedule.slots.filter(
    slot => job.waits_for.has(slot.dish.name) or job.apart_from.has(slot.dish.name)
  )
  clear = awaited.map(slot => slot.makes_way_for(job.dish)).max() else return earliest
  fit = schedule.first_fit(job.dish, earliest, job.length)
  if awaited.all(slot => fit.makes_way_for(slot.dish) <= slot.from) { return earliest }
  max(earliest, clear)
}

// Books the jobs for as long as they take in their company, which may not be what it was when the
// plan was made. A new length moves a job into other company again, so that's then checked.
// Head starts go by the lengths, and so come last.
fn book_and_revise(oven: Oven, inside: Schedule, jobs: [Job], serving: Serving) -> Booking {
  claim is_booked(result.schedule.slots, oven, inside.slots, jobs.map(job => job.dish))
  claim is_all_fresh(result.schedule.slots[inside.slots.size..], serving)
  claim result.jobs.map(job => job.dish) == jobs.map(job => job.dish)

  draft = book_jobs(oven, inside, jobs, serving)
  var revised =
    revise(jobs, job => time_in_company(draft, job.dish, serving.can_go_stale(job.dish)))
  var rounds = 0
  loop {
    schedule = book_jobs(oven, inside, revised, serving)
    var checked = revise(revised, job => checked_length(job, schedule, serving))
    if checked == revised { checked = give_head_starts(revised, schedule, serving) }
    if checked == revised or rounds == max_length_rounds {
      return Booking { jobs: revised, schedule }
    }

    revised = checked
    rounds += 1
  }
}

// A job that's been held up has a fixed start, and any other has a fixed end.
fn checked_length(job: Job, schedule: Schedule, serving: Serving) -> Int {
  slot = schedule.slot_of(job.dish)
  length = if job.ideal_start == slot.from {
    estimate.time_to_end(schedule, slot)
  } else {
    estimate.time_from_start(schedule, slot)
  }

  // A stay that's too long does no harm, unless it makes the dish stale or shows it as late.
  is_close_needed = serving.can_go_stale(job.dish) or serving.late_in(slot) > 0
  if is_close_needed { length } else { max(length, job.length) }
}

// If a job now takes longer or shorter, its start moves so that it ends at the same time.
fn revise(jobs: [Job], length_of: fn(Job) -> Int) -> List<Job> {
  claim result.map(job => job.dish) == jobs.map(job => job.dish)

  jobs.map(job => {
    length = length_of(job)
    if (length - job.length).abs() <= estimate_slack { return job }
    Job { ..job, length, ideal_start: job.ideal_start.map(start => start + job.length - length) }
  })
}

// A dish starts early if that saves a later one from having to wait for it.
fn give_head_starts(jobs: [Job], draft: Schedule, serving: Serving) -> List<Job> {
  claim result.map(job => job.dish) == jobs.map(job => job.dish)

  jobs.map(job => {
    slot = draft.slot_of(job.dish)
    lead = delay.head_start(slot, draft.slots, serving) else return job
    Job { ..job, ideal_start: job.ideal_start.map(start => min(start, slot.from - lead)) }
  })
}

// First the dishes that have a serving time, each with the latest start that meets it given the
// others, and then the rest as they were ordered.
fn sequence_by_serving_time(
  inside: Schedule,
  orders: [Order],
  length_of: fn(Dish) -> Int,
) -> List<Job> {
  claim is_permutation(result.map(job => job.dish), orders.map(order => order.dish))

  // With time running backward, the first stay that fits is the latest one.
  var mirrored = Schedule()

  // Only the shelves of the trays inside count here. If their climates did, one that ran a second
  // over would send the dish that follows it to the front of the line.
  for slot in inside.slots { _ = mirrored.book(shares_with_any, -slot.to, slot.to) }

  var unplaced = List<Slot>(), placed = List<Job>(), standby = List<Job>()
  for at, order in orders {
    invariant every dish: Dish {
      copies(dish, unplaced, placed, standby) == orders[..at].map(each => each.dish).count_of(dish)
    }

    length = length_of(order.dish)
    if order.serve_in is some(serve_in) {
      unplaced.push(mirrored.first_fit(order.dish, -serve_in, length))
    } else {
      standby.push(Job { dish: order.dish, length, ideal_start: none })
    }
  }

  while unplaced.find_min_by(slot => slot.from) is some(at) {
    invariant every dish: Dish {
      copies(dish, unplaced, placed, standby) == orders.map(order => order.dish).count_of(dish)
    }

    wanted = unplaced.remove(at)
    length = wanted.to - wanted.from
    fit = mirrored.first_fit(wanted.dish, wanted.from, length)
    if fit.from == wanted.from {
      _ = mirrored.book(fit.dish, fit.from, length)
      placed.push(Job { dish: fit.dish, length, ideal_start: -fit.to })
    } else {
      // It has to be early anyway, so those that needn't be as early choose first.
      unplaced.insert(at, fit)
    }
  }

  placed.sorted_by(job => job.ideal_start else panic("each was given a start")) + standby
}

// A sequence for dishes that take this long, whatever company it gives them.
fn draft_sequence(
  oven: Oven,
  inside: Schedule,
  orders: [Order],
  serving: Serving,
  unslowed: [Name],
  length_of: fn(Dish) -> Int,
) -> List<Job> {
  claim is_permutation(result.map(job => job.dish), orders.map(order => order.dish))

  if orders.any(order => serving.can_go_stale(order.dish)) {
    sequence_by_keeps(oven, inside, orders, serving, unslowed, length_of)
  } else {
    sequence_by_serving_time(inside, orders, length_of)
  }
}

// The dishes that can wait are the ones to go early. Those on standby come last, as they were
// ordered.
fn sequence_by_keeps(
  oven: Oven,
  inside: Schedule,
  orders: [Order],
  serving: Serving,
  unslowed: [Name],
  length_of: fn(Dish) -> Int,
) -> List<Job> {
  claim is_permutation(result.map(job => job.dish), orders.map(order => order.dish))

  jobs = orders.map(order => {
    length = length_of(order.dish)
    Job { dish: order.dish, length, ideal_start: order.serve_in.map(serve_in => serve_in - length) }
  })

  starts = freshness.starts(inside, serving, jobs.filter_map(job => {
    serve_in = try serving.serve_in(job.dish.name)
    soonest = inside.first_fit(
      job.dish,
      soonest_start(oven, serving, job.dish, job.length),
      job.length,
    ).from
    dish = Dish { ..job.dish, accepts: wished(job.dish, unslowed) }
    Wish { dish, length: job.length, serve_in, soonest }
  }))

  prove jobs.map(job => job.dish) == orders.map(order => order.dish)
  sorted = jobs.sorted_by(job => (job.is_standby(), starts.get(job.dish.name) else 0))
  prove is_permutation(sorted.map(job => job.dish), orders.map(order => order.dish))

  with_starts(sorted, starts, unslowed)
}

// A dish that's late keeps its ideal start, so that it goes in as soon as it can. A later start
// would outlast the trays that caused it, so the job names any that it has to avoid instead.
fn with_starts(jobs: [Job], starts: Map<Name, Int>, unslowed: [Name]) -> List<Job> {
  claim result.map(job => job.dish) == jobs.map(job => job.dish)

  jobs.map(job => {
    ideal = job.ideal_start else return job
    found = starts[job.dish.name]
    if found <= ideal { return Job { ..job, ideal_start: found } }

    wish = wished(job.dish, unslowed)
    apart = jobs.filter(other => {
      starts.get(other.dish.name) is some(start)
        and start < found
        and job.dish.accepts.can_share_with(other.dish.accepts)
        and not wish.can_share_with(wished(other.dish, unslowed))
    })

    Job { ..job, apart_from: apart.map(other => other.dish.name) }
  })
}

// The climates that a dish is planned to be in.
fn wished(dish: Dish, unslowed: [Name]) -> Tolerance {
  if not unslowed.has(dish.name) { return dish.accepts }
  Tolerance { low: dish.accepts.middle(), high: dish.accepts.high }
}

// The trays inside may hold a sequence up. A dish that would then be late takes the last gap that's
// in time, if there is one. The jobs come back in the order that they'd be loaded, standby last.
fn use_earlier_gaps(oven: Oven, inside: Schedule, jobs: [Job], serving: Serving) -> List<Job> {
  claim is_permutation(result.map(job => job.dish), jobs.map(job => job.dish))

  var schedule = copy inside, booked = List<(Int, Job)>(), standby = List<Job>()
  for at, job in jobs {
    invariant every dish: Dish {
      booked.map(entry => entry.1.dish).count_of(dish)
          + standby.map(each => each.dish).count_of(dish)
        == jobs[..at].map(each => each.dish).count_of(dish)
    }

    ideal = job.ideal_start else {
      standby.push(job)
      continue
    }

    ready = soonest_start(oven, serving, job.dish, job.length)
    gap = schedule.last_start(job.dish, ideal, job.length)
    start = if gap >= ready { gap } else { ideal }
    earliest = end_of_wait(schedule, job, max(start, ready))
    booked.push((schedule.book(job.dish, earliest, job.length), Job { ..job, ideal_start: start }))
  }

  booked.sorted_by(((from, _)) => from).map(((_, job)) => job) + standby
}

// A dish can't start until the oven is ready, nor so soon that it would be stale when it's served.
fn soonest_start(oven: Oven, serving: Serving, dish: Dish, length: Int) -> Int {
  ready = ready_in(oven, dish)
  if serving.fresh_from(dish) is some(end) { max(ready, end - length) } else { ready }
}

// How long an empty oven needs to end any cleaning, and to bring its air into the dish's range. If
// it isn't empty, the trays inside decide.
fn ready_in(oven: Oven, dish: Dish) -> Int {
  claim result >= oven.locked_for()

  if not oven.is_empty() { return 0 }

  (locked_for, heat) = if oven.door is :locked(left) {
    (left, cleaning_climate.heat * degree)
  } else {
    (0, oven.air.heat)
  }

  coolest = dish.accepts.low.heat - if oven.door is :open { door_dip } else { 0 }
  gap = max(coolest * degree - heat, heat - dish.accepts.high.heat * degree)
  locked_for + air.seconds_to_change(max(gap, 0))
}

// ## What the claims mean

// **The plan.** A cook who loads and unloads at these times never has two trays in together that
// can't share, nor more trays than shelves. That includes the trays that are inside now.
pub spec fn is_safe(slots: [Slot], oven: Oven, seconds_left: [Int]) -> Bool {
  (every slot in slots {
    0 <= slot.from < slot.to and shares_with_inside(slot, oven, seconds_left)
  })
    and (every a in slots {
      every b in slots { may_meet(a, b) }
    })
    and every time: Size { has_enough_shelves(slots, oven, seconds_left, time) }
}

pub spec fn spoils_none_now(slots: [Slot], oven: Oven, serving: Serving) -> Bool {
  every slot in slots {
    if slot.from == 0 { delay.is_harmless(oven, serving, slot.dish) }
  }
}

// **Freshness.** No tray finishes more than its `keeps` before its serving time.
pub spec fn is_all_fresh(slots: [Slot], serving: Serving) -> Bool {
  every slot in slots {
    if slot.dish.keeps is some(keeps) and serving.times.get(slot.dish.name) is some(time) {
      time - (serving.now + slot.to) <= keeps
    }
  }
}

pub spec fn is_in_order(slots: [Slot]) -> Bool {
  every later in 0..slots.size {
    every earlier in 0..later { slots[earlier].from <= slots[later].from }
  }
}

spec fn shares_with_inside(slot: Slot, oven: Oven, seconds_left: [Int]) -> Bool {
  every at in 0..shelf_count {
    if oven.shelves[at] is some(tray) and slot.from < leaves_in(seconds_left, at) {
      tray.dish.accepts.can_share_with(slot.dish.accepts)
    }
  }
}

spec fn may_meet(a: Slot, b: Slot) -> Bool {
  a.to <= b.from or b.to <= a.from or a.dish.accepts.can_share_with(b.dish.accepts)
}

spec fn has_enough_shelves(slots: [Slot], oven: Oven, seconds_left: [Int], time: Int) -> Bool {
  trays_left(oven, seconds_left, shelf_count, time) + schedule.trays_at(slots, time) <= shelf_count
}

// A tray leaves when it's done, but not before the next second, since someone has to unload it.
spec fn leaves_in(seconds_left: [Int], at: Int) -> Int { max(seconds_left.get(at) else 0, 1) }

// How many of the trays on the first `count` shelves are still there at this time.
spec fn trays_left(oven: Oven, seconds_left: [Int], count: Int, time: Int) -> Int {
  range_list(0, count)
    .count(at => oven.shelves.get(at) is some(some(_)) and time < leaves_in(seconds_left, at))
}

// The trays on the first `count` shelves are each booked from now until they leave, and no others.
spec fn books_inside(slots: [Slot], oven: Oven, seconds_left: [Int], count: Int) -> Bool {
  is_each_booked = every at in 0..min(count, shelf_count) {
    if oven.shelves[at] is some(tray) {
      any slot in slots {
        slot.dish == tray.dish and slot.from == 0 and slot.to == leaves_in(seconds_left, at)
      }
    }
  }

  is_each_booked and every time: Size {
    schedule.trays_at(slots, time) == trays_left(oven, seconds_left, count, time)
  }
}
