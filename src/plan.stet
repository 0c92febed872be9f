// Works out when to load each waiting tray. Times are in seconds from now. There are three steps:
//
// 1. sequence.stet chooses which tray goes in when, as a list of jobs (`choose_sequence`).
// 2. booking.stet fits those jobs to the oven, for as long as each takes (`book_and_revise`).
// 3. waits.stet holds back any that would spoil another, and books them again (`decide_waits`).
//
// The first is done only when the orders change, and tries its drafts by the other two. Those are
// done again as the service goes on. Two more parts keep that from unsettling the cook: turns.stet
// when the orders change, and countdown.stet in between.
part plan/sequence, plan/booking, plan/waits, plan/turns, plan/countdown, proofs/plan

import ./air { degree }
import ./climate { Climate, Tolerance }
import ./delay
import ./dish { Dish, Name }
import ./estimate { length_alone }
import ./forecast
import ./freshness { Wish }
import ./oven { cleaning_climate, Oven, shelf_count }
import ./schedule { Schedule, Slot }
import ./serving { Serving }
import ./spoiling

// Each step repeats until nothing changes, and nothing says that it ever comes to that, since
// moving one dish changes the company of others. So each has a limit. A round of the first or the
// third runs all the rounds of the second, while every caller waits, so the limits are low. Four is
// nearly always enough: raising any one to 40 changed at most 5 of 2,000 drawn services. A step
// that hits its limit leaves a plan that's safe, but may have a needless wait or a rougher
// estimate.
const max_gap_rounds = 4
const max_length_rounds = 4
const max_wait_rounds = 4

// A waiting dish. With a serving time it's *scheduled*. With none it's on *standby*, and takes the
// first gap that the others leave.
pub data Order { dish: Dish, serve_in: Int? }

// A waiting dish's place in the sequence.
type Job {
  dish: Dish,
  length: Int,

  // When it would ideally go in, or none if it's on standby. This may be in the past, which
  // keeps the sequence steady when a cook falls behind: all slip a little, and none loses its turn.
  ideal_start: Int?,

  // The trays that it would have spoiled. If these weren't kept, it would fall due without warning,
  // as soon as it would make them just five minutes late.
  waits_for: List<Name> = [],

  // The trays that it could share with, but is planned apart from.
  apart_from: List<Name> = [],
}

fn Job.is_standby(self) -> Bool { @ideal_start is none }

// The sequence of the waiting trays, and when each would ideally start. It's made only when the
// orders change or a tray comes out unfinished. If it were made for every report, a near tie could
// reshuffle it in mid-service.
pub type Plan {
  counted_from: Int = 0,  // The second on the kitchen's clock at which a job's start is 0.
  jobs: List<Job> = [],
  promises: List<Promise> = [],  // The times that the board is counting down, if any.
}
  claim @promises.is_empty() or is_permutation(@promises.map(promise => promise.dish), @dishes())

pub spec fn Plan.dishes(self) -> [Dish] { @jobs.map(job => job.dish) }

pub fn empty() -> Plan { Plan {} }

fn plan_afresh(oven: Oven, serving: Serving, orders: [Order]) -> Plan {
  claim is_permutation(result.dishes(), orders.map(order => order.dish))

  inside = schedule_inside(oven, forecast.seconds_left(oven))
  jobs = choose_sequence(oven, inside, orders, serving)
  scheduled = orders.filter(order => order.serve_in is not none)
  standby = orders.filter(order => order.serve_in is none)
  proof orders_split(orders)
  fallback = if standby.is_empty() {
    copy jobs
  } else {
    choose_sequence(oven, inside, scheduled, serving)
      + sequence_by_serving_time(inside, standby, length_alone)
  }

  Plan { counted_from: serving.now, jobs: decide_waits(oven, inside, jobs, fallback, serving) }
}

// The jobs, with their starts counted from now.
fn Plan.jobs_from(self, now: Int) -> List<Job> {
  claim result.map(job => job.dish) == @dishes()

  age = now - @counted_from
  @jobs.map(job => Job { ..job, ideal_start: job.ideal_start.map(start => start - age) })
}

pub fn Plan.remove(edit self, name: Name) {
  claim @dishes() == (old @dishes()).filter(dish => dish.name != name)

  @promises = []
  @jobs.retain(job => job.dish.name != name)
}

// Works out again which trays have to wait for which, after one has gone in or out.
pub fn Plan.review_waits(edit self, oven: Oven, serving: Serving) {
  claim is_permutation(@dishes(), old @dishes())

  if @jobs.is_empty() { return }
  inside = schedule_inside(oven, forecast.seconds_left(oven))
  freed = @jobs_from(serving.now).map(job => Job { ..job, waits_for: [] })
  self = Plan { counted_from: serving.now, jobs: decide_waits(oven, inside, freed, freed, serving) }
}

// Fits the plan around the oven as it is now, given its forecast. Returns a slot for each waiting
// tray, the next to load first.
pub fn Plan.slots(self, oven: Oven, seconds_left: [Int], serving: Serving) -> List<Slot> {
  proved require seconds_left.size == shelf_count
  claim is_safe(result, oven, seconds_left)
  claim every slot in result { slot.from >= oven.locked_for() }
  claim is_permutation(result.map(slot => slot.dish), @dishes()) and is_in_order(result)
  claim spoils_none_now(result, oven, serving) and is_all_fresh(result, serving)

  inside = schedule_inside(oven, seconds_left)
  schedule = @count_down(oven, inside, serving)
    else book_with_waits(oven, inside, @jobs_from(serving.now), serving).schedule
  waiting = schedule.slots[inside.slots.size..]
  sorted = waiting.sorted_by(slot => slot.from)
  proof rest_is_safe(oven, seconds_left, schedule, inside.slots, waiting)
  sorted
}

// ## What the claims mean

// **The plan.** A cook who loads and unloads at these times never has two trays in together that
// can't share, nor more trays than shelves. That includes the trays that are inside now.
pub spec fn is_safe(slots: [Slot], oven: Oven, seconds_left: [Int]) -> Bool {
  (every slot in slots {
    0 <= slot.from < slot.to and shares_with_inside(slot, oven, seconds_left)
  })
    and (every a in slots {
      every b in slots { may_meet(a, b) }
    })
    and every time: Size { has_enough_shelves(slots, oven, seconds_left, time) }
}

pub spec fn spoils_none_now(slots: [Slot], oven: Oven, serving: Serving) -> Bool {
  every slot in slots {
    if slot.from == 0 { spoiling.is_harmless(oven, serving, slot.dish) }
  }
}

// **Freshness.** No tray finishes more than its `keeps` before its serving time.
pub spec fn is_all_fresh(slots: [Slot], serving: Serving) -> Bool {
  every slot in slots {
    if slot.dish.keeps is some(keeps) and serving.times.get(slot.dish.name) is some(time) {
      time - (serving.now + slot.to) <= keeps
    }
  }
}

pub spec fn is_in_order(slots: [Slot]) -> Bool {
  every later in 0..slots.size {
    every earlier in 0..later { slots[earlier].from <= slots[later].from }
  }
}

spec fn shares_with_inside(slot: Slot, oven: Oven, seconds_left: [Int]) -> Bool {
  every at in 0..shelf_count {
    if oven.shelves[at] is some(tray) and slot.from < leaves_in(seconds_left, at) {
      tray.dish.accepts.can_share_with(slot.dish.accepts)
    }
  }
}

spec fn may_meet(a: Slot, b: Slot) -> Bool {
  a.to <= b.from or b.to <= a.from or a.dish.accepts.can_share_with(b.dish.accepts)
}

spec fn has_enough_shelves(slots: [Slot], oven: Oven, seconds_left: [Int], time: Int) -> Bool {
  trays_left(oven, seconds_left, shelf_count, time) + schedule.trays_at(slots, time) <= shelf_count
}

// A tray leaves when it's done, but not before the next second, since someone has to unload it.
spec fn leaves_in(seconds_left: [Int], at: Int) -> Int { max(seconds_left.get(at) else 0, 1) }

// How many of the trays on the first `count` shelves are still there at this time.
spec fn trays_left(oven: Oven, seconds_left: [Int], count: Int, time: Int) -> Int {
  range_list(0, count)
    .count(at => oven.shelves.get(at) is some(some(_)) and time < leaves_in(seconds_left, at))
}

// The trays on the first `count` shelves are each booked from now until they leave, and no others.
spec fn books_inside(slots: [Slot], oven: Oven, seconds_left: [Int], count: Int) -> Bool {
  is_each_booked = every at in 0..min(count, shelf_count) {
    if oven.shelves[at] is some(tray) {
      any slot in slots {
        slot.dish == tray.dish and slot.from == 0 and slot.to == leaves_in(seconds_left, at)
      }
    }
  }

  is_each_booked and every time: Size {
    schedule.trays_at(slots, time) == trays_left(oven, seconds_left, count, time)
  }
}
