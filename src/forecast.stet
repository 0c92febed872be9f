// Finish times come from running a copy of the oven forward, so they can't disagree with it.
part proofs/forecast, proofs/timers

import ./air { degree }
import ./oven { Oven, Shelf, shelf_count }
import ./tray

// For each shelf, the seconds until its tray is done, if the door is shut now and stays shut.
// That's 0 for a tray that's done already, and for an empty shelf.
pub fn seconds_left(oven: Oven) -> [Int; shelf_count] {
  claim every at in 0..shelf_count { finishes_in(oven.closed(), at, result[at]) }
  claim every at in 0..shelf_count { result[at] >= 0 and (result[at] > 0) == oven.is_cooking(at) }

  // Every tray does finish, since the air reaches the setting, and a Dish has to be one that any
  // climate it accepts can cook. The slowest takes four days.
  claim terminates

  var future = oven.closed(), left = [0; shelf_count]
  spec start = future
  spec var elapsed = 0
  loop {
    decreases (heat_to_go(future), total_work_left(future))
    invariant future.door is :shut or future.is_empty()
    invariant elapsed >= 0 and start.after(elapsed) is some(now) and identical(now, future)
    invariant every at in 0..shelf_count {
      0 <= left[at] <= elapsed
        and if future.is_cooking(at) {
          left[at] == elapsed and cooks_until(start, at, elapsed)
        } else {
          finishes_in(start, at, left[at])
        }
    }

    var is_any_cooking = false
    spec counted = left
    for at, shelf in future.shelves {
      invariant is_any_cooking == any other in 0..at { future.is_cooking(other) }
      invariant every other in 0..shelf_count {
        left[other] == counted[other] + Int(other < at and future.is_cooking(other))
      }

      if shelf is some(tray) and not tray.is_done {
        left[at] += 1
        is_any_cooking = true
      }
    }

    if not is_any_cooking { return left }
    spec before = future
    future.tick()
    proof work_adds_up(before, future)
    spec elapsed += 1
  }
}

// The shelf's tray is cooking at every second before this one, and at this one it isn't.
pub spec fn finishes_in(oven: Oven, at: Shelf, seconds: Int) -> Bool {
  opaque

  seconds >= 0
    and cooks_until(oven, at, seconds)
    and oven.after(seconds) is some(then)
    and not then.is_cooking(at)
}

spec fn cooks_until(oven: Oven, at: Shelf, end: Int) -> Bool {
  every second in 0..end { oven.after(second) is some(then) and then.is_cooking(at) }
}
