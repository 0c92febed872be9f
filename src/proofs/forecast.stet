// Lemmas for the claims about finish times.
part of forecast

proof fn finishes_once(oven: Oven, at: Shelf, a: Int, b: Int) {
  about finishes_in(oven, at, a), finishes_in(oven, at, b)
  claim if finishes_in(oven, at, a) and finishes_in(oven, at, b) { a == b }
}

// As time passes, a finish time isn't revised. It just counts down to 0.
pub proof fn all_count_down(oven: Oven, seconds: Int, later: Oven) {
  require seconds >= 0, identical(oven.after(seconds), some(later))
  claim every at: Shelf {
    every promised: Int {
      if finishes_in(oven, at, promised) {
        later.is_cooking(at) == (seconds < promised)
          and finishes_in(later, at, max(promised - seconds, 0))
      }
    }
  } by {
    counts_down(oven, at, promised, seconds, later)
  }
}

proof fn counts_down(oven: Oven, at: Shelf, promised: Int, seconds: Int, later: Oven) {
  require finishes_in(oven, at, promised), seconds >= 0, identical(oven.after(seconds), some(later))
  claim later.is_cooking(at) == (seconds < promised)
  claim finishes_in(later, at, max(promised - seconds, 0))

  if promised <= seconds { stays_done(oven, at, promised, seconds) }
  prove every more in 0..promised - seconds + 1 {
    identical(later.after(more), oven.after(seconds + more))
  }
}

proof fn stays_done(oven: Oven, at: Shelf, done_at: Int, seconds: Int) {
  require 0 <= done_at <= seconds, oven.after(done_at) is some(then) and not then.is_cooking(at)
  claim if oven.after(seconds) is some(later) { not later.is_cooking(at) }

  if seconds > done_at { stays_done(oven, at, done_at, seconds - 1) }
}

spec fn heat_to_go(oven: Oven) -> Int { (oven.air.heat - oven.setting.heat * degree).abs() }

spec fn total_work_left(oven: Oven) -> Int {
  range_list(0, shelf_count).sum(at => oven.work_left(at))
}

proof fn work_adds_up(before: Oven, after: Oven) {
  claim if (every at in 0..shelf_count {
    after.work_left(at) + Int(before.is_cooking(at)) <= before.work_left(at)
  }) and (any at in 0..shelf_count { before.is_cooking(at) }) {
    total_work_left(after) < total_work_left(before)
  }
}
