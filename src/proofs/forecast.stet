// Lemmas for the claims about finish times.
part of forecast

proof fn finishes_once(oven: Oven, at: Shelf, a: Int, b: Int) {
  about finishes_in(oven, at, a), finishes_in(oven, at, b)
  claim if finishes_in(oven, at, a) and finishes_in(oven, at, b) { a == b }
}

// As time passes, a finish time isn't revised. It just counts down to 0.
pub proof fn all_count_down(oven: Oven, seconds: Int, later: Oven) {
  require seconds >= 0, identical(oven.after(seconds), some(later))
  claim every at: Shelf {
    every promised: Int {
      if finishes_in(oven, at, promised) {
        later.is_cooking(at) == (seconds < promised)
          and finishes_in(later, at, max(promised - seconds, 0))
      }
    }
  } by {
    counts_down(oven, at, promised, seconds, later)
  }
}

proof fn counts_down(oven: Oven, at: Shelf, promised: Int, seconds: Int, later: Oven) {
  require finishes_in(oven, at, promised), seconds >= 0, identical(oven.after(seconds), some(later))
  claim later.is_cooking(at) == (seconds < promised)
  claim finishes_in(later, at, max(promised - seconds, 0))

  if promised <= seconds { stays_done(oven, at, promised, seconds) }
  prove every more in 0..promised - seconds + 1 {
    identical(later.after(more), oven.after(seconds + more))
  }
}

proof fn stays_done(oven: Oven, at: Shelf, done_at: Int, seconds: Int) {
  require 0 <= done_at <= seconds, oven.after(done_at) is some(then) and not then.is_cooking(at)
  claim if oven.after(seconds) is some(later) { not later.is_cooking(at) }

  if seconds > done_at { stays_done(oven, at, done_at, seconds - 1) }
}

spec fn heat_to_go(oven: Oven) -> Int { (oven.air.heat - oven.setting.heat * degree).abs() }

spec fn total_work_left(oven: Oven) -> Int {
  range_list(0, shelf_count).sum(at => oven.work_left(at))
}

proof fn work_adds_up(before: Oven, after: Oven) {
  claim if (every at in 0..shelf_count {
    after.work_left(at) + Int(before.is_cooking(at)) <= before.work_left(at)
  }) and (any at in 0..shelf_count { before.is_cooking(at) }) {
    total_work_left(after) < total_work_left(before)
  }
}

// The two ovens differ only in what's on the other shelves.
spec fn is_alike_at(a: Oven, b: Oven, at: Shelf) -> Bool {
  a.door is :shut
    and b.door is :shut
    and a.setting == b.setting
    and a.air == b.air
    and identical(a.shelves[at], b.shelves[at])
}

proof fn alike_a_second_later(a: Oven, b: Oven, at: Shelf, next_a: Oven, next_b: Oven) {
  require is_alike_at(a, b, at)
  require identical(a.after(1), some(next_a)), identical(b.after(1), some(next_b))
  claim is_alike_at(next_a, next_b, at)
}

proof fn stays_alike(a: Oven, b: Oven, at: Shelf, seconds: Int) {
  require is_alike_at(a, b, at), seconds >= 0
  claim if a.after(seconds) is some(one) and b.after(seconds) is some(other) {
    is_alike_at(one, other, at)
  }

  if seconds > 0
      and a.after(seconds - 1) is some(one)
      and b.after(seconds - 1) is some(other)
      and a.after(seconds) is some(next_one)
      and b.after(seconds) is some(next_other) {
    stays_alike(a, b, at, seconds - 1)
    alike_a_second_later(one, other, at, next_one, next_other)
  }
}

proof fn finishes_alike(a: Oven, b: Oven, at: Shelf, one: Int, other: Int) {
  require is_alike_at(a, b, at), finishes_in(a, at, one), finishes_in(b, at, other)
  claim one == other

  stays_alike(a, b, at, min(one, other))
}

// Other trays affect a finish time only through the air and the setting.
pub proof fn only_the_air_matters(a: Oven, b: Oven) {
  require a.door is :open, b.door is :open, a.setting == b.setting, a.air == b.air
  claim every at: Shelf {
    every one: Int {
      every other: Int {
        if identical(a.shelves[at], b.shelves[at])
            and finishes_in(a.closed(), at, one)
            and finishes_in(b.closed(), at, other) {
          one == other
        }
      }
    }
  } by {
    finishes_alike(a.closed(), b.closed(), at, one, other)
  }
}
