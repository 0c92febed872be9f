// Lemmas for the claim that a timer never gains. They run two ovens side by side: one that was
// disturbed, and one that was left alone.
part of forecast

// The same timed dish is on this shelf in both, and it's no better off in `behind`. Once a center
// and its air have reached room temperature, it no longer matters which center is warmer.
spec fn trails(behind: Oven, ahead: Oven, at: Shelf) -> Bool {
  ahead.door is :shut
    and behind.setting == ahead.setting
    and behind.air.heat <= ahead.air.heat
    and behind.air.steam <= ahead.air.steam
    and behind.shelves[at] is some(slow)
    and ahead.shelves[at] is some(fast)
    and slow.dish == fast.dish
    and fast.dish.goal is :timed(_)
    and slow.timer <= fast.timer
    and (slow.center <= fast.center or min(fast.center, ahead.air.heat) >= air.room)
}

proof fn trails_a_second_later(behind: Oven, ahead: Oven, at: Shelf, slower: Oven, faster: Oven) {
  require trails(behind, ahead, at)
  require identical(behind.after(1), some(slower)), identical(ahead.after(1), some(faster))
  claim trails(slower, faster, at)

  air.an_open_door_never_helps(behind.air, behind.setting)
  prove slower.air.heat <= faster.air.heat and slower.air.steam <= faster.air.steam
  if behind.shelves[at] is some(slow) and ahead.shelves[at] is some(fast) {
    tray.cooler_air_is_never_faster(fast.dish, slower.air, faster.air, ahead.setting)
    if min(fast.center, faster.air.heat) < air.room {
      tray.cooler_air_never_thaws_faster(
        fast.dish.thickness, slow.center, slower.air, fast.center, faster.air,
      )
    }
  }
}

proof fn never_catches_up(behind: Oven, ahead: Oven, at: Shelf, seconds: Int) {
  require trails(behind, ahead, at), seconds >= 0
  claim if behind.after(seconds) is some(slower) and ahead.after(seconds) is some(faster) {
    trails(slower, faster, at)
  }

  if seconds > 0
      and behind.after(seconds - 1) is some(slow)
      and ahead.after(seconds - 1) is some(fast)
      and behind.after(seconds) is some(slower)
      and ahead.after(seconds) is some(faster) {
    never_catches_up(behind, ahead, at, seconds - 1)
    trails_a_second_later(slow, fast, at, slower, faster)
  }
}

proof fn finishes_no_sooner(behind: Oven, ahead: Oven, at: Shelf, left: Int, promised: Int) {
  require trails(behind, ahead, at), finishes_in(behind, at, left), finishes_in(ahead, at, promised)
  claim left >= promised

  never_catches_up(behind, ahead, at, left)
}

proof fn door_never_gains(
  oven: Oven,
  seconds: Int,
  later: Oven,
  at: Shelf,
  promised: Int,
  left: Int,
) {
  require oven.door is :open, oven.has_timer(at)
  require seconds >= 0, identical(oven.after(seconds), some(later))
  require finishes_in(oven.closed(), at, promised), finishes_in(later.closed(), at, left)
  claim seconds + left >= promised

  if seconds < promised and oven.closed().after(seconds) is some(undisturbed) {
    never_catches_up(oven, oven.closed(), at, seconds)
    counts_down(oven.closed(), at, promised, seconds, undisturbed)
    finishes_no_sooner(later.closed(), undisturbed, at, left, promised - seconds)
  }
}

pub proof fn no_timer_gains_by_the_door(oven: Oven, seconds: Int, later: Oven) {
  require seconds >= 0, identical(oven.after(seconds), some(later))
  claim every at: Shelf {
    every promised: Int {
      every left: Int {
        if oven.door is :open
            and oven.has_timer(at)
            and finishes_in(oven.closed(), at, promised)
            and finishes_in(later.closed(), at, left) {
          seconds + left >= promised
        }
      }
    }
  } by {
    door_never_gains(oven, seconds, later, at, promised, left)
  }
}

pub proof fn no_timer_gains_by_a_chill(oven: Oven, chilled: Oven) {
  require oven.door is :open, chilled.air.heat <= oven.air.heat, chilled.air.steam == oven.air.steam
  claim every at: Shelf {
    every promised: Int {
      every left: Int {
        if chilled.setting == oven.setting
            and oven.has_timer(at)
            and identical(chilled.shelves[at], oven.shelves[at])
            and finishes_in(oven.closed(), at, promised)
            and finishes_in(chilled.closed(), at, left) {
          left >= promised
        }
      }
    }
  } by {
    finishes_no_sooner(chilled.closed(), oven.closed(), at, left, promised)
  }
}
