// Lemmas for the claims about the plan.
part of plan

// What's booked after the trays inside is safe beside them.
proof fn rest_is_safe(
  oven: Oven,
  seconds_left: [Int],
  whole: Schedule,
  inside: [Slot],
  rest: [Slot],
) {
  require books_inside(inside, oven, seconds_left, shelf_count), whole.slots == inside + rest
  require every slot in rest { 0 <= slot.from < slot.to }
  claim is_safe(rest, oven, seconds_left)

  prove every time: Size { has_enough_shelves(rest, oven, seconds_left, time) } by {
    schedule.never_overfull(whole, time)
  }
}

// The slots inside, and then one for each dish, which starts once the door can open.
spec fn is_booked(slots: [Slot], oven: Oven, inside: [Slot], dishes: [Dish]) -> Bool {
  slots.size == inside.size + dishes.size
    and slots[..inside.size] == inside
    and every at in inside.size..slots.size {
      slots[at].dish == dishes[at - inside.size]
        and oven.locked_for() <= slots[at].from < slots[at].to
    }
}

// The slots inside, and then one for each dish that's fit to be shown on the board.
spec fn is_fitted(
  whole: Schedule,
  oven: Oven,
  inside: Schedule,
  dishes: [Dish],
  serving: Serving,
) -> Bool {
  if whole.slots.size < inside.slots.size { return false }
  waiting = whole.slots[inside.slots.size..]
  whole.slots[..inside.slots.size] == inside.slots
    and is_permutation(waiting.map(slot => slot.dish), dishes)
    and (every slot in waiting { oven.locked_for() <= slot.from < slot.to })
    and spoils_none_now(waiting, oven, serving)
    and is_all_fresh(waiting, serving)
}

pub proof fn due_tray_fits(oven: Oven, seconds_left: [Int], slots: [Slot], due: Slot) {
  require is_safe(slots, oven, seconds_left), slots.has(due), due.from == 0
  claim oven.has_place_for(due.dish)

  prove has_enough_shelves(slots, oven, seconds_left, 0)
  prove schedule.trays_at(slots, 0) > 0
  prove oven.shelves.any(shelf => shelf is none)

  // It can share with each tray, so its nearest climate to the setting suits them all at once.
  accepts = due.dish.accepts
  nearest = Climate {
    heat: oven.setting.heat.clamp(accepts.low.heat, accepts.high.heat),
    humidity: oven.setting.humidity.clamp(accepts.low.humidity, accepts.high.humidity),
  }

  prove accepts.suits(nearest) and every shelf in oven.shelves {
    if shelf is some(tray) { tray.dish.accepts.suits(nearest) }
  }
}

// How often a dish appears in the three lists that `sequence_by_serving_time` works with.
spec fn copies(dish: Dish, unplaced: [Slot], placed: [Job], standby: [Job]) -> Int {
  unplaced.map(slot => slot.dish).count_of(dish)
    + placed.map(job => job.dish).count_of(dish)
    + standby.map(job => job.dish).count_of(dish)
}

// Each order is either scheduled or on standby, and so is each job.
proof fn orders_split(orders: [Order]) {
  claim every dish: Dish {
    orders.filter(order => order.serve_in is not none).map(order => order.dish).count_of(dish)
        + orders.filter(order => order.serve_in is none).map(order => order.dish).count_of(dish)
      == orders.map(order => order.dish).count_of(dish)
  }
}

proof fn jobs_split(jobs: [Job]) {
  claim every dish: Dish {
    jobs.filter(job => not job.is_standby()).map(job => job.dish).count_of(dish)
        + jobs.filter(job => job.is_standby()).map(job => job.dish).count_of(dish)
      == jobs.map(job => job.dish).count_of(dish)
  }
}
