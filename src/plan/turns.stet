// Lets a tray that's due keep its turn when the sequence is worked out again. A sequence may have
// no time to spare, so a new one would find that the tray had missed its gap by a few seconds.
part of plan

// An order that isn't wanted until this long after a due tray is out never takes its turn.
const clear_gap = 60 * 60

// The trays that were due before a change. Those that are `firm` stay due, whatever that costs.
pub data Turns { due: List<Slot>, firm: List<Slot> }

// A tray has no turn to keep if the command names it. `named` has each order that it does name, and
// for a new serving time, that order both before and after.
pub fn turns_despite(named: [Order], due: [Slot], serving: Serving) -> Turns {
  others = due.filter(slot => not named.any(order => order.dish == slot.dish))
  firm = others.filter(turn => named.all(order => is_clear_of(order, turn, serving)))
  Turns { due: others, firm }
}

fn is_clear_of(order: Order, turn: Slot, serving: Serving) -> Bool {
  serve_in = order.serve_in else return false

  // A standby tray gives way to any that has a serving time, so it has to be clear of the start.
  wanted_in = if serving.has_time_for(turn.dish) {
    serve_in
  } else {
    serve_in - length_alone(order.dish)
  }

  wanted_in >= turn.to + clear_gap
}

pub fn remake(oven: Oven, waiting: [Dish], serving: Serving, turns: Turns) -> Plan {
  claim is_permutation(result.dishes(), waiting)

  orders = waiting.map(dish => Order { dish, serve_in: serving.serve_in(dish.name) })
  prove orders.map(order => order.dish) == waiting
  var afresh = plan_afresh(oven, serving, orders)
  if turns.due.is_empty() { return afresh }

  seconds_left = forecast.seconds_left(oven)
  slots = afresh.slots(oven, seconds_left, serving)
  put_off = slots.filter(slot => slot.from > 0 and has_dish(turns.due, slot.dish))
  if put_off.any(slot => has_dish(turns.firm, slot.dish)) {
    return plan_after_turns(turns.firm, oven, serving, orders)
  }

  // A nearer order may take a turn, but not if that only makes for more lateness.
  if put_off.any(slot => serving.late_in(slot) > 0) {
    kept = plan_after_turns(turns.due, oven, serving, orders)
    if serving.total_cost(kept.slots(oven, seconds_left, serving)) < serving.total_cost(slots) {
      return kept
    }
  }

  // This saves working them out again for the next report.
  if slots.any(slot => slot.from == 0) { afresh.promise(slots, oven, serving) }
  afresh
}

fn has_dish(slots: [Slot], dish: Dish) -> Bool { slots.any(slot => slot.dish == dish) }

// These trays stay due, and the other orders are planned as if they had just gone in.
fn plan_after_turns(turns: [Slot], oven: Oven, serving: Serving, orders: [Order]) -> Plan {
  claim is_permutation(result.dishes(), orders.map(order => order.dish))

  var loaded = copy oven, due = List<Slot>(), others = List<Order>()
  for at, order in orders {
    invariant every dish: Dish {
      due.map(slot => slot.dish).count_of(dish) + others.map(each => each.dish).count_of(dish)
        == orders[..at].map(each => each.dish).count_of(dish)
    }

    if turns.first_where(slot => slot.dish == order.dish) is some(turn) {
      loaded = loaded.cooled_for(turn.dish).0
      _ = loaded.load(turn.dish) catch _ { panic("trays that are due together can all go in") }
      due.push(turn)
    } else {
      others.push(order)
    }
  }

  first = due.map(slot => Job {
    dish: slot.dish,
    length: slot.to - slot.from,
    ideal_start: if serving.has_time_for(slot.dish) { 0 } else { none },
  })

  rest = plan_afresh(loaded, serving, others)
  prove first.map(job => job.dish) == due.map(slot => slot.dish)
  prove is_permutation((first + rest.jobs).map(job => job.dish), orders.map(order => order.dish))
  jobs = (first + rest.jobs).sorted_by(job => job.is_standby())
  prove is_permutation(jobs.map(job => job.dish), orders.map(order => order.dish))

  slots = due + rest.slots(loaded, forecast.seconds_left(loaded), serving)
  prove is_permutation(slots.map(slot => slot.dish), orders.map(order => order.dish))

  var plan = Plan { counted_from: serving.now, jobs }
  plan.promise(slots, oven, serving)
  plan
}
