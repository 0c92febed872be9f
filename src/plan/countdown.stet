// Keeps the board steady between commands. Fitting the plan to the oven goes by estimates and
// thresholds, so two fittings a second apart can differ by an hour. So the times that the board has
// given are kept as promises, and just count down for as long as nothing disturbs them.
part of plan

// A cook has this long to load a tray that's due, before the plan is fitted to the oven again.
const loading_grace = 90

// A stay that the board has shown. `load_at` is on the kitchen's clock.
type Promise { dish: Dish, load_at: Int, length: Int }

// Call this before time passes.
pub fn Plan.keep_steady(edit self, oven: Oven, serving: Serving) {
  claim @has_same_sequence(old self)

  if @jobs.is_empty() { return }
  if @promises.first() is some(next) and next.load_at > serving.now and is_undisturbed(oven) {
    return
  }

  seconds_left = forecast.seconds_left(oven)
  if @count_down(oven, schedule_inside(oven, seconds_left), serving) is not none { return }

  @promises = []
  if is_undisturbed(oven) { @promise(@slots(oven, seconds_left, serving), oven, serving) }
}

pub spec fn Plan.has_same_sequence(self, other: Plan) -> Bool {
  @counted_from == other.counted_from and @jobs == other.jobs
}

// The slots have to be in order of loading, so that if one slips, the others just slip behind it.
fn Plan.promise(edit self, slots: [Slot], oven: Oven, serving: Serving) {
  proved require is_permutation(slots.map(slot => slot.dish), @dishes())
  claim @has_same_sequence(old self)

  @promises = slots.map(slot => {
    // A tray that's only waiting for the air may yet go in with the first.
    load_in = if slot.from == ready_in(oven, slot.dish) { slots[0].from } else { slot.from }
    Promise { dish: slot.dish, load_at: serving.now + load_in, length: slot.to - slot.from }
  })
}

// The trays inside and then the promised ones, or none if those times no longer stand.
fn Plan.count_down(self, oven: Oven, inside: Schedule, serving: Serving) -> Schedule? {
  claim if result is some(schedule) { is_fitted(schedule, oven, inside, @dishes(), serving) }

  load_in = (try @promises.first()).load_at - serving.now
  if load_in < -loading_grace or (load_in > 0 and not is_undisturbed(oven)) { return none }

  schedule = book_promises(oven, inside, @promises, serving)
  due = schedule.slots[inside.slots.size..].filter(slot => slot.from == 0)
  if load_in <= 0 and due.is_empty() { return none }
  if due.any(slot => not spoiling.spoiled_now(oven, serving, slot.dish).is_empty()) { return none }
  schedule
}

fn book_promises(oven: Oven, inside: Schedule, promises: [Promise], serving: Serving) -> Schedule {
  claim is_booked(result.slots, oven, inside.slots, promises.map(promise => promise.dish))
  claim is_all_fresh(result.slots[inside.slots.size..], serving)

  var schedule = copy inside
  for promise in promises {
    ready = soonest_start(oven, serving, promise.dish, promise.length)
    _ = schedule.book(promise.dish, max(promise.load_at - serving.now, ready), promise.length)
  }

  schedule
}

// The oven is doing just what was forecast, and isn't waiting for a cook to unload it.
fn is_undisturbed(oven: Oven) -> Bool {
  oven.door is :shut and not oven.shelves.any(shelf => shelf is some(tray) and tray.is_done)
}
