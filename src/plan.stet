// Works out when to load each waiting tray. Times are in seconds from now.
import ./air { degree }
import ./dish { Dish }
import ./forecast
import ./oven { cleaning_climate, Oven }
import ./schedule { Schedule, Slot }
import ./tray

// About how much cooking a dish loses as it goes in, and each time the door opens for another.
const loading_allowance = 60
const visit_allowance = 30

// An open door soon takes the air this many degrees down. A cook who's holding a tray shouldn't be
// told to wait for them to come back.
const door_dip = 40

const climate_samples = 8

// A waiting dish. With no serving time, it's cooked as soon as it can be without delaying others.
pub data Order { dish: Dish, serve_in: Int? }

type Job { order: Order, length: Int }

// Returns a slot for each order, the next to load first.
pub fn make(oven: Oven, orders: [Order]) -> List<Slot> {
  make_around(oven, forecast.seconds_left(oven), orders)
}

// The same, for a caller who already has the forecast for each shelf.
pub fn make_around(oven: Oven, seconds_left: [Int], orders: [Order]) -> List<Slot> {
  var inside = Schedule()
  for at, shelf in oven.shelves {
    // A tray that's done still keeps others out until someone unloads it.
    if shelf is some(tray) { _ = inside.book(tray.dish, 0, max(seconds_left[at], 1)) }
  }

  // How long a dish takes depends on its company, so a draft comes first, to see who that is.
  draft = arrange(oven, inside, orders.map(order => Job { order, length: time_alone(order.dish) }))
  jobs = orders.map(order => Job { order, length: time_in_company(draft, order.dish) })
  arrange(oven, inside, jobs).slots[inside.slots.size..].sorted_by(slot => slot.from)
}

fn arrange(oven: Oven, inside: Schedule, jobs: [Job]) -> Schedule {
  var schedule = copy inside
  for (job, ideal) in ideal_starts(jobs) {
    _ = schedule.book(job.order.dish, max(ideal, ready_in(oven, job.order.dish)), job.length)
  }

  for job in jobs.filter(job => job.order.serve_in is none) {
    _ = schedule.book(job.order.dish, ready_in(oven, job.order.dish), job.length)
  }

  schedule
}

// The latest start that gets each dish to its serving time, given the others, in order of start.
// A start may be in the past. That's what keeps the order steady when a cook falls behind: the
// dishes all slip a little, and none loses its turn.
fn ideal_starts(jobs: [Job]) -> List<(Job, Int)> {
  // With time running backward, the first stay that fits is the latest one.
  deadlines = jobs.filter_map(job => (job, -(try job.order.serve_in)))
  var mirrored = Schedule(), starts = List<(Job, Int)>()
  for (job, deadline) in deadlines.sorted_by(((_, deadline)) => deadline) {
    end = -mirrored.book(job.order.dish, deadline, job.length)
    starts.push((job, end - job.length))
  }

  starts.sorted_by(((_, start)) => start)
}

// How long an empty oven needs to end any cleaning, and to bring its air into the dish's range. If
// it isn't empty, the trays inside decide.
fn ready_in(oven: Oven, dish: Dish) -> Int {
  if not oven.is_empty() { return 0 }

  (locked_for, heat) = if oven.door is :locked(left) {
    (left, cleaning_climate.heat * degree)
  } else {
    (0, oven.air.heat)
  }

  coolest = dish.accepts.low.heat - if oven.door is :open { door_dip } else { 0 }
  gap = max(coolest * degree - heat, heat - dish.accepts.high.heat * degree)
  locked_for + air.seconds_to_change(max(gap, 0))
}

fn time_alone(dish: Dish) -> Int {
  tray.steady_time(dish, dish.accepts.middle()) + loading_allowance
}

fn time_in_company(draft: Schedule, dish: Dish) -> Int {
  slot = draft.slots.first_where(slot => slot.dish.name == dish.name) else panic("it was booked")
  var total = 0
  for sample in 0..climate_samples {
    time = slot.from + (slot.to - slot.from) * (2 * sample + 1) / (2 * climate_samples)
    total += tray.steady_time(dish, draft.setting_during(slot, time))
  }

  total / climate_samples + loading_allowance + visit_allowance * draft.visits_during(slot)
}
