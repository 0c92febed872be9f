// When each tray is to be served, and how late or stale that makes it. Times that go in and out of
// these methods are in seconds from now.
import ./dish { Dish, Name, Seconds }
import ./schedule { Slot }

// The kitchen's clock, and the serving times on it. A tray needn't have one.
pub data Serving {
  now: Int = 0,  // The oven's seconds since it was switched on.
  times: Map<Name, Int> = Map(),
}

// With none, this clears the tray's serving time.
pub fn Serving.set(edit self, name: Name, serve_in: Seconds?) {
  if serve_in is some(seconds) { @times[name] = @now + seconds } else { @times.swap_remove(name) }
}

// This is negative once the serving time has passed.
pub fn Serving.serve_in(self, name: Name) -> Int? { (try @times.get(name)) - @now }

pub fn Serving.has_time_for(self, dish: Dish) -> Bool { @times.has(dish.name) }

// How far a finish falls after the tray's serving time. With none, it's never late.
pub fn Serving.late(self, name: Name, done_in: Int) -> Int {
  if @serve_in(name) is some(serve_in) { max(done_in - serve_in, 0) } else { 0 }
}

pub fn Serving.late_in(self, slot: Slot) -> Int { @late(slot.dish.name, slot.to) }

// For choosing between plans. One long wait at a table is worse than two short ones.
pub fn Serving.cost(self, name: Name, done_in: Int) -> F64 { F64(@late(name, done_in)).powi(2) }

pub fn Serving.total_cost(self, slots: [Slot]) -> F64 {
  slots.sum(slot => @cost(slot.dish.name, slot.to))
}

// The soonest that the dish can be done and still be fit to serve at its serving time.
pub fn Serving.fresh_from(self, dish: Dish) -> Int? {
  (try @serve_in(dish.name)) - (try dish.keeps)
}

pub fn Serving.can_go_stale(self, dish: Dish) -> Bool { @fresh_from(dish) is not none }

// How far the dish's serving time falls after a finish plus its `keeps`. The claims check the plan
// against this, so it doesn't share `fresh_from` with the plan.
pub fn Serving.stale(self, dish: Dish, done_in: Int) -> Int {
  if @serve_in(dish.name) is some(serve_in) and dish.keeps is some(keeps) {
    max(serve_in - (done_in + keeps), 0)
  } else {
    0
  }
}
