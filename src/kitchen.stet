// The oven, the trays that wait for it, and the pass. Nothing here waits or reads a clock.
import ./dish { Dish, Name, Seconds, Target }
import ./finished { Finished }
import ./forecast
import ./oven { Oven, Shelf, shelf_count }
import ./plan { Order, Plan, Turns }
import ./refusal { Refusal }
import ./schedule { Slot }
import ./serving { Serving }
import ./tray { Tray }

pub const max_waiting = 100

pub type Kitchen {
  pub readonly oven: Oven = Oven(),
  pub readonly waiting: List<Dish> = [],
  pub readonly pass: List<Finished> = [],
  pub readonly serving: Serving = Serving {},  // For trays in any of those three places.
  plan: Plan = plan.empty(),
}
  claim @waiting.size <= max_waiting

  // **One place.** No two trays have the same name, on the rack, in the oven or on the pass.
  claim @waiting.all_distinct(dish => dish.name)
  claim every dish in @waiting { not @oven.holds(dish.name) }
  claim @oven.has_distinct_names()
  claim @pass.all_distinct(each => each.dish.name)
  claim every each in @pass {
    not @oven.holds(each.dish.name) and not is_among(@waiting, each.dish.name)
  }

  // The plan has each waiting tray once, and no others.
  claim is_permutation(@plan.dishes(), @waiting)

  // A serving time leaves with its tray.
  claim every name, _ in @serving.times {
    @oven.holds(name) or is_among(@waiting, name) or finished.is_among(@pass, name)
  }

spec fn is_among(dishes: [Dish], name: Name) -> Bool {
  any dish in dishes { dish.name == name }
}

pub spec fn Kitchen.is_waiting(self, name: Name) -> Bool { is_among(@waiting, name) }

pub spec fn Kitchen.is_on_pass(self, name: Name) -> Bool { finished.is_among(@pass, name) }

pub spec fn Kitchen.differs_only_by_door(self, other: Kitchen) -> Bool {
  @oven.differs_only_by_door(other.oven) and identical(self, Kitchen { ..other, oven: @oven })
}

// The rest of the rack, in the same order.
pub spec fn Kitchen.rack_without(self, name: Name) -> [Dish] {
  @waiting.filter(dish => dish.name != name)
}

pub spec fn Kitchen.pass_without(self, names: [Name]) -> [Finished] {
  @pass.filter(each => not names.has(each.dish.name))
}

pub fn Kitchen.new() -> Kitchen { Kitchen {} }

pub fn Kitchen.now(self) -> Int { @serving.now }

pub fn Kitchen.advance_to(edit self, time: Int) {
  claim @now() == max(old @now(), time)
  claim identical(self, Kitchen { ..old self, serving: @serving, oven: @oven, plan: @plan })
  claim identical(@serving.times, old @serving.times)
  claim @plan.has_same_sequence(old @plan)

  // The oven gets one tick for each second, and nothing else but a new setting if it's empty.
  spec elapsed = max(time - old @now(), 0)
  claim identical((old @oven).preheating_to(@oven.setting).after(elapsed), some(@oven))

  // **Finish times.** Behind a shut door, a tray is done at the very second that was reported, and
  // the next report names the same second.
  claim if old @oven.door is :shut and forecast.seconds_left(old @oven) returns promised {
    every at in 0..shelf_count { @oven.is_cooking(at) == (elapsed < promised[at]) }
  }

  claim if old @oven.door is :shut
      and forecast.seconds_left(old @oven) returns promised
      and forecast.seconds_left(@oven) returns left {
    every at in 0..shelf_count { left[at] == max(promised[at] - elapsed, 0) }
  }

  // **Timers.** However long the door stands open, no timed dish ends sooner than was reported.
  claim if old @oven.door is :open
      and forecast.seconds_left(old @oven) returns promised
      and forecast.seconds_left(@oven) returns left {
    every at in 0..shelf_count {
      if @oven.has_timer(at) { elapsed + left[at] >= promised[at] }
    }
  }

  claim old @oven.door is :locked(_) or @oven.door == old @oven.door
  claim @oven.has_same_dishes(old @oven)
  claim @keeps_late(old self, [])

  if @now() < time {
    @plan.keep_steady(@oven, @serving)
    @preheat()
  }

  spec start = @oven
  while @now() < time {
    invariant @now() >= old @now() and identical(start.after(@now() - old @now()), some(@oven))
    invariant @oven.setting == start.setting and @oven.is_empty() == start.is_empty()
    invariant start.door is :locked(_) or @oven.door == start.door
    invariant @oven.has_same_dishes(start)
    invariant every at in 0..shelf_count {
      if start.shelves[at] is some(was) and was.is_done {
        @oven.shelves[at] is some(tray)
          and tray.is_done
          and tray.done_for == was.done_for + @now() - old @now()
      }
    }

    @oven.tick()
    @serving.now += 1
  }

  prove if old @oven.door is :shut {
    identical((old @oven).closed(), old @oven) and identical(@oven.closed(), @oven)
  }

  prove identical(start, old @oven) or (old @oven.is_empty() and @oven.is_empty())
  prove identical(start.after(elapsed), some(@oven))
  proof forecast.all_count_down(start, elapsed, @oven)
  proof forecast.no_timer_gains_by_the_door(start, elapsed, @oven)
}

// An empty oven heads for the climate of the next tray in the plan. Just the passing of time can
// change which that is, so this doesn't wait for a command.
fn Kitchen.preheat(edit self) {
  claim identical(self, Kitchen { ..old self, oven: (old @oven).preheating_to(@oven.setting) })

  if not @oven.is_empty() { return }
  slots = @upcoming()
  if slots.first() is some(next) { @oven.preheat_for(next.dish) }
}

fn Kitchen.has(self, name: Name) -> Bool {
  claim result == (@is_waiting(name) or @oven.holds(name) or @is_on_pass(name))

  @find_on_rack(name) is not none
    or @oven.shelf_of(name) is not none
    or @find_on_pass(name) is not none
}

// The code finds a tray by these two. The claims check it by `is_waiting` and `is_on_pass`.
fn Kitchen.find_on_pass(self, name: Name) -> Int? {
  @pass.find_where(each => each.dish.name == name)
}

fn Kitchen.find_on_rack(self, name: Name) -> Int? {
  claim (result is not none) == @is_waiting(name)
  claim if result is some(place) { 0 <= place < @waiting.size and @waiting[place].name == name }
  claim if result is some(place) { @waiting.without(place) == @rack_without(name) }

  @waiting.find_where(dish => dish.name == name)
}

// These trays are to be served this long from now, and no other serving time has changed.
pub spec fn Kitchen.has_set_serving(
  self,
  before: Kitchen,
  names: [Name],
  serve_in: Seconds?,
) -> Bool {
  every name: Name {
    if not names.has(name) {
      @serving.times.get(name) == before.serving.times.get(name)
    } else if serve_in is some(seconds) {
      @serving.times.get(name) is some(time) and time - @now() == seconds
    } else {
      not @serving.times.has(name)
    }
  }
}

pub fn Kitchen.add(edit self, dish: Dish, serve_in: Seconds?) {
  claim succeeds == (not old @has(dish.name) and old @waiting.size + old @pass.size < max_waiting)
  claim if succeeds { @waiting == old @waiting + [dish] } else { identical(self, old self) }
  claim if succeeds { @has_set_serving(old self, [dish.name], serve_in) }
  claim identical(@oven, old @oven) and @pass == old @pass and @now() == old @now()

  if @has(dish.name) { fail Refusal.name_taken }
  if @waiting.size + @pass.size >= max_waiting { fail Refusal.rack_full }
  @change_orders(:add(dish, serve_in))
}

// Takes a tray off the rack, or throws one on the pass away.
pub fn Kitchen.cancel(edit self, name: Name) {
  claim succeeds == (old @is_waiting(name) or old @is_on_pass(name))
  claim if succeeds {
    @waiting == old @rack_without(name) and @pass == old @pass_without([name])
  } else {
    identical(self, old self)
  }

  claim identical(@oven, old @oven) and @now() == old @now()

  if @find_on_rack(name) is none and @find_on_pass(name) is none { fail Refusal.not_waiting }
  @change_orders(:cancel(name))
}

// Sets or clears these trays' serving time.
pub fn Kitchen.serve(edit self, names: [Name], serve_in: Seconds?) {
  claim succeeds == every name in names { old @has(name) }
  claim if succeeds {
    @has_set_serving(old self, names, serve_in)
  } else {
    identical(self, old self)
  }

  claim @waiting == old @waiting and @pass == old @pass
  claim identical(@oven, old @oven) and @now() == old @now()

  if not names.all(name => @has(name)) { fail Refusal.no_such_tray }
  @change_orders(:serve(names, serve_in))
}

pub spec fn Kitchen.can_set_target(self, name: Name, target: Target) -> Bool {
  @oven.can_set_target(name, target)
    or any dish in @waiting { dish.name == name and dish.can_aim_for(target) }
}

// **Targets.** The named dish has the new target. No tray has moved, and no other dish has changed.
pub spec fn Kitchen.has_retargeted(self, before: Kitchen, name: Name, target: Target) -> Bool {
  is_rack_as_asked = @waiting.size == before.waiting.size and every at, was in before.waiting {
    if was.name == name { @waiting[at].is_retargeted(was, target) } else { @waiting[at] == was }
  }

  is_oven_as_asked = if before.is_waiting(name) {
    identical(@oven, before.oven)
  } else {
    @oven.has_retargeted(before.oven, name, target)
  }

  is_rack_as_asked
    and is_oven_as_asked
    and @pass == before.pass
    and identical(@serving.times, before.serving.times)
}

// Gives a probed dish another target, on the rack or in the oven.
pub fn Kitchen.set_target(edit self, name: Name, target: Target) {
  claim succeeds == old @can_set_target(name, target)
  claim if succeeds { @has_retargeted(old self, name, target) } else { identical(self, old self) }
  claim @now() == old @now()

  if @find_on_pass(name) is not none { fail Refusal.already_done }
  @change_orders(:target(name, target))
}

// **Lateness.** Each tray that was done, and is still inside or on the pass, is as late and as
// stale as it was, unless it's one of those `rescheduled`.
pub spec fn Kitchen.keeps_late(self, before: Kitchen, rescheduled: [Name]) -> Bool {
  stays_inside = every at in 0..shelf_count {
    if before.oven.shelves[at] is some(was)
        and was.is_done
        and not rescheduled.has(was.dish.name)
        and @oven.shelves[at] is some(tray) {
      tray.is_done
        and tray.dish == was.dish
        and @shows_same(before, was.dish, -tray.done_for, -was.done_for)
    }
  }

  stays_inside and every each in @pass {
    if not rescheduled.has(each.dish.name)
        and each.done_in(before.now()) returns was
        and each.done_in(@now()) returns finish {
      @shows_same(before, each.dish, finish, was)
    }
  }
}

spec fn Kitchen.shows_same(self, before: Kitchen, dish: Dish, finish: Int, was: Int) -> Bool {
  if before.serving.late(dish.name, was) returns was_late
      and before.serving.stale(dish, was) returns was_stale
      and @serving.late(dish.name, finish) returns late
      and @serving.stale(dish, finish) returns stale {
    late == was_late and stale == was_stale
  }
}

// What makes the plan work out its sequence again.
type Change =
  | add(Dish, serve_in: Seconds?)
  | cancel(Name)
  | serve(names: [Name], serve_in: Seconds?)
  | target(Name, Target)
  | early_unload  // The sequence supposed that the tray would stay until it was done.

// The turns come from the plan while it still fits the rack, and the new plan from the rack as it's
// left. In between, the kitchen's claims don't hold, so all three steps have to be in one method.
fn Kitchen.change_orders(edit self, change: Change) {
  proved require if change is :add(dish, _) { not @has(dish.name) and @waiting.size < max_waiting }
  proved require if change is :serve(names, _) {
    every name in names { @has(name) }
  }

  proved require if change is :cancel(name) { not @oven.holds(name) }

  turns = @turns_before(change)
  match change {
    :add(dish, serve_in) => {
      @waiting.push(dish)
      @serving.set(dish.name, serve_in)
    }
    :cancel(name) => {
      if @find_on_rack(name) is some(place) {
        _ = @waiting.remove(place)
      } else {
        @pass.retain(each => each.dish.name != name)
      }

      @serving.set(name, none)
    }
    :serve(names, serve_in) => for name in names { @serving.set(name, serve_in) }
    :target(name, target) => if @find_on_rack(name) is some(place) {
      @waiting[place] = @waiting[place].with_target(target)
    } else {
      @oven.set_target(name, target)
    }
    :early_unload => {}
  }

  @plan = plan.remake(@oven, @waiting, @serving, turns)
}

fn Kitchen.turns_before(self, change: Change) -> Turns {
  due = @upcoming().filter(slot => slot.from == 0)
  named: List<Order> = match change {
    :add(dish, serve_in) => [Order { dish, serve_in }]
    :cancel(name) | :target(name, _) => @orders_of([name])
    :serve(names, serve_in) =>
      @orders_of(names).flat_map(order => [order, Order { ..order, serve_in }])
    :early_unload => return Turns { due, firm: [] }
  }

  plan.turns_despite(named, due, @serving)
}

// Those of these trays that are on the rack or in the oven.
fn Kitchen.orders_of(self, names: [Name]) -> List<Order> {
  dishes = @waiting + @oven.shelves.filter_map(shelf => shelf?.dish)
  dishes
    .filter(dish => names.has(dish.name))
    .map(dish => Order { dish, serve_in: @serving.serve_in(dish.name) })
}

// When each waiting tray should go in and will come out, the next to load first.
pub fn Kitchen.upcoming(self) -> List<Slot> {
  claim plan.is_safe(result, @oven, forecast.seconds_left(@oven))
  claim every slot in result { slot.from >= @oven.locked_for() }
  claim is_permutation(result.map(slot => slot.dish), @waiting) and plan.is_in_order(result)

  // **Waiting.** No tray is due now whose setting would add over five minutes to a `late` inside.
  claim plan.spoils_none_now(result, @oven, @serving)

  // **Freshness.** No tray finishes more than its `keeps` before its serving time.
  claim plan.is_all_fresh(result, @serving)
  claim every slot in result {
    if @serving.stale(slot.dish, slot.to) returns shown { shown == 0 }
  }

  // A tray that's due now won't be refused for a cleaning, a full oven or its company.
  claim every slot in result {
    if slot.from == 0 {
      @oven.door is not :locked(_) and @oven.has_place_for(slot.dish)
    }
  }

  left = forecast.seconds_left(@oven)
  slots = @upcoming_given(left)
  prove every slot in slots {
    if slot.from == 0 { @oven.has_place_for(slot.dish) }
  } by {
    plan.due_tray_fits(@oven, left, slots, slot)
  }

  slots
}

// The same, for a caller who already has the oven's forecast.
pub fn Kitchen.upcoming_given(self, seconds_left: [Int]) -> List<Slot> {
  proved require seconds_left.size == shelf_count
  claim plan.is_safe(result, @oven, seconds_left)
  claim plan.spoils_none_now(result, @oven, @serving) and plan.is_all_fresh(result, @serving)
  claim is_permutation(result.map(slot => slot.dish), @waiting) and plan.is_in_order(result)
  claim every slot in result { slot.from >= @oven.locked_for() }

  @plan.slots(@oven, seconds_left, @serving)
}

pub fn Kitchen.open(edit self) {
  claim @differs_only_by_door(old self)

  @oven.open()
}

pub fn Kitchen.close(edit self) {
  claim @differs_only_by_door(old self)

  @oven.close()
}

// The named dish has left the rack for a shelf that was free, and no other tray has moved.
pub spec fn Kitchen.has_loaded(self, before: Kitchen, name: Name, at: Shelf) -> Bool {
  @waiting == before.rack_without(name) and any dish in before.waiting {
    dish.name == name and @oven.has_gained(before.oven, at, dish)
  }
}

pub fn Kitchen.load(edit self, name: Name) -> Shelf {
  // A waiting tray goes in exactly when the oven admits it.
  claim succeeds == any dish in old @waiting { dish.name == name and (old @oven).admits(dish) }
  claim if succeeds { @has_loaded(old self, name, result) } else { identical(self, old self) }
  claim @oven.door == old @oven.door and @pass == old @pass and @now() == old @now()

  // **Timers.** Unless the new tray changes the setting, no timed dish ends sooner for it.
  claim if succeeds
      and @oven.setting == old @oven.setting
      and forecast.seconds_left(old @oven) returns promised
      and forecast.seconds_left(@oven) returns left {
    every at in 0..shelf_count {
      if (old @oven).has_timer(at) { left[at] >= promised[at] }
    }
  }

  // **Waiting.** The plan foresees just what loading a tray does to the others' finish times.
  claim every dish in old @waiting {
    if succeeds
        and dish.name == name
        and forecast.seconds_left((old @oven).chilled_by(dish).set_for(dish)) returns foreseen
        and forecast.seconds_left(@oven) returns left {
      every at in 0..shelf_count { at == result or left[at] == foreseen[at] }
    }
  }

  place = @find_on_rack(name) else fail Refusal.not_waiting
  shelf = @oven.load(@waiting[place])
  proof forecast.no_timer_gains_by_a_chill(old @oven, @oven)
  spec loaded = @waiting[place]
  proof forecast.only_the_air_matters(@oven, (old @oven).chilled_by(loaded).set_for(loaded))
  _ = @waiting.remove(place)
  @plan.remove(name)
  @plan.review_waits(@oven, @serving)
  shelf
}

pub fn Kitchen.unload(edit self, name: Name) -> Tray {
  claim succeeds == (old @oven.door is :open and (old @oven).holds(name))

  // The named tray goes to the pass or else leaves the kitchen, and no other tray moves.
  claim if succeeds {
    @oven.has_lost(old @oven, name, result)
      and finished.has_received(@pass, old @pass, result, @now())
      and @has(name) == (result.is_done and result.dish.keeps is not none)
  } else {
    identical(self, old self)
  }

  claim @waiting == old @waiting and @oven.door == old @oven.door and @now() == old @now()

  tray = @oven.unload(name)
  if finished.from_tray(tray, @serving.now) is some(kept) {
    @pass.push(kept)
  } else {
    @serving.set(name, none)
  }

  @plan.review_waits(@oven, @serving)
  if not tray.is_done { @change_orders(:early_unload) }
  tray
}

// **Sending.** Each of these trays is on the pass, and has waited no longer than its `keeps`.
pub spec fn Kitchen.can_send(self, names: [Name]) -> Bool {
  every name in names {
    any each in @pass { each.dish.name == name and each.is_fresh(@now()) }
  }
}

// Takes all of these trays off the pass to the table, or none of them.
pub fn Kitchen.send(edit self, names: [Name]) {
  claim succeeds == old @can_send(names)
  claim if succeeds { @pass == old @pass_without(names) } else { identical(self, old self) }
  claim @waiting == old @waiting and identical(@oven, old @oven) and @now() == old @now()
  claim @keeps_late(old self, [])

  missing = names.filter(name => @find_on_pass(name) is none)
  if not missing.is_empty() { fail Refusal.not_on_pass(each_once(missing)) }

  stale = @pass.filter(each => names.has(each.dish.name) and each.fit_for(@now()) < 0)
  if not stale.is_empty() { fail Refusal.stale(stale.map(each => each.dish.name)) }

  @pass.retain(each => not names.has(each.dish.name))
  @serving.times.retain((name, _) => not names.has(name))
}

fn each_once(names: [Name]) -> List<Text> {
  var distinct = List<Text>()
  for name in names { distinct.push_unique(name) }
  distinct
}

pub fn Kitchen.clean(edit self) {
  claim @differs_only_by_door(old self)

  @oven.clean()
}
