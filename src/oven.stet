// The oven: its door, its shelves, its air and what it's set to. Other modules can't write its
// fields, so the claims on the type hold whatever callers send.
import ./air { Air, degree }
import ./climate { Climate, Tolerance }
import ./dish { Dish, Name, Target }
import ./refusal { Refusal }
import ./tray { Pace, Tray }

pub const shelf_count = 6
pub const cleaning_seconds = 20 * 60
pub const cleaning_climate = Climate { heat: 90, humidity: 100 }

pub type Shelf = Int where 0 <= it < shelf_count
pub type Shelves = [Tray?; shelf_count]
pub type Door = shut | open | locked(cleaning_left: Size)

pub type Oven {
  pub readonly shelves: Shelves = [none; shelf_count],
  pub readonly door: Door = :shut,
  pub readonly setting: Climate = Climate { heat: climate.room_heat, humidity: 0 },
  pub readonly air: Air = Air {},
}
  // **One climate.** The setting suits everything inside.
  claim suits_all(@shelves, @setting)

  // **No scorching.** Nothing inside is in air that's hotter than it accepts.
  claim every shelf in @shelves {
    if shelf is some(tray) { @air.heat <= tray.dish.accepts.high.heat * degree }
  }

  // **Cleaning.** There's no food in the oven at any time during a cleaning.
  claim if @door is :locked(_) { @shelves.all(shelf => shelf is none) }
  claim @door != :locked(0)

spec fn suits_all(shelves: [Tray?], setting: Climate) -> Bool {
  every shelf in shelves {
    if shelf is some(tray) { tray.dish.accepts.suits(setting) }
  }
}

pub fn Oven.new() -> Oven { Oven {} }

// ## What's inside

pub fn Oven.free_shelves(self) -> Size { @shelves.count(shelf => shelf is none) }

pub fn Oven.is_empty(self) -> Bool { @shelves.all(shelf => shelf is none) }

pub spec fn Oven.is_cooking(self, at: Shelf) -> Bool {
  @shelves[at] is some(tray) and not tray.is_done
}

pub spec fn Oven.has_timer(self, at: Shelf) -> Bool {
  @shelves[at] is some(tray) and tray.dish.goal is :timed(_)
}

pub spec fn Oven.holds(self, name: Name) -> Bool {
  any shelf in @shelves { shelf is some(tray) and tray.dish.name == name }
}

pub spec fn Oven.has_distinct_names(self) -> Bool {
  every a in 0..shelf_count {
    every b in 0..shelf_count {
      if @shelves[a] is some(one) and @shelves[b] is some(other) {
        a == b or one.dish.name != other.dish.name
      }
    }
  }
}

pub spec fn Oven.has_same_dishes(self, other: Oven) -> Bool {
  every at in 0..shelf_count { @shelves[at]?.dish == other.shelves[at]?.dish }
}

pub fn Oven.shelf_of(self, name: Name) -> Shelf? {
  claim (result is not none) == @holds(name)
  claim if result is some(at) { @shelves[at] is some(tray) and tray.dish.name == name }

  try @shelves.find_where(shelf => shelf is some(tray) and tray.dish.name == name)
}

// The climates that suit everything inside.
pub fn Oven.tolerance(self) -> Tolerance {
  claim every candidate: Climate { result.suits(candidate) == suits_all(@shelves, candidate) }

  common_tolerance(@shelves)
}

fn common_tolerance(shelves: [Tray?]) -> Tolerance {
  claim every candidate: Climate { result.suits(candidate) == suits_all(shelves, candidate) }

  var common = climate.any_climate
  for shelf in shelves {
    tray = shelf else continue
    common = common.overlap(tray.dish.accepts) else panic("the setting suits every tray")
  }

  common
}

// The trays inside that couldn't share with this dish.
fn Oven.clashes_with(self, dish: Dish) -> List<Text> {
  @shelves.filter_map(shelf => {
    other = (try shelf).dish
    if other.accepts.can_share_with(dish.accepts) { none } else { other.name }
  })
}

// ## The door

pub spec fn Oven.locked_for(self) -> Int {
  if @door is :locked(left) { left } else { 0 }
}

pub spec fn Oven.differs_only_by_door(self, other: Oven) -> Bool {
  identical(@shelves, other.shelves) and @setting == other.setting and @air == other.air
}

pub fn Oven.open(edit self) {
  // It opens unless it's locked, and nothing but the door changes.
  claim fails == (old @door is :locked(_))
  claim identical(self, Oven { ..old self, door: if fails { old @door } else { Door.open } })

  if @door is :locked(_) { fail Refusal.cleaning }
  @door = :open
}

pub fn Oven.close(edit self) {
  claim @door == if old @door is :open { Door.shut } else { old @door }
  claim identical(self, Oven { ..old self, door: @door })

  if @door is :open { @door = :shut }
}

pub fn Oven.clean(edit self) {
  // It begins exactly when the door is shut and zero shelves are occupied, even by a finished tray.
  claim succeeds == (old @door is :shut and old @shelves.count(shelf => shelf is not none) == 0)
  claim if succeeds { @door == :locked(cleaning_seconds) } else { identical(self, old self) }
  claim identical(self, Oven { ..old self, door: @door })

  if not @is_empty() { fail Refusal.occupied(shelf_count - @free_shelves()) }
  match @door {
    :open => fail Refusal.door_open
    :locked(_) => fail Refusal.cleaning
    :shut => @door = :locked(cleaning_seconds)
  }
}

fn Oven.check_door_is_open(self) {
  match @door {
    :open => {}
    :shut => fail Refusal.door_shut
    :locked(_) => fail Refusal.cleaning
  }
}

// ## Loading and unloading

// **Admission.** A dish goes in exactly when the door is open, a shelf is free, the air isn't too
// hot for it, and one climate suits it and everything inside.
pub spec fn Oven.admits(self, dish: Dish) -> Bool {
  @door is :open and @air.heat <= dish.accepts.high.heat * degree and @has_place_for(dish)
}

pub spec fn Oven.has_place_for(self, dish: Dish) -> Bool {
  @shelves.any(shelf => shelf is none) and any candidate: Climate {
    dish.accepts.suits(candidate) and suits_all(@shelves, candidate)
  }
}

// A fresh tray of the dish is on a shelf that was free, and the other trays are as they were.
pub spec fn Oven.has_gained(self, before: Oven, at: Shelf, dish: Dish) -> Bool {
  before.shelves[at] is none
    and @shelves[at] is some(tray)
    and identical(tray, Tray(dish))
    and @differs_only_at(before, at)
}

// The named tray was handed over just as it was, and the other trays are as they were.
pub spec fn Oven.has_lost(self, before: Oven, name: Name, tray: Tray) -> Bool {
  before.shelf_of(name) is some(at)
    and tray.dish.name == name
    and before.shelves[at] is some(was)
    and identical(tray, was)
    and @shelves[at] is none
    and @differs_only_at(before, at)
}

spec fn Oven.differs_only_at(self, before: Oven, at: Shelf) -> Bool {
  every other in 0..shelf_count {
    other == at or identical(@shelves[other], before.shelves[other])
  }
}

pub fn Oven.load(edit self, dish: Dish) -> Shelf {
  claim succeeds == old @admits(dish)
  claim if succeeds { @has_gained(old self, result, dish) }
  claim if succeeds { @setting == (old self).set_for(dish).setting }
  claim if succeeds { @air == (old @air).chilled_by(dish) }
  claim @door == old @door
  claim if fails { identical(self, old self) }

  @check_door_is_open()
  shared = @tolerance().overlap(dish.accepts) else fail Refusal.no_climate(@clashes_with(dish))
  free = @shelves.find_where(shelf => shelf is none) else fail Refusal.oven_full
  limit = dish.accepts.high.heat
  if @air.heat > limit * degree { fail Refusal.too_hot(limit) }

  @shelves[free] = Tray(dish)
  @setting = shared.middle()
  @air = @air.chilled_by(dish)
  free
}

pub fn Oven.unload(edit self, name: Name) -> Tray {
  // A tray comes out exactly when it's inside and the door is open, whether or not it's done.
  claim succeeds == (old @door is :open and old @holds(name))
  claim if succeeds { @has_lost(old self, name, result) }
  claim @door == old @door and @air == old @air
  claim if fails { identical(self, old self) }

  shelf = @shelf_of(name) else fail Refusal.not_inside
  @check_door_is_open()

  tray = @shelves[shelf].take() else panic("the tray was just found there")
  if not @is_empty() { @setting = @tolerance().middle() }
  tray
}

// Gets an empty oven ready for a dish.
pub fn Oven.preheat_for(edit self, dish: Dish) {
  proved require @is_empty()
  claim dish.accepts.suits(@setting)
  claim identical(self, Oven { ..old self, setting: @setting })

  @setting = dish.accepts.middle()
}

// ## Changing a target

pub spec fn Oven.can_set_target(self, name: Name, target: Target) -> Bool {
  any shelf in @shelves {
    shelf is some(tray)
      and tray.dish.name == name
      and not tray.is_done
      and tray.dish.can_aim_for(target)
  }
}

// The named tray is on its shelf with the new target, and all else is as it was.
pub spec fn Oven.has_retargeted(self, before: Oven, name: Name, target: Target) -> Bool {
  before.shelf_of(name) is some(at)
    and before.shelves[at] is some(was)
    and @shelves[at] is some(tray)
    and tray.is_retargeted(was, target)
    and @differs_only_at(before, at)
    and @door == before.door
    and @setting == before.setting
    and @air == before.air
}

pub fn Oven.set_target(edit self, name: Name, target: Target) {
  proved require @has_distinct_names()
  claim succeeds == old @can_set_target(name, target)
  claim if succeeds { @has_retargeted(old self, name, target) } else { identical(self, old self) }

  shelf = @shelf_of(name) else fail Refusal.no_such_tray
  edit tray = @shelves[shelf] else panic("the tray was just found there")
  tray.set_target(target)
}

// ## What loading a dish would do to the others

// The oven once the door has stood open until the air isn't too hot, and how long that takes.
pub fn Oven.cooled_for(self, dish: Dish) -> (Oven, Int) {
  claim result.0.setting == @setting and result.0.has_same_dishes(self)
  claim result.1 >= 0 and identical(Oven { ..self, door: :open }.after(result.1), some(result.0))
  claim result.0.air.heat <= dish.accepts.high.heat * degree
  claim if @air.heat <= dish.accepts.high.heat * degree { result.1 == 0 }

  var cooled = Oven { ..self, door: :open }, seconds = 0
  while cooled.air.heat > dish.accepts.high.heat * degree {
    invariant cooled.setting == @setting and cooled.has_same_dishes(self)
    invariant seconds >= 0 and identical(Oven { ..self, door: :open }.after(seconds), some(cooled))
    invariant if @air.heat <= dish.accepts.high.heat * degree { seconds == 0 }

    cooled.tick()
    seconds += 1
  }

  (cooled, seconds)
}

pub fn Oven.chilled_by(self, dish: Dish) -> Oven { Oven { ..self, air: @air.chilled_by(dish) } }

// A dish that can't share wouldn't be admitted, so it changes nothing.
pub fn Oven.set_for(self, dish: Dish) -> Oven {
  shared = @tolerance().overlap(dish.accepts) else return self
  Oven { ..self, setting: shared.middle() }
}

// ## Time

// Lets one second pass.
pub fn Oven.tick(edit self) {
  claim every at in 0..shelf_count { is_a_second_later(old @shelves[at], @shelves[at], @air) }

  // The air escapes through an open door, and otherwise heads for its climate.
  claim @air == match old @door {
    :open => (old @air).leaked()
    :shut => (old @air).driven_toward(@setting)
    :locked(_) => (old @air).driven_toward(cleaning_climate)
  }

  // **Timers.** One counts nothing while the door is open or its tray is cold, a whole second if
  // the air is hot enough, and otherwise less, in proportion.
  claim every at in 0..shelf_count {
    if old @shelves[at] is some(before)
        and @shelves[at] is some(after)
        and after.dish.goal is :timed(_) {
      counted = after.timer - before.timer
      if @door is :open or after.center < air.room {
        counted == 0
      } else if tray.is_hot_enough(after.dish, @air, @setting) {
        counted == tray.full_pace
      } else {
        0 <= counted < tray.full_pace and tray.is_slowed(counted, after.dish, @air, @setting)
      }
    }
  }

  // Behind a shut door, a tray feels nothing but the air and the setting.
  claim every at in 0..shelf_count {
    if old @door is :shut and old @shelves[at] is some(before) and @shelves[at] is some(after) {
      identical(after, before.cooked(@air, tray.pace_of(before.dish, @air, @setting)))
    }
  }

  // Once the air is at the setting, every tray makes progress behind a shut door.
  claim if old @door is :shut and old @air.heat == @setting.heat * degree {
    every at in 0..shelf_count {
      @work_left(at) + Int(old @is_cooking(at)) <= old @work_left(at)
    }
  }

  // A cleaning runs for its whole time, and then unlocks the door.
  claim if old @door is :locked(left) {
    if left > 1 { @door is :locked(rest) and rest == left - 1 } else { @door is :shut }
  }

  // Otherwise the door stays as it was left, and time alone never changes the setting.
  claim old @door is :locked(_) or @door == old @door
  claim @setting == old @setting

  match @door {
    :shut => @air = @air.driven_toward(@setting)
    :open => @air = @air.leaked()
    :locked(left) => {
      @air = @air.driven_toward(cleaning_climate)
      @door = if left > 1 { :locked(left - 1) } else { :shut }
    }
  }

  for edit shelf in @shelves {
    if edit shelf is some(inside) {
      pace: Pace = if @door is :open { 0 } else { tray.pace_of(inside.dish, @air, @setting) }
      inside.cook(@air, pace)
    }
  }
}

pub spec fn Oven.work_left(self, at: Shelf) -> Int {
  claim result >= 0

  if @shelves[at] is some(tray) { tray.work_left() } else { 0 }
}

// The oven after this many calls of `tick`. To a proof, that's none if one of them would panic.
pub spec fn Oven.after(self, seconds: Int) -> Oven? {
  if seconds <= 0 { return self }
  (try @after(seconds - 1)).ticked()
}

// An empty oven with another setting. One that has food in it keeps its own.
pub spec fn Oven.preheating_to(self, setting: Climate) -> Oven {
  if @is_empty() { Oven { ..self, setting } } else { self }
}

// These two are for claims, which can't make a call that edits.
fn Oven.ticked(self) -> Oven? {
  var next = copy self
  next.tick()
  next
}

pub fn Oven.closed(self) -> Oven {
  var next = copy self
  next.close()
  next
}

// The shelf has the same dish, with exactly one more reading in this air, or else it's still empty.
spec fn is_a_second_later(before: Tray?, after: Tray?, around: Air) -> Bool {
  if before is some(was) {
    after is some(now)
      and now.dish == was.dish
      and now.readings == was.readings + [now.center]
      and now.counts_from == was.counts_from
      and tray.follows(was.center, now.center, around)
      and now.center == tray.next_center(was.center, was.dish.thickness, around)
      and (now.is_done or not was.is_done)
      and now.done_for == was.done_for + Int(was.is_done)
  } else {
    after is none
  }
}
