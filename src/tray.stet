// A dish that's in the oven: the heat at its center, and how near it is to being done.
import ./air { Air, degree, Temperature }
import ./climate { Climate }
import ./dish { Dish, max_target, Target, Thickness }
import ./refusal { Refusal }

const boiling = 100 * degree  // Food is mostly water, so its center gets no hotter.

// A timer counts thousandths of a second, since it can run slowly.
pub const full_pace = 1000
pub type Pace = Int where 0 <= it <= full_pace

const stall_margin = 40  // Cooking stops when the air is this many degrees too cool.

type ByTarget = [Size; max_target + 1]

pub spec data Position { index: Int }  // Among the readings, of which there may be any number.

pub type Tray {
  pub readonly dish: Dish,
  pub readonly center: Temperature,
  pub readonly is_done: Bool = false,
  pub readonly done_for: Size = 0,  // The seconds since it was done.
  pub readonly timer: Size = 0,  // How much of a timed dish's time has been counted.
  streak: Size,  // How many of a probed dish's latest readings are at its target.

  // For each higher target that the center is at, how much of the streak came before it last got
  // there. That's what the hold would lose if the target were raised.
  reached_after: ByTarget = [0; max_target + 1],

  // The center as the tray went in, and at each second since.
  pub readonly readings: ProofOnly<List<Temperature>>,

  // The first reading that can be part of a hold. Only a new target moves it.
  pub readonly counts_from: ProofOnly<Position>,
}
  claim @readings.size > 0 and @readings[@readings.size - 1] == @center
  claim 0 <= @counts_from.index < @readings.size
  claim @is_done or @done_for == 0

  // **The hold.** A probed dish is done exactly when it has had an unbroken hold at its target.
  claim if @dish.goal is :probed(target, hold) {
    @is_done == any end in @counts_from.index + hold..@readings.size {
      stayed_at(@readings, target, end - hold, end)
    }
  }

  // So however its target has changed, it's never done without a whole hold at the one that it has.
  claim if @is_done and @dish.goal is :probed(target, hold) {
    any end in hold..@readings.size { stayed_at(@readings, target, end - hold, end) }
  }

  claim if @dish.goal is :probed(target, _) {
    is_streak(@readings, @counts_from.index, target, @streak)
  }
  claim if @dish.goal is :probed(target, _) {
    every higher in target + 1..max_target + 1 {
      @center < higher * degree
        or is_streak(@readings, @counts_from.index, higher, @streak - @reached_after[higher])
    }
  }

  // A timed dish is done exactly when its timer has counted all of its time.
  claim if @dish.goal is :timed(time) { @is_done == (@timer >= time * full_pace) }

spec fn stayed_at(readings: [Temperature], target: Int, first: Int, last: Int) -> Bool {
  0 <= first
    and last < readings.size
    and every second in first..last + 1 { readings[second] >= target * degree }
}

spec fn is_streak(readings: [Temperature], counts_from: Int, target: Int, streak: Int) -> Bool {
  first = readings.size - streak
  0 <= streak
    and counts_from <= first
    and stayed_at(readings, target, first, readings.size - 1)
    and (first == counts_from or (first > 0 and readings[first - 1] < target * degree))
}

pub fn Tray.new(dish: Dish) -> Tray {
  claim result.dish == dish and not result.is_done and result.timer == 0
  claim result.readings == [dish.start * degree] and result.counts_from.index == 0

  center: Temperature = dish.start * degree
  is_at_target = dish.goal is :probed(target, _) and dish.start >= target
  Tray {
    dish,
    center,
    streak: if is_at_target { 1 } else { 0 },
    readings: proof_only([center]),
    counts_from: proof_only(Position { index: 0 }),
  }
}

// How many seconds the center has been at its target without a break.
pub fn Tray.seconds_held(self) -> Int { max(@streak - 1, 0) }

// How many more seconds it's fit to serve, counting down past zero. That's none until it's done,
// and for a dish that can wait any time.
pub fn Tray.fit_for(self) -> Int? {
  if @is_done { (try @dish.keeps) - @done_for } else { none }
}

// How far it is from being done, in no real unit. It's for proving that every tray gets there.
pub spec fn Tray.work_left(self) -> Int {
  claim result >= 0

  if @is_done { return 0 }
  match @dish.goal {
    :timed(time) => max(air.room - @center, 0) + time * full_pace - @timer
    :probed(target, hold) => max(target * degree - @center, 0) + max(hold - @streak, 0) + 1
  }
}

// Lets one second pass in this air.
pub fn Tray.cook(edit self, around: Air, pace: Pace) {
  claim @dish == old @dish and @readings == old @readings + [@center]
  claim @counts_from == old @counts_from
  claim if old @is_done { @is_done }
  claim @done_for == old @done_for + Int(old @is_done)
  claim @timer
    == old @timer + if @dish.goal is :timed(_) and @center >= air.room { pace } else { 0 }

  claim follows(old @center, @center, around)
  claim @center == next_center(old @center, @dish.thickness, around)

  // Even the coolest air that it accepts brings it nearer to being done.
  claim if not old @is_done
      and around.heat >= @dish.accepts.low.heat * degree
      and pace == full_pace {
    @work_left() < old @work_left()
  }

  if @is_done { @done_for += 1 }
  was = @center
  @center = next_center(was, @dish.thickness, around)
  @readings = proof_only(@readings + [@center])

  match @dish.goal {
    :timed(time) => {
      // A recipe's time is for food at room temperature, so a colder tray has to get there first.
      if @center >= air.room { @timer += pace }
      @is_done = @timer >= time * full_pace
    }
    :probed(target, hold) => {
      if @center >= target * degree {
        if @center / degree * degree > was { note_rise(edit @reached_after, was, @center, @streak) }
        @streak += 1
      } else {
        @streak = 0
      }

      if @streak > hold { @is_done = true }  // A hold of n seconds spans n + 1 readings.
    }
  }
}

// The center has risen to one or more whole degrees, after a streak this long.
fn note_rise(edit reached_after: ByTarget, was: Temperature, center: Temperature, streak: Size) {
  for heat in was / degree + 1..center / degree + 1 {
    if Target.of(heat) is some(target) { reached_after[target] = streak }
  }
}

// Only its target has changed, and no hold can begin before the one that was running, or else now.
pub spec fn Tray.is_retargeted(self, before: Tray, target: Target) -> Bool {
  @dish.is_retargeted(before.dish, target)
    and @center == before.center
    and @readings == before.readings
    and not before.is_done
    and not @is_done
    and @counts_from.index == before.readings.size - 1 - before.seconds_held()
}

// Carries on toward another target. The hold keeps just its latest seconds that were all at that
// target, which is all of them unless it's higher. With no hold running, one may start now.
pub fn Tray.set_target(edit self, target: Target) {
  claim succeeds == (not old @is_done and (old @dish).can_aim_for(target))
  claim if succeeds { @is_retargeted(old self, target) } else { identical(self, old self) }

  // The hold never grows, and it loses nothing if all of it was at the new target.
  spec held = old @seconds_held()
  spec last = old @readings.size - 1
  claim @seconds_held() <= held
  claim if stayed_at(@readings, target, last - held, last) { @seconds_held() == held }

  if @is_done { fail Refusal.already_done }
  dish = @dish.with_target(target)

  streak = @streak_at(target)
  var reached_after: ByTarget = [0; max_target + 1]
  for higher in target + 1..max_target + 1 { reached_after[higher] = streak - @streak_at(higher) }
  spec first = @readings.size - 1 - @seconds_held()
  self = Tray {
    ..self,
    dish,
    streak,
    reached_after,
    counts_from: proof_only(Position { index: first }),
  }
}

// How many of the latest readings would count toward a hold, if this became the target.
fn Tray.streak_at(self, target: Target) -> Size {
  if @center < target * degree { return 0 }
  is_raised = @dish.goal is :probed(current, _) and target > current
  if is_raised { @streak - @reached_after[target] } else { max(@streak, 1) }
}

// This is for claims, which can't make a call that edits.
pub fn Tray.cooked(self, around: Air, pace: Pace) -> Tray {
  var next = copy self
  next.cook(around, pace)
  next
}

pub fn next_center(center: Temperature, thickness: Thickness, around: Air) -> Temperature {
  // Air that's colder than the room acts as dry. If steam made it chill a tray faster, letting that
  // out through the door would shorten a timer.
  steam: air.Steam = if around.heat < air.room { 0 } else { around.steam }
  min(center + (around.heat - center) / lag(thickness, steam), boiling)
}

// In cooler or drier air, a center never overtakes one that's still short of room temperature.
pub proof fn cooler_air_never_thaws_faster(
  thickness: Thickness,
  behind: Temperature,
  cooler: Air,
  ahead: Temperature,
  warmer: Air,
) {
  require behind <= ahead, cooler.heat <= warmer.heat, cooler.steam <= warmer.steam
  require min(ahead, warmer.heat) < air.room
  claim next_center(behind, thickness, cooler) <= next_center(ahead, thickness, warmer)
}

// A center moves toward the air and never past it, and rounding can't stall it either way.
pub spec fn follows(was: Int, now: Int, around: Air) -> Bool {
  min(min(was, around.heat), boiling) <= now <= max(was, around.heat)
    and (was + degree > min(around.heat, boiling) or now > was)
    and (was - degree < around.heat or now < was)
}

// Each second, a center closes one part in this many of its gap to the air. It's slower in thick
// food, and two and a half times as fast in full steam as in dry air.
fn lag(thickness: Thickness, steam: air.Steam) -> Int {
  claim 100 <= result <= degree

  in_dry_air = 300 + 45 * thickness + thickness * thickness
  in_dry_air * 200 * air.percent / (200 * air.percent + 3 * steam)
}

// How fast a dish's timer runs while the door is shut. It needs the air to be at the setting, or at
// the middle of its own range if that's lower, so raising the setting for another doesn't stall it.
pub fn pace_of(dish: Dish, around: Air, setting: Climate) -> Pace {
  claim (result == full_pace) == is_hot_enough(dish, around, setting)
  claim is_hot_enough(dish, around, setting) or is_slowed(result, dish, around, setting)

  needed = min(setting.heat, dish.accepts.middle().heat)
  shortfall = needed * degree - around.heat
  if shortfall <= 0 { return full_pace }

  margin = min(stall_margin, needed - climate.room_heat) * degree
  if shortfall >= margin { 0 } else { full_pace * (margin - shortfall) / margin }
}

pub spec fn is_hot_enough(dish: Dish, around: Air, setting: Climate) -> Bool {
  middle = (dish.accepts.low.heat + dish.accepts.high.heat) / 2
  around.heat >= setting.heat * degree or around.heat >= middle * degree
}

// In air that's too cool, a timer slows in proportion, down to a stop at 40 degrees short or at
// 20 °C. The numbers are written out, so that changing the code's can't change the rule.
pub spec fn is_slowed(pace: Int, dish: Dish, around: Air, setting: Climate) -> Bool {
  full_at = min(setting.heat, (dish.accepts.low.heat + dish.accepts.high.heat) / 2) * degree
  stops_at = max(full_at - 40 * degree, 20 * degree)
  if around.heat <= stops_at { return pace == 0 }
  around.heat < full_at and pace == full_pace * (around.heat - stops_at) / (full_at - stops_at)
}

// So whatever cools the air can only cost a timer time.
pub proof fn cooler_air_is_never_faster(dish: Dish, cooler: Air, warmer: Air, setting: Climate) {
  require cooler.heat <= warmer.heat
  claim pace_of(dish, cooler, setting) <= pace_of(dish, warmer, setting)
}

// How long a dish takes in air that stays at this setting. It's what `cook` does, in closed form,
// since a plan asks this many times.
pub fn steady_time(dish: Dish, setting: Climate) -> Int {
  (threshold, then_for) = stages_of(dish)
  if dish.start >= threshold { return then_for }
  then_for + warming_time(dish, setting, F64(dish.start), threshold)
}

// How long a dish has left once the setting changes, if it had `left` seconds to go before. Only
// the warming of its center is affected.
pub fn time_left_after_change(dish: Dish, left: Int, before: Climate, after: Climate) -> Int {
  (threshold, then_for) = stages_of(dish)
  if before == after or left <= then_for { return left }

  whole = steady_time(dish, before)
  if left >= whole { return left - whole + steady_time(dish, after) }

  gap_ratio = (F64(left - then_for) / steady_lag(dish, before)).exp()
  center = F64(before.heat) - F64(before.heat - threshold) * gap_ratio
  then_for + warming_time(dish, after, center, threshold)
}

// The heat that a dish's center has to reach, and how long it cooks from then on.
fn stages_of(dish: Dish) -> (Int, Int) {
  match dish.goal {
    :timed(time) => (climate.room_heat, time)
    :probed(target, hold) => (target, hold)
  }
}

fn warming_time(dish: Dish, setting: Climate, center: F64, threshold: Int) -> Int {
  gap_ratio = (F64(setting.heat) - center) / F64(setting.heat - threshold)
  warming = steady_lag(dish, setting) * gap_ratio.ln()
  warming.ceil().to_int() else panic("a setting that suits a dish can cook it")
}

fn steady_lag(dish: Dish, setting: Climate) -> F64 {
  F64(lag(dish.thickness, setting.humidity * air.percent))
}
