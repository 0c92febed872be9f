// What a chef tells the oven about one tray of food.
import ./climate { Tolerance }
import ./refusal { Refusal }

pub const min_cooking_heat = 30
pub const min_start_heat = -40
pub const max_target = 99
pub const max_seconds = 24 * 60 * 60

pub type Name = Text where is_name(it)
pub type Thickness = Int where 1 <= it <= 200              // In millimeters.
pub type StartHeat = Int where min_start_heat <= it <= 99  // In °C.
pub type Target = Int where 30 <= it <= max_target         // In °C.
pub type Seconds = Int where 1 <= it <= max_seconds

// What has to happen before a dish is done.
pub type Goal = timed(time: Seconds) | probed(target: Target, hold: Seconds)

pub data Dish {
  name: Name,
  accepts: Tolerance,
  thickness: Thickness,
  start: StartHeat,
  goal: Goal,
  keeps: Seconds? = none,  // How long it's fit to serve once it's done. With none, that's any time.
} where can_finish(accepts, goal)

// Sharing may hold a dish at the coolest climate that it accepts, so even that has to cook it.
pub fn can_finish(accepts: Tolerance, goal: Goal) -> Bool {
  match goal {
    :timed(_) => accepts.low.heat >= min_cooking_heat
    :probed(target, _) => accepts.low.heat > target
  }
}

pub spec fn Dish.can_aim_for(self, target: Target) -> Bool {
  @goal is :probed(_, _) and target < @accepts.low.heat
}

pub spec fn Dish.is_retargeted(self, before: Dish, target: Target) -> Bool {
  before.goal is :probed(_, hold)
    and before.can_aim_for(target)
    and self == Dish { ..before, goal: :probed(target, hold) }
}

// The same dish, as if it had been added with this `probe`.
pub fn Dish.with_target(self, target: Target) -> Dish {
  claim succeeds == @can_aim_for(target)
  claim if succeeds { result.is_retargeted(self, target) }

  :probed(_, hold) = @goal else fail Refusal.not_probed
  goal = Goal.probed(target, hold)
  if not can_finish(@accepts, goal) { fail Refusal.never_done }
  Dish { ..self, goal }
}

fn is_name(text: Str) -> Bool {
  1 <= text.size <= 32 and text.bytes.all(c => c is 'a'..='z' | '0'..='9' | '-')
}
