// The air in the oven, one second at a time.
import ./climate { Climate }
import ./dish { Dish }

// The model counts in millionths of a degree, so that even the center of a thick roast moves every
// second, and in whole numbers, so that a forecast repeats exactly.
pub const degree = 1_000_000
pub const percent = 100
pub const room = climate.room_heat * degree

pub type Temperature = Int where dish.min_start_heat * degree <= it <= climate.max_heat * degree
pub type Steam = Int where 0 <= it <= 100 * percent

// What the heaters, the boiler and the vent can change in a second.
const heat_step = degree / 2
const steam_step = 2 * percent

// Each second, an open door lets out one part in this many.
const heat_leak = 60
const steam_leak = 10

pub data Air { heat: Temperature = room, steam: Steam = 0 }

// A second with the door shut.
pub fn Air.driven_toward(self, setting: Climate) -> Air {
  Air {
    heat: step_toward(@heat, setting.heat * degree, heat_step),
    steam: step_toward(@steam, setting.humidity * percent, steam_step),
  }
}

// A second with the door open, which also cuts the heaters and the boiler.
pub fn Air.leaked(self) -> Air {
  Air { heat: @heat - (@heat - room) / heat_leak, steam: @steam - @steam.ceil_div(steam_leak) }
}

// A tray that has just gone in takes heat from the air: more if it's colder, and if it's thicker.
pub fn Air.chilled_by(self, dish: Dish) -> Air {
  claim result.heat <= @heat

  gap = @heat - dish.start * degree
  if gap <= 0 { return self }
  Air { ..self, heat: @heat - gap * (10 + dish.thickness) / 600 }
}

// How long the air takes to heat or cool by this much, with the door shut.
pub fn seconds_to_change(difference: Int) -> Int { difference.ceil_div(heat_step) }

fn step_toward(value: Int, goal: Int, step: Int) -> Int {
  if value < goal { min(value + step, goal) } else { max(value - step, goal) }
}
