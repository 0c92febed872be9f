// The air in the oven, one second at a time.
import ./climate { Climate }
import ./dish { Dish }

// The model counts in millionths of a degree, so that even the center of a thick roast moves every
// second, and in whole numbers, so that a forecast repeats exactly.
pub const degree = 1_000_000
pub const percent = 100
pub const room = climate.room_heat * degree

pub type Temperature = Int where dish.min_start_heat * degree <= it <= climate.max_heat * degree
pub type Steam = Int where 0 <= it <= 100 * percent

// What the heaters, the boiler and the vent can change in a second.
const heat_step = degree / 2
const steam_step = 2 * percent

// Each second, an open door lets out one part in this many, and never less than the vent would.
const heat_leak = 60
const steam_leak = 10

// What the room gives each second to air that cold trays have left below it.
const thaw_step = degree / 10

pub data Air { heat: Temperature = room, steam: Steam = 0 }

// A second with the door shut.
pub fn Air.driven_toward(self, setting: Climate) -> Air {
  // It moves by half a degree and 2% of steam, or just to the setting if that's nearer.
  claim result.heat - @heat == (setting.heat * degree - @heat).clamp(-degree / 2, degree / 2)
  claim result.steam - @steam
    == (setting.humidity * percent - @steam).clamp(-2 * percent, 2 * percent)

  Air {
    heat: step_toward(@heat, setting.heat * degree, heat_step),
    steam: step_toward(@steam, setting.humidity * percent, steam_step),
  }
}

// A second with the door open, which also cuts the heaters and the boiler.
pub fn Air.leaked(self) -> Air {
  // Hot air loses 1% to 2% of its lead over the room, or half a degree if that's more. No air moves
  // past the room's heat.
  spec lead = @heat - room
  spec loss = @heat - result.heat
  claim if lead > 0 { lead <= 100 * loss and loss <= max(lead / 50, degree / 2) }
  claim min(@heat, room) <= result.heat <= max(@heat, room)

  // At least a tenth of the steam escapes.
  claim 10 * result.steam <= 9 * @steam

  heat_change = if @heat < room { thaw_step } else { max((@heat - room) / heat_leak, heat_step) }
  steam_change = max(@steam.ceil_div(steam_leak), steam_step)
  Air { heat: step_toward(@heat, room, heat_change), steam: step_toward(@steam, 0, steam_change) }
}

// An open door never leaves the air hotter or steamier than a shut one would, whatever the setting.
pub proof fn an_open_door_never_helps(around: Air, setting: Climate) {
  claim around.leaked().heat <= around.driven_toward(setting).heat
  claim around.leaked().steam <= around.driven_toward(setting).steam
}

// A tray that has just gone in takes heat from the air: more if it's colder, and if it's thicker.
pub fn Air.chilled_by(self, dish: Dish) -> Air {
  claim result.heat <= @heat and result.steam == @steam

  // A colder tray takes the air from a sixtieth to half of the way down to its own temperature.
  spec lead = @heat - dish.start * degree
  spec loss = @heat - result.heat
  claim if lead > 0 { lead / 60 <= loss <= lead / 2 } else { loss == 0 }

  gap = @heat - dish.start * degree
  if gap <= 0 { return self }
  Air { ..self, heat: @heat - gap * (10 + dish.thickness) / 600 }
}

pub proof fn colder_or_thicker_chills_more(around: Air, mild: Dish, harsh: Dish) {
  require harsh.start <= mild.start and harsh.thickness >= mild.thickness
  claim around.chilled_by(harsh).heat <= around.chilled_by(mild).heat
}

// How long the air takes to heat or cool by this much, with the door shut.
pub fn seconds_to_change(difference: Int) -> Int { difference.ceil_div(heat_step) }

fn step_toward(value: Int, goal: Int, step: Int) -> Int {
  if value < goal { min(value + step, goal) } else { max(value - step, goal) }
}
