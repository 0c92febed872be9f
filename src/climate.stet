// What the oven can be set to, and which of those settings a dish accepts.

pub const room_heat = 20
pub const max_heat = 300

pub type Heat = Int where room_heat <= it <= max_heat  // In °C.
pub type Humidity = Int where 0 <= it <= 100           // In percent of full steam.

pub data Climate { heat: Heat, humidity: Humidity }

// All the climates from `low` to `high`, including both.
pub data Tolerance { low: Climate, high: Climate }
  where low.heat <= high.heat and low.humidity <= high.humidity

pub const any_climate: Tolerance = Tolerance {
  low: Climate { heat: room_heat, humidity: 0 },
  high: Climate { heat: max_heat, humidity: 100 },
}

pub spec fn Tolerance.suits(self, climate: Climate) -> Bool {
  @low.heat <= climate.heat <= @high.heat and @low.humidity <= climate.humidity <= @high.humidity
}

// The climates that suit both, or none if there aren't any.
pub fn Tolerance.overlap(self, other: Tolerance) -> Tolerance? {
  claim every climate: Climate {
    (result is some(both) and both.suits(climate)) == (@suits(climate) and other.suits(climate))
  }

  low = Climate {
    heat: max(@low.heat, other.low.heat),
    humidity: max(@low.humidity, other.low.humidity),
  }

  high = Climate {
    heat: min(@high.heat, other.high.heat),
    humidity: min(@high.humidity, other.high.humidity),
  }

  if low.heat > high.heat or low.humidity > high.humidity { return none }
  Tolerance { low, high }
}

pub fn Tolerance.can_share_with(self, other: Tolerance) -> Bool {
  claim result == any climate: Climate { @suits(climate) and other.suits(climate) }

  @overlap(other) is not none
}

pub fn Tolerance.middle(self) -> Climate {
  claim @suits(result)

  Climate { heat: (@low.heat + @high.heat) / 2, humidity: (@low.humidity + @high.humidity) / 2 }
}
