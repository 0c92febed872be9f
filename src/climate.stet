// What the oven can be set to, and which of those settings a dish accepts.

pub const room_heat = 20
pub const max_heat = 300

pub type Heat = Int where room_heat <= it <= max_heat  // In °C.
pub type Humidity = Int where 0 <= it <= 100           // In percent of full steam.

pub data Climate { heat: Heat, humidity: Humidity }

// All the climates from `low` to `high`, including both.
pub data Tolerance { low: Climate, high: Climate }
  where low.heat <= high.heat and low.humidity <= high.humidity
