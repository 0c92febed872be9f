// A dish that's in the oven.
import ./dish { Dish }

pub type Tray { pub readonly dish: Dish }

pub fn Tray.new(dish: Dish) -> Tray { Tray { dish } }
