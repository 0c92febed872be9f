// Finish times come from running a copy of the oven forward, so they can't disagree with it.
import ./oven { Oven, shelf_count }

// For each shelf, the seconds until its tray is done, if the door is shut now and stays shut.
// That's 0 for a tray that's done already, and for an empty shelf.
//
// Every tray does finish, since the air reaches the setting, and a Dish has to be one that any
// climate it accepts can cook. The slowest takes four days.
pub fn seconds_left(oven: Oven) -> [Int; shelf_count] {
  var future = copy oven, left = [0; shelf_count]
  future.close()
  loop {
    var is_any_cooking = false
    for at, shelf in future.shelves {
      if shelf is some(tray) and not tray.is_done {
        left[at] += 1
        is_any_cooking = true
      }
    }

    if not is_any_cooking { return left }
    future.tick()
  }
}
