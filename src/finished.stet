// A tray on the pass: it's done and out of the oven, and has only so long to reach the table.
import ./dish { Dish, Name }
import ./tray { Tray }

// `done_at` is the second on the kitchen's clock at which it was done, not when it came out.
pub data Finished { dish: Dish, done_at: Int } where dish.keeps is not none

// What goes to the pass when this tray is unloaded, if anything does.
pub fn from_tray(tray: Tray, now: Int) -> Finished? {
  if not tray.is_done or tray.dish.keeps is none { return none }
  Finished { dish: tray.dish, done_at: now - tray.done_for }
}

// Its finish, counted from now as the board's other times are. That's never in the future.
pub fn Finished.done_in(self, now: Int) -> Int { @done_at - now }

// How many more seconds it's fit to serve, counting down past zero.
pub fn Finished.fit_for(self, now: Int) -> Int {
  keeps = @dish.keeps else panic("only a dish with `keeps` goes to the pass")
  @done_in(now) + keeps
}

// ## What the claims mean

pub spec fn is_among(pass: [Finished], name: Name) -> Bool {
  any each in pass { each.dish.name == name }
}

// It has waited no longer than its `keeps` since it was done.
pub spec fn Finished.is_fresh(self, now: Int) -> Bool {
  @dish.keeps is some(keeps) and now - @done_at <= keeps
}

// The pass has gained this tray if it's done and has `keeps`, and is otherwise as it was.
pub spec fn has_received(pass: [Finished], before: [Finished], tray: Tray, now: Int) -> Bool {
  if not tray.is_done or tray.dish.keeps is none { return pass == before }
  pass.last() is some(last)
    and pass == before + [last]
    and last.dish == tray.dish
    and now - last.done_at == tray.done_for
}
