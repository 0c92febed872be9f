// The one kitchen that all connections share, and the clock that drives it. A command runs on a
// draft, so if it's refused or panics, the kitchen stays as it was and other connections carry on.
import shared_state { SharedState }
import tasks
import ./commands
import ./kitchen { Kitchen }
import ./protocol { Command }

// How many of the oven's seconds pass in a real one.
pub type Speed = Int where 1 <= it <= 1000

pub shared port Shared = SharedState<State>

pub type State { kitchen: Kitchen = Kitchen(), started: MonotonicTime, speed: Speed }

pub fn new(speed: Speed) -> SharedState<State> {
  shared_state.new(State { started: Clock.monotonic(), speed })
}

// This goes by the steady clock, so that setting the machine's date doesn't cook anything.
fn State.catch_up(edit self) {
  @kitchen.advance_to(((Clock.monotonic() - @started) * @speed).seconds())
}

pub fn run(command: Command) -> Text {
  shared_state.change(Shared, (state, _) => {
    state.catch_up()
    commands.run(edit state.kitchen, command)
  })
}

// Keeps the oven running between commands, so that none of them has hours to catch up on.
pub fn keep_time() {
  while tasks.sleep(1s) is :woke { shared_state.change(Shared, (state, _) => state.catch_up()) }
}
