// The one kitchen that all connections share, and the clock that drives it. A command runs on a
// draft, so if it's refused or panics, the kitchen stays as it was and other connections carry on.
import shared_state { SharedState }
import tasks
import ./board
import ./commands
import ./kitchen { Kitchen }
import ./protocol { Command }

// How many of the oven's seconds pass in a real one.
pub type Speed = Int where 1 <= it <= 1000

pub shared port Shared = SharedState<State>

pub const board_posted = tasks.Notify.new()

pub data Posting { number: Int = 0, text: Text = "" }

pub type State {
  kitchen: Kitchen = Kitchen(),
  posted: Posting = Posting {},
  started: MonotonicTime,
  speed: Speed,
}

pub fn new(speed: Speed) -> SharedState<State> {
  shared_state.new(State { started: Clock.monotonic(), speed })
}

// This goes by the steady clock, so that setting the machine's date doesn't cook anything.
fn State.catch_up(edit self) {
  @kitchen.advance_to(((Clock.monotonic() - @started) * @speed).seconds())
}

pub fn run(command: Command) -> Text {
  shared_state.change(Shared, (state, _) => {
    state.catch_up()
    commands.run(edit state.kitchen, command)
  })
}

// Once a second, this brings the oven up to date and posts a new board, which all watchers share.
pub fn keep_time() {
  while tasks.sleep(1s) is :woke {
    tasks.isolated(post_board) catch why { Log.line("couldn't update the board: {why}") }
  }
}

fn post_board() {
  shared_state.change(Shared, (state, tx) => {
    state.catch_up()
    state.posted = Posting { number: state.posted.number + 1, text: board.text(state.kitchen) }
    tx.wake_all(board_posted)
  })
}

pub fn latest_number() -> Int { shared_state.read(Shared, state => state.posted.number) }

pub fn latest_posting() -> Posting { shared_state.read(Shared, state => state.posted) }
