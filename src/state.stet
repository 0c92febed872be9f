// The one kitchen that all connections share. A command runs on a draft, so if it's refused or
// panics, the kitchen stays as it was and the other connections carry on.
import shared_state { SharedState }
import ./commands
import ./kitchen { Kitchen }
import ./protocol { Command }

pub shared port Shared = SharedState<State>

pub type State { kitchen: Kitchen }

pub fn new() -> SharedState<State> { shared_state.new(State { kitchen: Kitchen() }) }

pub fn run(command: Command) -> Text {
  shared_state.change(Shared, (state, _) => commands.run(edit state.kitchen, command))
}
