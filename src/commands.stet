// Carries out a command, and words its reply.
import ./board
import ./kitchen { Kitchen }
import ./protocol { Command }

pub fn run(edit kitchen: Kitchen, command: Command) -> Text {
  match command {
    :add(dish) => {
      kitchen.add(dish)
      "ok"
    }
    :cancel(name) => {
      kitchen.cancel(name)
      "ok"
    }
    :status => "ok {board.text(kitchen)}"
  }
}
