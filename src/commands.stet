// Carries out a command, and words its reply.
import ./board
import ./kitchen { Kitchen }
import ./protocol { Command }

pub fn run(edit kitchen: Kitchen, command: Command) -> Text {
  match command {
    :add(dish) => kitchen.add(dish)
    :cancel(name) => kitchen.cancel(name)
    :open => kitchen.open()
    :close => kitchen.close()
    :load(name) => return "ok shelf={board.shelf_number(kitchen.load(name))}"
    :unload(name) => return "ok {board.progress(kitchen.unload(name))}"
    :share => return "ok {board.sharing(kitchen)}"
    :status => return "ok {board.text(kitchen)}"
  }

  "ok"
}
