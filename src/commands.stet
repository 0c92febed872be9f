// Carries out a command, and words its reply.
import ./board
import ./kitchen { Kitchen }
import ./protocol { Command }

pub fn run(edit kitchen: Kitchen, command: Command) -> Text {
  match command {
    :add(dish, serve_in) => kitchen.add(dish, serve_in)
    :cancel(name) => kitchen.cancel(name)
    :serve(names, serve_in) => kitchen.serve(names, serve_in)
    :open => kitchen.open()
    :close => kitchen.close()
    :load(name) => {
      shelf = kitchen.load(name)
      return "ok {board.arrival(kitchen.oven, shelf)}"
    }
    :unload(name) => return "ok {board.progress(kitchen.unload(name))}"
    :clean => kitchen.clean()
    :share => return "ok {board.sharing(kitchen)}"
    :next => return "ok {board.next_tray(kitchen)}"
    :status => return "ok {board.text(kitchen)}"
    :watch => {}  // This changes only the caller's connection.
  }

  "ok"
}
