// oven --listen HOST:PORT [--speed N]
//
// Plays a steam and convection oven for a kitchen display. README.md describes the protocol.
import cli
import net
import tasks
import server/listener
import ./state { Shared, Speed }
import ./talk

data Options is cli.Cli {
  listen: net.Address,  // where displays connect
  speed: Speed = 1,     // how many of the oven's seconds pass in a real one
}

// The exit code is 2 for a bad option, and 1 for any other failure.
fn main() {
  Options { listen: address, speed } = cli.read<Options>("oven")
  with Shared = state.new(speed) {
    has_listened = listener.serve(
      address.host,
      address.port,
      talk.options,
      port => Console.line("listening on {address.line_with_port(port)}"),
      connection => talk.handle_connection(edit connection),
      talk.send_goodbye,
      background: state.keep_time,
    )
    if not has_listened { tasks.quit(1) }
  }
}
