// Handles one connection: it reads each line, parses it, and sends the reply.
import net
import server/listener
import ./protocol
import ./state

const max_line_size = 1024

pub const options: listener.Options = listener.Options {
  idle_timeout: 1h,  // A chef may have nothing to say for the length of a roast.
  request_read_timeout: 30s,
  shutdown_timeout: 4s,
  files_per_connection: 0,
}

pub fn handle_connection(edit connection: listener.Connection) {
  loop {
    connection.mark_idle()  // A shutdown doesn't wait for a connection that is between requests.
    line = connection.read_line(max_line_size)
    if line.trim().is_empty() { continue }

    reply = state.run(protocol.parse(line)) catch refusal {
      // The client may be speaking another protocol, so its later lines mustn't run as commands.
      if refusal is :unknown_command { return connection.send("{refusal.reply()}\n") }
      refusal.reply()
    }

    connection.send("{reply}\n")
  }
}

// The listener calls this whenever a connection ends, unless handle_connection returned normally.
pub fn send_goodbye(socket: net.Conn, reason: listener.EndReason) {
  match reason {
    :full => _ = Net.write(socket, "no busy\n")
    :too_long => _ = Net.write(socket, "no too-long\n")
    :draining | :idle | :stopped(_) | :closed | :aborted => {}
  }
}
