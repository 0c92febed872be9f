// Handles one connection: it reads each line, parses it, and sends the reply.
import net
import server/listener
import ./protocol
import ./state

const max_line_size = 1024

pub const options: listener.Options = listener.Options {
  idle_timeout: 1h,  // A chef may have nothing to say for the length of a roast.
  read_timeout: 30s,
  request_read_timeout: 30s,
  shutdown_timeout: 4s,
  files_per_connection: 0,
  memory_per_connection: 64 << 10,  // A full board, and its copy in the output.
}

pub fn handle_connection(edit connection: listener.Connection) {
  var last_board: Int? = none  // Once the caller is watching, the last board that it isn't owed.
  loop {
    line = next_line(edit connection, edit last_board)
    if line.trim().is_empty() { continue }

    reply = {
      command = protocol.parse(line)
      if command is :watch {
        last_board = state.latest_number()
        connection.idle_timeout = forever  // A display may only listen.
      }

      state.run(command)
    } catch refusal {
      // The client may be speaking another protocol, so its later lines mustn't run as commands.
      if refusal is :unknown_command { return connection.send("{refusal.reply()}\n") }
      refusal.reply()
    }

    // A board that was posted as the line arrived is older than the reply, so it has to go first.
    send_new_board(edit connection, edit last_board)
    connection.send("{reply}\n")
  }
}

// A watcher that falls behind gets what its connection has buffered, and then the latest board.
fn send_new_board(edit connection: listener.Connection, edit last_board: Int?) {
  if last_board is some(number) and number != state.latest_number() {
    posting = state.latest_posting()
    last_board = posting.number
    connection.send("board {posting.text}\n")
  }
}

// A watcher is sent each new board while this waits.
fn next_line(edit connection: listener.Connection, edit last_board: Int?) -> List<u8> {
  loop {
    send_new_board(edit connection, edit last_board)
    connection.mark_idle()  // A shutdown doesn't wait for a connection that is between requests.
    seen = last_board else return connection.read_line(max_line_size)
    return connection.read_line_or(
      max_line_size,
      state.board_posted,
      () => state.latest_number() != seen,
    ) else continue
  }
}

// The listener calls this whenever a connection ends, unless handle_connection returned normally.
pub fn send_goodbye(socket: net.Conn, reason: listener.EndReason) {
  match reason {
    :full => _ = Net.write(socket, "no busy\n")
    :too_long => _ = Net.write(socket, "no too-long\n")
    :draining | :idle | :stopped(_) | :closed | :aborted => {}
  }
}
