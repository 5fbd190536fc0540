// Handles one broker's connection.
import net
import tasks
import server/listener
import ./protocol { max_line_size, refusal }

pub const options: listener.Options = listener.Options {
  shutdown_timeout: 4s,
  files_per_connection: 0,
  limits: tasks.Limits { cpu: :per_slice(10s), memory: 64 << 20 },
}

pub fn handle_connection(edit connection: listener.Connection) {
  loop {
    connection.mark_idle()  // A shutdown doesn't wait for a connection that is between requests.
    line = connection.read_line(max_line_size)
    command = protocol.parse_command(line) catch e {
      match e {
        :not_json => return connection.send(refusal("that line isn't JSON").line())
        :invalid(reason) => connection.send(refusal(reason).line())
      }

      continue
    }

    match command {
      :cancel_ship(_) | :cancel_batch => connection.send(refusal("no batch is running").line())
    }
  }
}

// The listener calls this whenever a connection ends, unless handle_connection returned normally.
pub fn send_goodbye(socket: net.Conn, reason: listener.EndReason) {
  why = match reason {
    :full => "the server is full"
    :too_long => "a line can't be over {max_line_size} bytes"
    :draining | :idle | :stopped(_) | :closed | :aborted => return
  }

  _ = Net.write(socket, refusal(why).line())
}
