// Handles one broker's connection.
import net
import tasks { Notify }
import server/listener
import ./batch { Batch, Outcome }
import ./estimating { estimate_all, Running }
import ./inquiry { Inquiry }
import ./protocol { max_line_size, message_for, refusal, Message, Started }
import ./ship { Ship }

pub const options: listener.Options = listener.Options {
  shutdown_timeout: 4s,
  files_per_connection: 0,
  limits: tasks.Limits { cpu: :per_slice(10s), memory: 64 << 20 },
}

pub fn handle_connection(
  edit connection: listener.Connection,
  estimator: concurrent fn(Inquiry, Ship) -> Outcome?,
) {
  loop {
    connection.mark_idle()  // A shutdown doesn't wait for a connection that is between requests.
    line = connection.read_line(max_line_size)
    command = protocol.parse_command(line) catch e {
      match e {
        :not_json => return connection.send(refusal("that line isn't JSON").line())
        :invalid(reason) => connection.send(refusal(reason).line())
      }

      continue
    }

    match take command {
      :estimate(request) => {
        inquiry = Inquiry.new(request) catch e {
          connection.send(refusal(e.reason).line())
          continue
        }

        run_batch(edit connection, inquiry, estimator)
      }
      :cancel_ship(_) | :cancel_batch => connection.send(refusal("no batch is running").line())
    }
  }
}

fn run_batch(
  edit connection: listener.Connection,
  inquiry: Inquiry,
  estimator: concurrent fn(Inquiry, Ship) -> Outcome?,
) {
  connection.send(Message.started(Started { ships: inquiry.ships.size }).line())
  changed = Notify.new()
  with Running = Batch.new(inquiry.ships.map(ship => ship.name)) {
    tasks.all(
      () => stream(edit connection, changed),
      () => estimate_all(inquiry, changed, estimator),
    )
  }
}

fn stream(edit connection: listener.Connection, changed: Notify) {
  while send_news(edit connection) is :still_open {
    _ = connection.wait_for(changed, forever, () => Running.has_news())
  }
}

type Progress = still_open | closed

fn send_news(edit connection: listener.Connection) -> Progress {
  var progress = Progress.still_open
  while progress is :still_open and Running.next_news() is some(news) {
    if news is :closed(_) { progress = :closed }
    connection.send(message_for(news).line())
  }

  connection.flush()
  progress
}

// The listener calls this whenever a connection ends, unless handle_connection returned normally.
pub fn send_goodbye(socket: net.Conn, reason: listener.EndReason) {
  why = match reason {
    :full => "the server is full"
    :too_long => "a line can't be over {max_line_size} bytes"
    :draining | :idle | :stopped(_) | :closed | :aborted => return
  }

  _ = Net.write(socket, refusal(why).line())
}
