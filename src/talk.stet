// Handles one broker's connection.
import net
import tasks { Notify }
import server/listener
import ./batch { Batch, Outcome }
import ./estimating { estimate_all, Running }
import ./inquiry { Inquiry }
import ./protocol {
  max_line_size, message_for, parse_command, refusal, Command, Message, ShipChoice, Started,
}
import ./ship { Ship }

pub const options: listener.Options = listener.Options {
  idle_timeout: 10m,
  read_timeout: 60s,
  shutdown_timeout: 4s,
  files_per_connection: 0,
  memory_per_connection: 32 << 20,

  // The CPU limit is on each turn of a search, since a ship can take minutes on the worst terms.
  limits: tasks.Limits { cpu: :per_slice(30s), memory: 64 << 20 },
}

pub fn handle_connection(
  edit connection: listener.Connection,
  estimator: concurrent fn(Frozen<Inquiry>, Ship) -> Outcome?,
) {
  var has_started = false
  loop {
    connection.mark_idle()  // A shutdown doesn't wait for a connection that is between requests.
    line = connection.read_line(max_line_size) catch :closed { last_line(edit connection) }
    command = parse_command(line) catch bad {
      refuse(edit connection, bad.reason)

      // Before its first batch, a client that doesn't send JSON may be speaking another protocol.
      if not has_started and not bad.is_json { return }
      continue
    }

    match take command {
      none => {}
      some(:estimate(request)) => {
        inquiry = Inquiry.new(request) catch e {
          refuse(edit connection, e.reason)
          continue
        }

        has_started = true
        run_batch(edit connection, Frozen.of(inquiry), estimator)
      }
      some(:cancel_ship(_) | :cancel_batch) => refuse(edit connection, "no batch is running")
    }
  }
}

// What's left after a broker has closed her sending side, read as if its newline had come.
// If nothing is left, or the peer is a browser, `read_some` fails with `:closed` again.
fn last_line(edit connection: listener.Connection) -> List<u8> {
  var line = connection.read_some(max_line_size + "\r\n".size)
  if line.ends_with("\r") { _ = line.pop() }
  if line.size > max_line_size { fail listener.EndReason.too_long }
  line
}

fn refuse(edit connection: listener.Connection, reason: Str) {
  connection.send(refusal(reason).line())
}

fn run_batch(
  edit connection: listener.Connection,
  inquiry: Frozen<Inquiry>,
  estimator: concurrent fn(Frozen<Inquiry>, Ship) -> Outcome?,
) {
  connection.send(Message.started(Started { ships: inquiry.ships.size }).line())
  changed = Notify.new()
  connection.idle_timeout = forever  // She has nothing to say while she waits.
  with Running = Batch.new(inquiry.ships.map(ship => ship.name)) {
    tasks.all(
      () => see_through(edit connection, changed),
      () => estimate_all(inquiry, changed, estimator),
    )
  }

  connection.idle_timeout = options.idle_timeout
}

// Closes the batch however the conversation ends, as long as the broker can still be reached.
fn see_through(edit connection: listener.Connection, changed: Notify) {
  stream(edit connection, changed) catch e {
    match e {
      :closed => stream_to_listener(edit connection, changed)
      :aborted | :stopped(_) => {}
      :draining | :idle | :too_long | :full => cut_short(edit connection)
    }

    fail e  // This also stops any estimates that are still running.
  }
}

// The first send after a broker has gone succeeds, so it takes up to two of these to find out.
const probe_interval = 2s

// For a broker who has closed her sending side, as `nc -N` does. Only a failed send can show that
// she has gone altogether, so she's sent spaces, which JSON allows before her next message.
// A shutdown doesn't end this kind of wait, so it looks for one between waits.
fn stream_to_listener(edit connection: listener.Connection, changed: Notify) {
  var next_probe = Clock.monotonic() + probe_interval
  while send_news(edit connection) is :still_open {
    if listener.is_draining() { return cut_short(edit connection) }
    if Clock.monotonic() >= next_probe {
      connection.send(" ")
      next_probe = Clock.monotonic() + probe_interval
    } else {
      _ = connection.wait_for(changed, 250ms, () => Running.has_news())
    }
  }
}

fn cut_short(edit connection: listener.Connection) {
  Running.cancel_all()
  _ = as_cleanup(() => send_news(edit connection))  // A shutdown has already canceled this task.
}

// Sends the batch's news until it closes, and meanwhile takes the broker's cancels.
fn stream(edit connection: listener.Connection, changed: Notify) {
  while send_news(edit connection) is :still_open {
    line = connection.read_line_or(max_line_size, changed, () => Running.has_news()) catch :closed {
      last_line(edit connection)
    }

    command = parse_command(line else continue) catch bad {
      refuse(edit connection, bad.reason)
      continue
    }

    if obey(command else continue) is some(reason) { refuse(edit connection, reason) }
    changed.wake_all()
  }
}

// Applies a command to the running batch, or says why it can't.
fn obey(command: Command) -> Text? {
  match command {
    :estimate(_) => return "a batch is already running"
    :cancel_batch => Running.cancel_all()
    :cancel_ship(ShipChoice { ship }) => {
      if not Running.has_ship(ship) { return "{ship} isn't in the batch" }
      if not Running.settle(ship, :canceled) { return "{ship} is already accounted for" }
    }
  }

  none
}

type Progress = still_open | closed

fn send_news(edit connection: listener.Connection) -> Progress {
  var progress = Progress.still_open
  while progress is :still_open and Running.next_news() is some(news) {
    if news is :closed(_) { progress = :closed }
    connection.send(message_for(news).line())
  }

  connection.flush()
  connection.mark_idle()
  progress
}

// The listener calls this whenever a connection ends, unless handle_connection returned normally.
pub fn send_goodbye(socket: net.Conn, reason: listener.EndReason) {
  why = match reason {
    :full => "the server is full"
    :too_long => "a line can't be over {max_line_size} bytes"
    :draining | :idle | :stopped(_) | :closed | :aborted => return
  }

  _ = Net.write(socket, refusal(why).line())
}
