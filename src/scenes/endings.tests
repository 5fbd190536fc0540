// How a connection ends: by silence, by a shutdown or by the broker hanging up.
import net
import tasks
import server/scenarios { checkpoint, close, send_sigterm, wait, write_bytes }
import ../main { with_server, with_slow_server }
import ./broker {
  batch_of, cancel_batch, connect, expect_accounted_for, gist, heard_after, no_batch, send,
  send_and_close,
}

type Seconds = Int where 0 <= it <= 150
type Durations = List<Seconds> where 1 <= it.size <= 10

table LastWords | text: Str {
  nothing       | ""
  blank_line    | " \n"
  half_a_line   | `{"type":`
  cancel        | `{"type":"cancel_ship","ship":"K1"}`
}

// A batch with a ship for each of those.
fn batch_taking(durations: Durations) -> Text {
  names = List.filled_by(durations.size, i => "{"ABCDEFGHIJ"[i..i + 1]}{durations[i]}")
  batch_of(names.map(name => name[..]))
}

// Adds all that arrives in that time, or until the server closes the connection.
fn listen_for(socket: net.Conn, time: Duration, edit heard: List<u8>) {
  tasks.limit_waits(time, () => {
    while Net.read(socket, edit heard, 1 << 16) is :ok(_) {}
  })
}

// What a broker hears in six minutes, if she closes her sending side after that long.
fn heard_by_listener(request: Str, talks_for: Duration?) -> Text {
  socket = connect()
  var heard = List<u8>()
  expect Net.write(socket, "{request}\n") is :sent
  if talks_for is some(time) {
    listen_for(socket, time, edit heard)
    expect not heard.contains(" ")
    Net.shutdown(socket)
  }

  listen_for(socket, 6m, edit heard)
  heard.utf8_lossy()
}

test "a connection is closed after ten minutes of silence" with scenarios {
  with_server(() => {
    expect send("ann", cancel_batch) == [no_batch]
    wait(595s)
    expect not write_bytes("ann", "", 1s).is_closed()
    wait(10s)
    expect write_bytes("ann", "", 1s).is_closed()
  })
}

test "a blank line isn't silence" with scenarios {
  with_server(() => {
    expect send("ann", cancel_batch) == [no_batch]
    wait(9m)
    expect send("ann", "") == []
    wait(9m)
    expect not write_bytes("ann", "", 1s).is_closed()
    wait(2m)
    expect write_bytes("ann", "", 1s).is_closed()
  })
}

test "a broker is idle only between batches" with scenarios {
  with_slow_server(() => {
    _ = send("ann", batch_of(["A3600"]))
    expect heard_after("ann", 3600s) == ["estimated A3600", "closed A3600//"]
    wait(9m)
    expect send("ann", cancel_batch) == [no_batch]
    wait(11m)
    expect write_bytes("ann", "", 1s).is_closed()
  })
}

test "a broker who stalls in mid-line for a minute has her batch closed" with scenarios {
  with_slow_server(() => {
    _ = send("ann", batch_of(["A0", "B600"]))
    _ = write_bytes("ann", `{"type":`, 1s)
    expect heard_after("ann", 55s) == []
    expect heard_after("ann", 10s) == ["canceled B600", "closed A0//B600"]
  })
}

test "a shutdown doesn't wait for an idle client" with scenarios {
  with_server(() => {
    expect send("ann", cancel_batch) == [no_batch]
    since = checkpoint()
    send_sigterm()
    expect since.exit_codes() == [0]
    expect checkpoint().at - since.at < 1000
  })
}

test "a shutdown cancels the ships that are left, and closes the batch" with scenarios {
  with_slow_server(() => {
    _ = send("ann", batch_of(["A0", "B60"]))
    since = checkpoint()
    send_sigterm()
    expect since.exit_codes() == [0]
    expect checkpoint().at - since.at < 1000
    expect heard_after("ann", 0s) == ["canceled B60", "closed A0//B60"]
  })
}

// A shutdown stops the estimates themselves, and may do so before it cancels their ships.
test "no ship that a shutdown stops, running or queued, is said to have broken down"
    with scenarios {
  names = ["A60", "B60", "C60", "D60", "E60", "F60", "G60", "H60", "I60"]
  is_still_sending = each(true, false)
  with_slow_server(() => {
    (heard, _) = tasks.all(
      () => if is_still_sending {
        gist(send("ann", batch_of(names))) + heard_after("ann", 10s)
      } else {
        gist(send_and_close(batch_of(names)))
      },
      () => {
        wait(5s)
        send_sigterm()
      },
    )

    expect_accounted_for(names, heard)
    expect heard.last() == "closed //{names.join(",")}"
  })
}

test "a shutdown never leaves a listener with spaces and no message" with scenarios {
  delay = 1750ms + 125ms * each(0..20)
  with_slow_server(() => {
    (heard, _) = tasks.all(
      () => gist(send_and_close(batch_of(["A60"]))),
      () => {
        wait(delay)
        send_sigterm()
      },
    )

    expect heard == ["started 1", "canceled A60", "closed //A60"]
  })
}

test "a broker who hangs up holds up neither the others nor a shutdown" with scenarios {
  with_slow_server(() => {
    _ = send("ann", batch_of(["A5", "B6", "C600"]))
    _ = send("bo", batch_of(["A10"]))
    _ = send("cy", batch_of(["A600"]))
    close("ann")
    close("cy")
    expect heard_after("bo", 10s) == ["estimated A10", "closed A10//"]

    since = checkpoint()
    send_sigterm()
    expect since.exit_codes() == [0]
    expect checkpoint().at - since.at < 1000
  })
}

test "ships that take ten minutes stop within 15 seconds of a hang-up" with scenarios {
  with_slow_server(() => {
    since = checkpoint()
    expect gist(send("ann", batch_of(["A600", "B600"]))) == ["started 2"]
    close("ann")
    wait(14s)
    expect since.was_logged("stopped A600") and since.was_logged("stopped B600")
  })
}

test "however and whenever a broker hangs up, no estimate is running 15 seconds later" (
  durations: Durations,
  last_words: LastWords,
  talks_for: Seconds,
  listens_for: Seconds?,
) with scenarios {
  with_slow_server(() => {
    since = checkpoint()
    socket = connect()
    var heard = List<u8>()
    expect Net.write(socket, batch_taking(durations) + "\n") is :sent
    listen_for(socket, Duration.from_seconds(talks_for) + 100ms, edit heard)
    expect Net.write(socket, last_words.text) is :sent
    if listens_for is some(seconds) {
      Net.shutdown(socket)
      listen_for(socket, Duration.from_seconds(seconds), edit heard)
    }

    Net.close(socket)
    wait(15s)

    // Each estimate that begins logs a line as it ends.
    ended = since.log_lines()
    wait(5m)
    expect since.log_lines() == ended
  })
}

test "a broker who closes only her sending side waits a minute for her ship" with scenarios {
  with_slow_server(() => {
    expect gist(send_and_close(batch_of(["A60"]))) == ["started 1", "estimated A60", "closed A60//"]
  })
}

test "a broker who closes only her sending side hears the same, with spaces before some messages" (
  durations: Durations,
  talks_for: Seconds,
) with scenarios {
  with_slow_server(() => {
    usual = heard_by_listener(batch_taking(durations), none)
    heard = heard_by_listener(batch_taking(durations), Duration.from_seconds(talks_for))
    expect not usual.contains(" ") and heard.ends_with("}\n")
    expect heard.lines().map(line => line.trim_start()).sorted() == usual.lines().sorted()
  })
}
