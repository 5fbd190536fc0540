// These tests run the real main on a simulated network and clock.
import server/scenarios { checkpoint, send_sigterm, write_bytes }

fn with_server(scenario: fn()) {
  scenarios.run(main, settings: ["--listen", "127.0.0.1:8090"], scenario)
}

// Sends a line on the named connection, and returns the lines that arrive within a second.
fn send(connection: Str, line: Str) -> List<Text> {
  write_bytes(connection, "{line}\n", 1s).bytes().utf8_lossy().lines().map(each => Text(each))
}

const cancel_batch = `{"type":"cancel_batch"}`
const no_batch = `{"type":"refused","reason":"no batch is running"}`

test "a mistaken command is refused, and the connection stays open" with scenarios {
  with_server(() => {
    expect send("ann", `{"type":"cancel"}`)
      == [`{"type":"refused","reason":"\"type\": must be cancel_ship or cancel_batch"}`]
    expect send("ann", cancel_batch) == [no_batch]
  })
}

test "a line that isn't JSON closes the connection" with scenarios {
  with_server(() => {
    reply = write_bytes("ann", "hello\n{cancel_batch}\n", 1s)
    expect reply.bytes().utf8_lossy().lines()
      == [`{"type":"refused","reason":"that line isn't JSON"}`]
    expect reply.is_closed()
  })
}

test "a line that's too long closes the connection" with scenarios {
  with_server(() => {
    reply = write_bytes("ann", "{" ".repeat(1 << 20)}{cancel_batch}\n", 1s)
    expect reply.bytes().contains("a line can't be over 1048576 bytes")
    expect reply.is_closed()
  })
}

test "a shutdown doesn't wait for an idle client" with scenarios {
  with_server(() => {
    expect send("ann", cancel_batch) == [no_batch]
    since = checkpoint()
    send_sigterm()
    expect since.exit_codes() == [0]
    expect checkpoint().at - since.at < 1000
  })
}
