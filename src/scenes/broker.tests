// What the scenes share: the lines that a broker sends, ways to send them, and what she should
// hear.
import json
import net
import server/scenarios { wait, write_bytes }
import ../inquiry { Request }
import ../protocol { Cancellation, Command, Message, ShipChoice }
import ../samples { aurora, example_request, example_with_durban }
import ../ship { Ship }

pub const cancel_batch = `{"type":"cancel_batch"}`
pub const no_batch = `{"type":"refused","reason":"no batch is running"}`
pub const not_json = `{"type":"refused","reason":"that line isn't JSON"}`

pub fn cancel_ship(ship: Str) -> Text { json.encode(Command.cancel_ship(ShipChoice { ship })) }

pub fn line_for(request: Request) -> Text { json.encode(Command.estimate(request)) }

pub fn example_line() -> Text { example_request.replace("\n", "") }

// A batch of sister ships, which all earn the same.
pub fn batch_of(names: [Str]) -> Text {
  var request = example_with_durban()
  request.ships = names.map(name => Ship { ..aurora(), name })
  line_for(request)
}

// Sends a line on the named connection, and returns the lines that arrive in time.
pub fn send(connection: Str, line: [u8], timeout: Duration = 1s) -> List<Text> {
  lines_in(write_bytes(connection, concat([line, "\n"]), timeout).bytes())
}

pub fn connect() -> net.Conn {
  :ok(socket) = Net.connect("127.0.0.1", 8090) else panic("the server is listening")
  socket
}

// Sends the text on a new connection, closes the sending side, and returns every line of the reply.
pub fn send_and_close(text: [u8]) -> List<Text> {
  socket = connect()
  expect Net.write(socket, text) is :sent
  Net.shutdown(socket)
  var reply = List<u8>()
  while Net.read(socket, edit reply, 1 << 16) is :ok(_) {}
  expect Net.read(socket, edit reply, 1) is :closed  // A reset could have lost some of the reply.
  lines_in(reply)
}

// What has arrived on the connection after this long.
pub fn heard_after(connection: Str, delay: Duration) -> List<Text> {
  wait(delay)
  gist(lines_in(write_bytes(connection, "", 100ms).bytes()))
}

pub fn lines_in(bytes: [u8]) -> List<Text> { bytes.utf8_lossy().lines().map(line => Text(line)) }

// Each message in a few words. A `closed` lists the ranked, the unsuitable and the canceled.
pub fn gist(lines: [Text]) -> List<Text> {
  lines.map(line => match json.decode<Message>(line) {
    :started(started) => "started {started.ships}"
    :estimated(about) => "estimated {about.ship}"
    :unsuitable(about) => "unsuitable {about.ship}"
    :canceled(Cancellation { ship, reason: some(reason) }) => "canceled {ship}: {reason.name}"
    :canceled(Cancellation { ship, .. }) => "canceled {ship}"
    :closed(summary) => {
      ranked = summary.ranking.map(each => each.ship)
      "closed {ranked.join(",")}/{summary.unsuitable.join(",")}/{summary.canceled.join(",")}"
    }
    :refused(refusal) => "refused: {refusal.reason}"
  })
}

const aurora_estimate: Str = embed "../../examples/aurora_estimate.json"

// The `closed` that ranks just that ship, who earns what Aurora does, and ends with these fields.
pub fn closed_with_winner(ship: Str, rest: Str) -> Text {
  `{"type":"closed","ranking":[{"ship":"`
    + ship
    + `","daily_earnings":22018.87,"profit":1497283.00}],`
    + rest
    + "}"
}

// Aurora gets the example's estimate, and the other ship is unsuitable. Either may finish first.
pub fn expect_example_batch(
  lines: [Text],
  other: Str = "Borealis",
  why: Str = `"reason":"misses_window"`,
) {
  expect lines.size == 4
  expect lines[0] == `{"type":"started","ships":2}`
  expect lines.has(aurora_estimate.lines().map(line => line.trim()).join(""))
  expect lines.has("\{\"type\":\"unsuitable\",\"ship\":\"{other}\",{why}}")
  expect lines[3] == closed_with_winner("Aurora", "\"unsuitable\":[\"{other}\"],\"canceled\":[]")
}

// Every ship has one report, and the summary comes after them all and agrees with them.
pub fn expect_accounted_for(names: [Str], heard: [Text]) {
  news = heard.filter(line => not line.starts_with("refused"))
  estimated = names.filter(name => news.has("estimated {name}"))
  canceled = names.filter(name => news.has("canceled {name}"))
  expect (estimated + canceled).sorted() == names
  expect news.size == names.size + 2
  expect news[news.size - 1] == "closed {estimated.join(",")}//{canceled.join(",")}"
}
