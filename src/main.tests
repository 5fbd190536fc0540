// These tests run the real main on a simulated network and clock.
import cores
import json
import net
import sim
import server/scenarios { checkpoint, close, send_sigterm, wait, write_bytes }
import ./haystacks { last_needle }
import ./inquiry { Request }
import ./protocol { Cancellation, Command, Message, ShipChoice }
import ./samples { aurora, example, example_request, example_with_durban }
import ./units { Price, Time }

fn with_server(scenario: fn()) {
  scenarios.run(main, settings: ["--listen", "127.0.0.1:8090"], scenario)
}

// Sends a line on the named connection, and returns the lines that arrive in time.
fn send(connection: Str, line: [u8], timeout: Duration = 1s) -> List<Text> {
  lines_in(write_bytes(connection, concat([line, "\n"]), timeout).bytes())
}

const cancel_batch = `{"type":"cancel_batch"}`
const no_batch = `{"type":"refused","reason":"no batch is running"}`
const not_json = `{"type":"refused","reason":"that line isn't JSON"}`

test "a mistaken command is refused, and the connection stays open" with scenarios {
  with_server(() => {
    expect send("ann", `{"type":"cancel"}`)
      == [`{"type":"refused","reason":"\"type\": must be estimate, cancel_ship or cancel_batch"}`]
    expect send("ann", cancel_batch) == [no_batch]
  })
}

test "before her first batch, a line that isn't JSON closes the connection" with scenarios {
  with_server(() => {
    // A request that's refused starts no batch.
    if each(false, true) {
      expect gist(send("ann", batch_of(["A", "A"]))) == ["refused: two ships are named A"]
    }

    reply = write_bytes("ann", "hello\n{cancel_batch}\n", 1s)
    expect lines_in(reply.bytes()) == [not_json]
    expect reply.is_closed()
  })
}

test "only spaces, tabs and carriage returns make a line blank" with scenarios {
  with_server(() => {
    for byte in 0..256 {
      // It's sent twice, since a digit by itself is JSON.
      reply = write_bytes("ann", concat([" ", [u8(byte), '\t', u8(byte)], "\n"]), 1s)
      is_blank = " \t\r\n".bytes.has(u8(byte))
      expect lines_in(reply.bytes()) == if is_blank { [] } else { [not_json] }
      expect reply.is_closed() == not is_blank
      close("ann")
    }
  })
}

test "a line that's too long closes the connection" with scenarios {
  with_server(() => {
    if each(false, true) { expect_example_batch(send("ann", example_line())) }
    reply = write_bytes("ann", "{" ".repeat(1 << 20)}{cancel_batch}\n", 1s)
    expect reply.bytes().contains("a line can't be over 1048576 bytes")
    expect reply.is_closed()
  })
}

test "the longest line is read" with scenarios {
  with_server(() => {
    expect send("ann", cancel_batch.pad_start(1 << 20)) == [no_batch]
  })
}

test "a shutdown doesn't wait for an idle client" with scenarios {
  with_server(() => {
    expect send("ann", cancel_batch) == [no_batch]
    since = checkpoint()
    send_sigterm()
    expect since.exit_codes() == [0]
    expect checkpoint().at - since.at < 1000
  })
}

fn connect() -> net.Conn {
  :ok(socket) = Net.connect("127.0.0.1", 8090) else panic("the server is listening")
  socket
}

fn lines_in(bytes: [u8]) -> List<Text> { bytes.utf8_lossy().lines().map(line => Text(line)) }

fn line_for(request: Request) -> Text { json.encode(Command.estimate(request)) }

fn example_line() -> Text { example_request.replace("\n", "") }

const aurora_estimate: Str = embed "../examples/aurora_estimate.json"

// The `closed` that ranks just that ship, who earns what Aurora does, and ends with these fields.
fn closed_with_winner(ship: Str, rest: Str) -> Text {
  `{"type":"closed","ranking":[{"ship":"`
    + ship
    + `","daily_earnings":22018.87,"profit":1497283.00}],`
    + rest
    + "}"
}

// Aurora gets the example's estimate, and the other ship is unsuitable. Either may finish first.
fn expect_example_batch(
  lines: [Text],
  other: Str = "Borealis",
  why: Str = `"reason":"misses_window"`,
) {
  expect lines.size == 4
  expect lines[0] == `{"type":"started","ships":2}`
  expect lines.has(aurora_estimate.lines().map(line => line.trim()).join(""))
  expect lines.has("\{\"type\":\"unsuitable\",\"ship\":\"{other}\",{why}}")
  expect lines[3] == closed_with_winner("Aurora", "\"unsuitable\":[\"{other}\"],\"canceled\":[]")
}

test "the example in README.md ranks Aurora" with scenarios {
  with_server(() => expect_example_batch(send("ann", example_line())))
}

test "a batch streams each ship's workings, and then the ranking" with scenarios {
  var request = example_with_durban()
  request.ships.push(Ship { ..aurora(), name: "Deep", summer_draft: 18 })
  with_server(() => {
    lines = send("ann", line_for(request))
    expect_example_batch(lines, "Deep", `"reason":"too_deep","port":"Santos"`)
  })
}

test "blank lines around a request get no reply" with scenarios {
  with_server(() => {
    request = example_line()
    lines = send("ann", "\n \t\r\n{request}\n")
    expect_example_batch(lines)
    expect_example_batch(send("ann", request))
  })
}

// Sends the text on a new connection, closes the sending side, and returns every line of the reply.
fn send_and_close(text: [u8]) -> List<Text> {
  socket = connect()
  expect Net.write(socket, text) is :sent
  Net.shutdown(socket)
  var reply = List<u8>()
  while Net.read(socket, edit reply, 1 << 16) is :ok(_) {}
  expect Net.read(socket, edit reply, 1) is :closed  // A reset could have lost some of the reply.
  lines_in(reply)
}

test "a last line needs no newline" with scenarios {
  with_server(() => {
    request = example_line()
    expect_example_batch(send_and_close(request + "\n"))
    expect_example_batch(send_and_close(request))
    expect send_and_close(request[..50]) == [not_json]
    expect send_and_close("  ") == []
  })
}

// The example on one line, with these fields in place of the cargo's hours, and these for each
// ship.
fn example_with(terms: Str, for_aurora: Str = "", for_borealis: Str = "") -> Text {
  example_line()
    .replace(`"load_hours": 96,`, "")
    .replace(`"discharge_hours": 72`, terms)
    .replace(`"Aurora",`, `"Aurora",` + for_aurora)
    .replace(`"Borealis",`, `"Borealis",` + for_borealis)
}

const fixed_hours = `"load_hours":96,"discharge_hours":72`

fn holds(capacity: Int) -> Text { "\"hold_capacity\":{capacity}," }

test "a broker is told what each ship's holds take" with scenarios {
  with_server(() => {
    terms = fixed_hours + `,"stowage_factor":1.36`
    lines = send("ann", example_with(terms, holds(68_000), holds(67_999)))
    estimated = `{"type":"estimated","ship":"Aurora","cargo_tonnes":50000,"hold_tonnes":50000,"acc`
    expect lines.any(line => line.starts_with(estimated))
    expect lines.has(
      `{"type":"unsuitable","ship":"Borealis","reason":"too_bulky","hold_tonnes":49999}`
    )
    expect lines.last()
      == `{"type":"closed","ranking":[{"ship":"Aurora","daily_earnings":16826.87,"profit":1127400.00}],`
        + `"unsuitable":["Borealis"],"canceled":[]}`
    expect_example_batch(send("ann", example_with(fixed_hours, holds(1), holds(1))))
  })
}

test "a broker is shown the cost of handling" with scenarios {
  with_server(() => {
    terms = fixed_hours + `,"load_cost_per_tonne":1.25,"discharge_cost_per_tonne":2`
    items = `{"kind":"port_dues","port":"Santos","amount":-60000.00},`
      + `{"kind":"cargo_handling","port":"Santos","tonnes":59097,"price":1.25,"amount":-73871.25},`
      + `{"kind":"fuel_bought","port":"Santos"`
    expect send("ann", example_with(terms)).any(line => line.contains(items))
  })
}

const typical_rates = `"load_tonnes_per_day":8000,"load_hours":12,"discharge_tonnes_per_day":10000`

// Each ship's cargo, ports, profit and daily earnings, in the order of the ranking.
fn ranked_voyages(lines: [Text]) -> List<Text> {
  messages = lines.map(line => json.decode<Message>(line))
  some(:closed(summary)) = messages.last() else panic("the batch has closed")
  summary.ranking.flat_map(ranked => messages.filter_map(message => {
    :estimated(about) = message else return none
    if about.ship != ranked.ship { return none }
    estimate = about.details.value
    ports = estimate.calls[2..].map(call => call.port).join(" ")
    "{ranked.ship} {estimate.cargo_tonnes} {ports} {ranked.profit} {ranked.daily_earnings}"
  }))
}

test "the terms work together, and holds can change which ship is first" with scenarios {
  terms = typical_rates + `,"discharge_cost_per_tonne":2`
  (by_weight, by_bulk) = (terms, terms + `,"stowage_factor":1.36`)
  with_server(() => {
    rankings = [by_weight, by_bulk].map(cargo => {
      line = example_with(cargo, holds(79_000), holds(72_000)).replace("02-09T", "02-03T")
      ranked_voyages(send("ann", line))
    })

    expect rankings[0] == [
      "Borealis 65000 Qingdao 1419900.00 23171.01",
      "Aurora 59097 Singapore Qingdao 1367389.00 18272.46",
    ]
    expect rankings[1] == [
      "Aurora 58088 Qingdao 1314056.00 17847.96",
      "Borealis 52941 Singapore Qingdao 998717.00 16753.48",
    ]
  })
}

test "a stay may take 10,000 hours" with scenarios {
  terms = each(
    `"load_tonnes_per_day":156,"load_hours":0,"discharge_hours":72`,
    `"load_hours":96,"discharge_tonnes_per_day":156`,
  )
  with_server(() => {
    heard = gist(send_and_close(example_with(terms)))
    expect heard[0] == "started 2" and heard[3].starts_with("closed")
  })
}

test "mistaken terms are refused, and the connection goes on" with scenarios {
  (line, reason) = each(
    (
      example_with(fixed_hours + `,"stowage_factor":1.36`, holds(76_160)),
      "Borealis needs a hold_capacity, as the cargo has a stowage_factor",
    ),
    (
      example_with(fixed_hours + `,"stowage_factor":0.09`, holds(1), holds(1)),
      `"cargo.stowage_factor": must be 0.1 to 10`,
    ),
    (
      example_with(fixed_hours + `,"stowage_factor":10.01`, holds(1), holds(1)),
      `"cargo.stowage_factor": must be 0.1 to 10`,
    ),
    (example_with(fixed_hours, holds(0)), `"ships[0].hold_capacity": must be 1 to 1000000`),
    (
      example_with(fixed_hours + `,"load_cost_per_tonne":-0.01`),
      `"cargo.load_cost_per_tonne": must be 0 to 100000`,
    ),
    (
      example_with(fixed_hours + `,"load_tonnes_per_day":0`),
      `"cargo.load_tonnes_per_day": must be 1 to 1000000`,
    ),
    (
      example_with(`"load_hours":0,"discharge_tonnes_per_day":10000`),
      `"cargo": needs load_hours from 1, or a load_tonnes_per_day`,
    ),
    (
      example_with(`"discharge_tonnes_per_day":10000`),
      `"cargo": needs load_hours from 1, or a load_tonnes_per_day`,
    ),
    (
      example_with(`"load_tonnes_per_day":8000`),
      `"cargo": needs discharge_hours from 1, or a discharge_tonnes_per_day`,
    ),
    (
      example_with(`"load_tonnes_per_day":156,"load_hours":1,"discharge_hours":72`),
      `"cargo": can't take over 10000 hours to load`,
    ),
    (
      example_with(`"load_hours":96,"discharge_tonnes_per_day":156,"discharge_hours":1`),
      `"cargo": can't take over 10000 hours to discharge`,
    ),
  )
  with_server(() => {
    expect gist(send("ann", line)) == ["refused: {reason}"]
    expect_example_batch(send("ann", example_with(fixed_hours)))
  })
}

// The example on one line, with these fields for that port.
fn example_at(port: Str, fields: Str) -> Text {
  name = "\"name\": \"{port}\","
  example_line().replace(name, "{name}{fields},")
}

test "a mistaken fuel_first is refused, and the connection goes on" with scenarios {
  (line, reason) = each(
    (example_at("Dakar", `"fuel_first":true`), `"ports[0]": needs a fuel_price to have fuel_first`),
    (example_at("Santos", `"fuel_first":"yes"`), `"ports[1].fuel_first": must be true or false`),
  )
  with_server(() => {
    expect gist(send("ann", line)) == ["refused: {reason}"]
    expect_example_batch(send("ann", example_at("Dakar", `"fuel_first":false`)))
  })
}

test "a ship that idles and loses more ranks below her sister" with scenarios {
  (freight, ranking) = each(
    (
      Price(1),
      `[{"ship":"Aurora","daily_earnings":-11027.65,"profit":-749880.43},`
        + `{"ship":"Calypso","daily_earnings":-6664.19,"profit":-859680.43}]`,
    ),
    (
      Price(15),
      `[{"ship":"Aurora","daily_earnings":835.20,"profit":56793.62},`
        + `{"ship":"Calypso","daily_earnings":-410.90,"profit":-53006.38}]`,
    ),
  )
  var request = example()
  request.cargo.freight_per_tonne = freight
  open_at = Time.read("2026-12-01T00:00:00Z") else panic("that's a time")
  request.ships.push(Ship { ..request.ships[0], name: "Calypso", open_at })
  with_server(() => {
    expect send("ann", line_for(request)).last()
      == `{"type":"closed","ranking":` + ranking + `,"unsuitable":[],"canceled":[]}`
  })
}

test "ships that tie are ranked by the bytes of their names" with scenarios {
  var request = example()
  request.ships = ["Ship 2", "aurora", "Ship 10", "Zeta"].map(name => Ship { ..aurora(), name })
  with_server(() => {
    expect gist(send("ann", line_for(request))).last() == "closed Ship 10,Ship 2,Zeta,aurora//"
  })
}

test "a broker is shown the best plan of the largest ship on the largest chart" with scenarios {
  set_time_limit(120s)
  whole = last_needle.in_haystack()
  alone = last_needle.without_other_routes(last_needle.without_other_speeds(whole))
  with_server(() => {
    lines = send_and_close(line_for(whole))
    expect gist(lines) == ["started 1", "estimated Aurora", "closed Aurora//"]
    expect lines == send_and_close(line_for(alone))
  })
}

test "a mistaken inquiry is refused, and starts no batch" with scenarios {
  with_server(() => {
    line = line_for(example_with_durban())
    (right, wrong, reason) = each(
      (`"open_port":"Dakar"`, `"open_port":"Oslo"`, "Oslo isn't among the ports"),
      (`"knots":10.00`, `"knots":0`, `"ships[0].speeds[0].knots": must be 1 to 100`),
      (
        `"dues":60000.00`,
        `"dues":0.001`,
        `"ports[1].dues": must have at most 2 digits after the point`,
      ),
      (
        `"keel_clearance"`,
        `"keel_clearence"`,
        `"ports[0].keel_clearence": line 1: keel_clearence isn't allowed here. Did you mean keel_clearance?`,
      ),
      (
        `"fuel_aboard":500`,
        `"fuel_aboard":2001`,
        `"ships[0]": can't have more fuel_aboard than fuel_capacity`,
      ),
      (`"stores":500`, `"stores":60501`, `"ships[0]": can't have more stores than deadweight`),
      (
        `"ballast_draft":7`,
        `"ballast_draft":14`,
        `"ships[0]": can't have a ballast_draft over her summer_draft`,
      ),
      (`"min_tonnes":50000`, `"min_tonnes":0`, `"cargo": needs min_tonnes from 1 to max_tonnes`),
      (
        `"discharge_port":"Qingdao"`,
        `"discharge_port":"Santos"`,
        `"cargo": can't be discharged where it's loaded`,
      ),
      (`"fuel_price":650.00,`, "", `"ports[3]": needs a fuel_price to be a fuel stop`),
      ("2027-02-15", "2027-02-09", `"cargo.loading_window": can't close before it opens`),
      (
        "2027-02-15",
        "3027-02-15",
        `"cargo.loading_window.closes": must be in the years 1970 to 2999`,
      ),
      (
        "T00:00:00Z",
        "T00:00:30Z",
        `"cargo.loading_window.opens": must be a time in whole minutes, such as 2027-02-01T06:00:00Z`,
      ),
    )
    expect gist(send("ann", line.replace(right, wrong))) == ["refused: {reason}"]
    expect send("ann", cancel_batch) == [no_batch]
  })
}

// In this server, a ship's name ends with the number of seconds that her estimate takes. Then it
// panics if her name begins with `!`, and gives up if it begins with `?`.
fn with_slow_server(scenario: fn()) {
  scenarios.run(slow_main, settings: ["--listen", "127.0.0.1:8090"], scenario)
}

fn slow_main() -> u8 {
  serve(slow_estimator) catch e { panic("bad options: {e}") }
  0
}

fn slow_estimator(inquiry: Frozen<Inquiry>, ship: Ship) -> Outcome? {
  seconds = ship.name.trim_prefix("Ship")[1..].to_int() else panic("the name ends with a number")
  if tasks.sleep(Duration.from_seconds(seconds)) is not :woke {
    Log.line("stopped {ship.name}")
    return none
  }

  if ship.name.starts_with("!") { return cores.compute(() => buggy_outcome()) }
  if ship.name.starts_with("?") { return none }
  Log.line("worked for {seconds} s")
  estimating.outcome_for(inquiry, ship)
}

fn buggy_outcome() -> Outcome { panic("a bug in the search") }

// A batch of sister ships, which all earn the same.
fn batch_of(names: [Str]) -> Text {
  var request = example_with_durban()
  request.ships = names.map(name => Ship { ..aurora(), name })
  line_for(request)
}

// Each message in a few words. A `closed` lists the ranked, the unsuitable and the canceled.
fn gist(lines: [Text]) -> List<Text> {
  lines.map(line => match json.decode<Message>(line) {
    :started(started) => "started {started.ships}"
    :estimated(about) => "estimated {about.ship}"
    :unsuitable(about) => "unsuitable {about.ship}"
    :canceled(Cancellation { ship, reason: some(reason) }) => "canceled {ship}: {reason.name}"
    :canceled(Cancellation { ship, .. }) => "canceled {ship}"
    :closed(summary) => {
      ranked = summary.ranking.map(each => each.ship)
      "closed {ranked.join(",")}/{summary.unsuitable.join(",")}/{summary.canceled.join(",")}"
    }
    :refused(refusal) => "refused: {refusal.reason}"
  })
}

// What has arrived on the connection after this long.
fn heard_after(connection: Str, delay: Duration) -> List<Text> {
  wait(delay)
  gist(lines_in(write_bytes(connection, "", 100ms).bytes()))
}

test "estimates arrive as they finish, and another batch can follow" with scenarios {
  with_slow_server(() => {
    expect gist(send("ann", batch_of(["A30", "B10", "C20"]))) == ["started 3"]
    expect heard_after("ann", 12s) == ["estimated B10"]
    expect heard_after("ann", 10s) == ["estimated C20"]
    expect heard_after("ann", 10s) == ["estimated A30", "closed A30,B10,C20//"]
    expect gist(send("ann", batch_of(["A0"]))) == ["started 1", "estimated A0", "closed A0//"]
  })
}

fn cancel_ship(ship: Str) -> Text { json.encode(Command.cancel_ship(ShipChoice { ship })) }

test "canceling one ship leaves the others running" with scenarios {
  with_slow_server(() => {
    _ = send("ann", batch_of(["A10", "B20", "C30"]))
    expect gist(send("ann", cancel_ship("B20"))) == ["canceled B20"]
    expect heard_after("ann", 40s) == ["estimated A10", "estimated C30", "closed A10,C30//B20"]
  })
}

test "canceling the batch keeps what has finished, and closes it at once" with scenarios {
  with_slow_server(() => {
    _ = send("ann", batch_of(["A10", "B20", "C30"]))
    expect heard_after("ann", 12s) == ["estimated A10"]
    expect gist(send("ann", "{cancel_batch}\n{batch_of(["B0"])}")) == [
      "canceled B20",
      "canceled C30",
      "closed A10//B20,C30",
      "started 1",
      "estimated B0",
      "closed B0//",
    ]
    expect heard_after("ann", 60s) == []
  })
}

test "a canceled ship makes way for one that's queued, and a queued one can be canceled"
    with scenarios {
  with_slow_server(() => {
    _ = send("ann", batch_of(["A99", "B99", "C99", "D99", "E99", "F99", "G99", "H99", "I99", "J5"]))
    expect heard_after("ann", 10s) == []
    expect gist(send("ann", "{cancel_ship("I99")}\n{cancel_ship("A99")}"))
      == ["canceled I99", "canceled A99"]
    expect heard_after("ann", 10s) == ["estimated J5"]
  })
}

test "a command that can't be obeyed is refused, and the batch goes on" with scenarios {
  with_slow_server(() => {
    expect gist(send("ann", batch_of(["A0", "B20"]))) == ["started 2", "estimated A0"]
    expect gist(send("ann", cancel_ship("A0"))) == ["refused: A0 is already accounted for"]
    expect gist(send("ann", cancel_ship("Z"))) == ["refused: Z isn't in the batch"]
    expect gist(send("ann", batch_of(["C0"]))) == ["refused: a batch is already running"]
    expect gist(send("ann", `{"type":"cancel_ship"}`)) == [`refused: "ship": is needed`]
    expect heard_after("ann", 20s) == ["estimated B20", "closed A0,B20//"]
  })
}

test "a cancel without its last brace is refused, and can be sent again" with scenarios {
  names = List.filled_by(40, i => "Ship {i + 1}")
  with_slow_server(() => {
    expect gist(send("ann", batch_of(names.map(name => name[..])))) == ["started 40"]
    expect send("ann", `{"type":"cancel_ship","ship":"Ship 3"`) == [not_json]
    expect gist(send("ann", `{"type":"cancel_ship","ship":"Ship 3"}`)) == ["canceled Ship 3"]

    var heard = List<Text>()
    for _ in 0..8 { heard += heard_after("ann", 20s) }
    expect heard.size == 40 and heard.count(line => line.starts_with("estimated")) == 39
    expect heard[39].ends_with("//Ship 3")
    expect send("ann", "hello") == [not_json]
    expect gist(send("ann", batch_of(["A0"]))) == ["started 1", "estimated A0", "closed A0//"]
  })
}

test "a last line that isn't JSON is refused once, and the whole batch comes back" with scenarios {
  with_slow_server(() => {
    expect gist(send_and_close(batch_of(["A10", "B20"]) + "\n" + `{"type":`)) == [
      "started 2",
      "refused: that line isn't JSON",
      "estimated A10",
      "estimated B20",
      "closed A10,B20//",
    ]
  })
}

test "a stray Enter leaves the batch running" with scenarios {
  with_slow_server(() => {
    _ = send("ann", batch_of(["A10", "B20"]))
    expect send("ann", "") == []
    expect heard_after("ann", 20s) == ["estimated A10", "estimated B20", "closed A10,B20//"]
  })
}

test "JSON that can't be read as a command is refused, and the batch goes on" with scenarios {
  (line, reason) = each(
    (Text(`{"type":"cancel_ship","ship":"A20","ship":"A20"}`), `"ship": appears twice`),
    (Text(`{"type":"cancel_ship","type":"cancel_batch"}`), `"type": appears twice`),
    (
      batch_of(["B0"]).replace(`"stores":`, `"stores":1,"stores":`),
      `"ships[0].stores": appears twice`,
    ),
    (Text(`{"type":"cancel_ship","ship":"\ud800"}`), `"ship": has half of a surrogate pair`),
    ("[".repeat(20_000) + "]".repeat(20_000), "must be an object"),
  )
  with_slow_server(() => {
    _ = send("ann", batch_of(["A20"]))
    expect gist(send("ann", line)) == ["refused: {reason}"]
    expect heard_after("ann", 20s) == ["estimated A20", "closed A20//"]
  })
}

test "a ship whose estimate panics is canceled, and the batch goes on" with scenarios {
  sim.allow_panics(1)
  with_slow_server(() => {
    since = checkpoint()
    _ = send("ann", batch_of(["!5", "A10"]))
    expect heard_after("ann", 12s)
      == ["canceled !5: estimate_failed", "estimated A10", "closed A10//!5"]
    expect since.was_logged("an estimate was stopped")
    expect gist(send("ann", batch_of(["A0"]))) == ["started 1", "estimated A0", "closed A0//"]
  })
}

test "a ship whose estimate gives up is canceled, and the batch goes on" with scenarios {
  with_slow_server(() => {
    _ = send("ann", batch_of(["?5", "A10"]))
    expect heard_after("ann", 12s)
      == ["canceled ?5: estimate_failed", "estimated A10", "closed A10//?5"]
  })
}

test "a breakdown can be told from the broker's own cancel" with scenarios {
  sim.allow_panics(1)
  with_slow_server(() => {
    expect send_and_close("{batch_of(["!5", "A20", "B10"])}\n{cancel_ship("A20")}\n")
        .map(line => line.trim_start())
        .filter(line => not line.starts_with(`{"type":"estimated","ship":"B10"`))
      == [
        `{"type":"started","ships":3}`,
        `{"type":"canceled","ship":"A20"}`,
        `{"type":"canceled","ship":"!5","reason":"estimate_failed"}`,
        closed_with_winner("B10", `"unsuitable":[],"canceled":["!5","A20"]`),
      ]
  })
}

test "a broker can't cancel another's ships" with scenarios {
  with_slow_server(() => {
    _ = send("ann", batch_of(["A10"]))
    expect send("bo", cancel_ship("A10")) == [no_batch]
    _ = send("bo", batch_of(["A10"]))
    expect gist(send("bo", cancel_batch)) == ["canceled A10", "closed //A10"]
    expect heard_after("ann", 10s) == ["estimated A10", "closed A10//"]
  })
}

test "a broker is idle only between batches" with scenarios {
  with_slow_server(() => {
    _ = send("ann", batch_of(["A3600"]))
    expect heard_after("ann", 3600s) == ["estimated A3600", "closed A3600//"]
    wait(9m)
    expect send("ann", cancel_batch) == [no_batch]
    wait(11m)
    expect write_bytes("ann", "", 1s).is_closed()
  })
}

// Every ship has one report, and the summary comes after them all and agrees with them.
fn expect_accounted_for(names: [Str], heard: [Text]) {
  news = heard.filter(line => not line.starts_with("refused"))
  estimated = names.filter(name => news.has("estimated {name}"))
  canceled = names.filter(name => news.has("canceled {name}"))
  expect (estimated + canceled).sorted() == names
  expect news.size == names.size + 2
  expect news[news.size - 1] == "closed {estimated.join(",")}//{canceled.join(",")}"
}

test "cancels race with estimates, for several brokers at once" with scenarios {
  with_slow_server(() => {
    names = ["A0", "B0", "C0", "D1"]
    cancels = [
      "{cancel_ship("B0")}\n{cancel_ship("D1")}",
      cancel_batch,
      "{cancel_ship("A0")}\n{cancel_ship("A0")}",
    ]
    heard = simulate(only: [], () => tasks.map_index(3, i => {
      gist(send("broker-{i}", "{batch_of(names)}\n{cancels[i]}")) + heard_after("broker-{i}", 5s)
    }))

    for lines in heard { expect_accounted_for(names, lines) }
    expect heard[0].has("canceled D1") and heard[0].has("estimated A0")
    expect heard[1].has("canceled D1")
    expect heard[2].has("estimated D1") and heard[2].has("refused: A0 is already accounted for")
  })
}

test "a shutdown cancels the ships that are left, and closes the batch" with scenarios {
  with_slow_server(() => {
    _ = send("ann", batch_of(["A0", "B60"]))
    since = checkpoint()
    send_sigterm()
    expect since.exit_codes() == [0]
    expect checkpoint().at - since.at < 1000
    expect heard_after("ann", 0s) == ["canceled B60", "closed A0//B60"]
  })
}

// A shutdown stops the estimates themselves, and may do so before it cancels their ships.
test "no ship that a shutdown stops, running or queued, is said to have broken down"
    with scenarios {
  names = ["A60", "B60", "C60", "D60", "E60", "F60", "G60", "H60", "I60"]
  is_still_sending = each(true, false)
  with_slow_server(() => {
    (heard, _) = tasks.all(
      () => if is_still_sending {
        gist(send("ann", batch_of(names))) + heard_after("ann", 10s)
      } else {
        gist(send_and_close(batch_of(names)))
      },
      () => {
        wait(5s)
        send_sigterm()
      },
    )

    expect_accounted_for(names, heard)
    expect heard.last() == "closed //{names.join(",")}"
  })
}

test "a line that ends the connection closes the batch first" with scenarios {
  line = each(" ".repeat(1 << 20) + cancel_batch, " ".repeat((1 << 20) + 1))
  with_slow_server(() => {
    _ = send("ann", batch_of(["A0", "B60"]))
    expect gist(send("ann", line))
      == ["canceled B60", "closed A0//B60", "refused: a line can't be over 1048576 bytes"]
  })
}

test "a broker hears the same whether or not her last line has its newline" with scenarios {
  before = each(Text(""), "{cancel_batch}\n", "{batch_of(["A10", "B20"])}\n")
  last = each(
    batch_of(["C5"]),
    cancel_ship("B20"),
    cancel_batch,
    "{cancel_batch}\r",
    `{"type":"cancel"}`,
    `{"type":`,
    " \t\r",
    cancel_batch.pad_start(1 << 20),
    cancel_batch.pad_start(1 << 20) + "\r",
    cancel_batch.pad_start(1 << 20) + "\r\r",
    cancel_batch.pad_start((1 << 20) + 1),
  )
  with_slow_server(() => {
    expect gist(send_and_close(before + last)) == gist(send_and_close("{before}{last}\n"))
  })
}

// The listener reports these as closed, with their bytes still unread.
test "what a browser sends isn't taken for a last line" with scenarios {
  opening = each(
    concat(["POST / HTTP/1.1\r\nHost: a\r\n\r\n", cancel_batch]),
    concat([[0x16, 3, 1, 0, 200, 1, 0, 0, 196, 3, 3], List.filled(194, u8(7))]),
    concat([[0, 1, 0, 0, 0x21, 0x12, 0xa4, 0x42], List.filled(12, u8(7))]),
  )
  with_server(() => {
    reply = write_bytes("ann", opening, 1s)
    expect reply.bytes().is_empty() and reply.is_closed()
  })
}

test "a line that's cut off by a timeout or a shutdown isn't obeyed" with scenarios {
  with_slow_server(() => {
    _ = write_bytes("ann", batch_of(["A0"]), 1s)
    if each(true, false) { send_sigterm() }
    expect heard_after("ann", 70s) == []
  })
}

test "a broker who hangs up holds up neither the others nor a shutdown" with scenarios {
  with_slow_server(() => {
    _ = send("ann", batch_of(["A5", "B6", "C600"]))
    _ = send("bo", batch_of(["A10"]))
    _ = send("cy", batch_of(["A600"]))
    close("ann")
    close("cy")
    expect heard_after("bo", 10s) == ["estimated A10", "closed A10//"]

    since = checkpoint()
    send_sigterm()
    expect since.exit_codes() == [0]
    expect checkpoint().at - since.at < 1000
  })
}

test "a broker who stalls in mid-line for a minute has her batch closed" with scenarios {
  with_slow_server(() => {
    _ = send("ann", batch_of(["A0", "B600"]))
    _ = write_bytes("ann", `{"type":`, 1s)
    expect heard_after("ann", 55s) == []
    expect heard_after("ann", 10s) == ["canceled B600", "closed A0//B600"]
  })
}

test "a connection is closed after ten minutes of silence" with scenarios {
  with_server(() => {
    expect send("ann", cancel_batch) == [no_batch]
    wait(595s)
    expect not write_bytes("ann", "", 1s).is_closed()
    wait(10s)
    expect write_bytes("ann", "", 1s).is_closed()
  })
}

test "a blank line isn't silence" with scenarios {
  with_server(() => {
    expect send("ann", cancel_batch) == [no_batch]
    wait(9m)
    expect send("ann", "") == []
    wait(9m)
    expect not write_bytes("ann", "", 1s).is_closed()
    wait(2m)
    expect write_bytes("ann", "", 1s).is_closed()
  })
}

test "ships that take ten minutes stop within 15 seconds of a hang-up" with scenarios {
  with_slow_server(() => {
    since = checkpoint()
    expect gist(send("ann", batch_of(["A600", "B600"]))) == ["started 2"]
    close("ann")
    wait(14s)
    expect since.was_logged("stopped A600") and since.was_logged("stopped B600")
  })
}

test "a broker who closes only her sending side waits a minute for her ship" with scenarios {
  with_slow_server(() => {
    expect gist(send_and_close(batch_of(["A60"]))) == ["started 1", "estimated A60", "closed A60//"]
  })
}

type Seconds = Int where 0 <= it <= 150
type Durations = List<Seconds> where 1 <= it.size <= 10

// A batch with a ship for each of those.
fn batch_taking(durations: Durations) -> Text {
  names = List.filled_by(durations.size, i => "{"ABCDEFGHIJ"[i..i + 1]}{durations[i]}")
  batch_of(names.map(name => name[..]))
}

// Adds all that arrives in that time, or until the server closes the connection.
fn listen_for(socket: net.Conn, time: Duration, edit heard: List<u8>) {
  tasks.limit_waits(time, () => {
    while Net.read(socket, edit heard, 1 << 16) is :ok(_) {}
  })
}

table LastWords | text: Str {
  nothing       | ""
  blank_line    | " \n"
  half_a_line   | `{"type":`
  cancel        | `{"type":"cancel_ship","ship":"K1"}`
}

test "however and whenever a broker hangs up, no estimate is running 15 seconds later" (
  durations: Durations,
  last_words: LastWords,
  talks_for: Seconds,
  listens_for: Seconds?,
) with scenarios {
  with_slow_server(() => {
    since = checkpoint()
    socket = connect()
    var heard = List<u8>()
    expect Net.write(socket, batch_taking(durations) + "\n") is :sent
    listen_for(socket, Duration.from_seconds(talks_for) + 100ms, edit heard)
    expect Net.write(socket, last_words.text) is :sent
    if listens_for is some(seconds) {
      Net.shutdown(socket)
      listen_for(socket, Duration.from_seconds(seconds), edit heard)
    }

    Net.close(socket)
    wait(15s)

    // Each estimate that begins logs a line as it ends.
    ended = since.log_lines()
    wait(5m)
    expect since.log_lines() == ended
  })
}

// What a broker hears in six minutes, if she closes her sending side after that long.
fn heard_by_listener(request: Str, talks_for: Duration?) -> Text {
  socket = connect()
  var heard = List<u8>()
  expect Net.write(socket, "{request}\n") is :sent
  if talks_for is some(time) {
    listen_for(socket, time, edit heard)
    expect not heard.contains(" ")
    Net.shutdown(socket)
  }

  listen_for(socket, 6m, edit heard)
  heard.utf8_lossy()
}

test "a broker who closes only her sending side hears the same, with spaces before some messages" (
  durations: Durations,
  talks_for: Seconds,
) with scenarios {
  with_slow_server(() => {
    usual = heard_by_listener(batch_taking(durations), none)
    heard = heard_by_listener(batch_taking(durations), Duration.from_seconds(talks_for))
    expect not usual.contains(" ") and heard.ends_with("}\n")
    expect heard.lines().map(line => line.trim_start()).sorted() == usual.lines().sorted()
  })
}

test "a shutdown never leaves a listener with spaces and no message" with scenarios {
  delay = 1750ms + 125ms * each(0..20)
  with_slow_server(() => {
    (heard, _) = tasks.all(
      () => gist(send_and_close(batch_of(["A60"]))),
      () => {
        wait(delay)
        send_sigterm()
      },
    )

    expect heard == ["started 1", "canceled A60", "closed //A60"]
  })
}

test "a batch works on eight ships at a time" with scenarios {
  with_slow_server(() => {
    _ = send("ann", batch_of(["A99", "B99", "C99", "D99", "E99", "F99", "G99", "H10", "I5"]))
    expect heard_after("ann", 12s) == ["estimated H10"]
    expect heard_after("ann", 5s) == ["estimated I5"]
  })
}

// Ships in order of name, with how each one's estimate ends. That's halfway through a 10 s pause.
table Hull | ship: Str | seconds: Int | verdict: Str {
  broken   | "?15"     | 15           | "canceled"
  quick    | "A5"      | 5            | "estimated"
  slow     | "B35"     | 35           | "estimated"
  deep     | "D25"     | 25           | "unsuitable"
}

table Blank | text: Str {
  space     | " "
  tab       | "\t"
  carriage  | "\r"
}

// A line that isn't JSON.
type Slip = cut_off(ship: Hull?, kept: u8) | noise(List<u8>) | web_request

fn Slip.line(self) -> List<u8> {
  match self {
    :cut_off(hull, kept) => {
      cancel = hull.map(each => cancel_ship(each.ship)) else Text(cancel_batch)
      copy cancel.bytes[..1 + Int(kept) % (cancel.size - 1)]
    }
    :noise(bytes) => bytes.filter(byte => byte != '\n') + [u8('{')]
    :web_request => copy "POST / HTTP/1.1\r".bytes
  }
}

type Move = start | pause | cancel(Hull) | cancel_all | blank_line(List<Blank>) | mistype(Slip)
type Moves = List<Move> where it.size <= 12

// What a broker should hear, worked out from README.md.
data PlainBatch { waiting: List<Hull> = [], seconds: Int = 0, told: List<Text> = [] }

fn PlainBatch.answer(edit self, move: Move) -> List<Text> {
  if @waiting.is_empty() {
    if move is :pause | :blank_line(_) { return [] }
    if move is :mistype(_) { return ["refused: that line isn't JSON"] }
    if move is not :start { return ["refused: no batch is running"] }
    self = PlainBatch { waiting: copy Hull.all[..] }
    return ["started 4"]
  }

  if move is :pause { @seconds += 10 }
  ended = match move {
    :start => return ["refused: a batch is already running"]
    :pause => @waiting.filter(hull => hull.seconds < @seconds)
    :cancel(hull) if @waiting.has(hull) => @waiting.filter(each => each == hull)
    :cancel(hull) => return ["refused: {hull.ship} is already accounted for"]
    :cancel_all => copy @waiting
    :blank_line(_) => return []
    :mistype(_) => return ["refused: that line isn't JSON"]
  }

  news = ended.map(hull => "{if move is :pause { hull.verdict } else { "canceled" }} {hull.ship}")
  @told += news
  @waiting.retain(hull => not ended.has(hull))
  said = news.map(line => if move is :pause and line == "canceled {Hull.broken.ship}" {
    "{line}: estimate_failed"
  } else {
    line
  })

  if not @waiting.is_empty() { return said }
  said + ["closed {@listed("estimated")}/{@listed("unsuitable")}/{@listed("canceled")}"]
}

fn PlainBatch.listed(self, verdict: Str) -> Text {
  Hull.all.map(hull => hull.ship).filter(ship => @told.has("{verdict} {ship}")).join(",")
}

test "whenever a broker starts, cancels or mistypes, she hears what a plain model does" (
  moves: Moves,
) with scenarios {
  var request = example_with_durban()
  request.ships = Hull.all.map(hull => Ship {
    ..aurora(),
    name: hull.ship,
    summer_draft: if hull is :deep { 18 } else { 13 },
  })

  with_slow_server(() => {
    var model = PlainBatch {}
    for move in [Move.start] + moves + List.filled(4, Move.pause) {
      heard = match move {
        :start => gist(send("ann", line_for(request)))
        :pause => heard_after("ann", 10s)
        :cancel(hull) => gist(send("ann", cancel_ship(hull.ship)))
        :cancel_all => gist(send("ann", cancel_batch))
        :blank_line(blanks) =>
          gist(send("ann", blanks.map(blank => blank.text).join(""), timeout: 100ms))
        :mistype(slip) => gist(send("ann", slip.line()))
      }

      expect heard == model.answer(move)
    }
  })
}
