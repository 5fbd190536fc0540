// What a broker is told of each kind of request, and of mistaken ones.
import json
import server/scenarios
import ../haystacks { last_needle }
import ../main { with_server }
import ../protocol { Message }
import ../samples { aurora, example, example_with_durban }
import ../ship { Ship }
import ../units { Price, Time }
import ./broker {
  cancel_batch, example_line, expect_example_batch, gist, line_for, no_batch, send, send_and_close,
}

const fixed_hours = `"load_hours":96,"discharge_hours":72`

const typical_rates = `"load_tonnes_per_day":8000,"load_hours":12,"discharge_tonnes_per_day":10000`

// The example on one line, with these fields in place of the cargo's hours, and these for each
// ship.
fn example_with(terms: Str, for_aurora: Str = "", for_borealis: Str = "") -> Text {
  example_line()
    .replace(`"load_hours": 96,`, "")
    .replace(`"discharge_hours": 72`, terms)
    .replace(`"Aurora",`, `"Aurora",` + for_aurora)
    .replace(`"Borealis",`, `"Borealis",` + for_borealis)
}

// The example on one line, with these fields for that port.
fn example_at(port: Str, fields: Str) -> Text {
  name = "\"name\": \"{port}\","
  example_line().replace(name, "{name}{fields},")
}

fn holds(capacity: Int) -> Text { "\"hold_capacity\":{capacity}," }

// Each ship's cargo, ports, profit and daily earnings, in the order of the ranking.
fn ranked_voyages(lines: [Text]) -> List<Text> {
  messages = lines.map(line => json.decode<Message>(line))
  some(:closed(summary)) = messages.last() else panic("the batch has closed")
  summary.ranking.flat_map(ranked => messages.filter_map(message => {
    :estimated(about) = message else return none
    if about.ship != ranked.ship { return none }
    estimate = about.details.value
    ports = estimate.calls[2..].map(call => call.port).join(" ")
    "{ranked.ship} {estimate.cargo_tonnes} {ports} {ranked.profit} {ranked.daily_earnings}"
  }))
}

test "the example in README.md ranks Aurora" with scenarios {
  with_server(() => expect_example_batch(send("ann", example_line())))
}

test "a batch streams each ship's workings, and then the ranking" with scenarios {
  var request = example_with_durban()
  request.ships.push(Ship { ..aurora(), name: "Deep", summer_draft: 18 })
  with_server(() => {
    lines = send("ann", line_for(request))
    expect_example_batch(lines, "Deep", `"reason":"too_deep","port":"Santos"`)
  })
}

test "a broker is shown the best plan of the largest ship on the largest chart" with scenarios {
  set_time_limit(120s)
  whole = last_needle.in_haystack()
  alone = last_needle.without_other_routes(last_needle.without_other_speeds(whole))
  with_server(() => {
    lines = send_and_close(line_for(whole))
    expect gist(lines) == ["started 1", "estimated Aurora", "closed Aurora//"]
    expect lines == send_and_close(line_for(alone))
  })
}

test "a ship that idles and loses more ranks below her sister" with scenarios {
  (freight, ranking) = each(
    (
      Price(1),
      `[{"ship":"Aurora","daily_earnings":-11027.65,"profit":-749880.43},`
        + `{"ship":"Calypso","daily_earnings":-6664.19,"profit":-859680.43}]`,
    ),
    (
      Price(15),
      `[{"ship":"Aurora","daily_earnings":835.20,"profit":56793.62},`
        + `{"ship":"Calypso","daily_earnings":-410.90,"profit":-53006.38}]`,
    ),
  )
  var request = example()
  request.cargo.freight_per_tonne = freight
  open_at = Time.read("2026-12-01T00:00:00Z") else panic("that's a time")
  request.ships.push(Ship { ..request.ships[0], name: "Calypso", open_at })
  with_server(() => {
    expect send("ann", line_for(request)).last()
      == `{"type":"closed","ranking":` + ranking + `,"unsuitable":[],"canceled":[]}`
  })
}

test "ships that tie are ranked by the bytes of their names" with scenarios {
  var request = example()
  request.ships = ["Ship 2", "aurora", "Ship 10", "Zeta"].map(name => Ship { ..aurora(), name })
  with_server(() => {
    expect gist(send("ann", line_for(request))).last() == "closed Ship 10,Ship 2,Zeta,aurora//"
  })
}

test "a broker is told what each ship's holds take" with scenarios {
  with_server(() => {
    terms = fixed_hours + `,"stowage_factor":1.36`
    lines = send("ann", example_with(terms, holds(68_000), holds(67_999)))
    estimated = `{"type":"estimated","ship":"Aurora","cargo_tonnes":50000,"hold_tonnes":50000,"acc`
    expect lines.any(line => line.starts_with(estimated))
    expect lines.has(
      `{"type":"unsuitable","ship":"Borealis","reason":"too_bulky","hold_tonnes":49999}`
    )
    expect lines.last()
      == `{"type":"closed","ranking":[{"ship":"Aurora","daily_earnings":16826.87,"profit":1127400.00}],`
        + `"unsuitable":["Borealis"],"canceled":[]}`
    expect_example_batch(send("ann", example_with(fixed_hours, holds(1), holds(1))))
  })
}

test "a broker is shown the cost of handling" with scenarios {
  with_server(() => {
    terms = fixed_hours + `,"load_cost_per_tonne":1.25,"discharge_cost_per_tonne":2`
    items = `{"kind":"port_dues","port":"Santos","amount":-60000.00},`
      + `{"kind":"cargo_handling","port":"Santos","tonnes":59097,"price":1.25,"amount":-73871.25},`
      + `{"kind":"fuel_bought","port":"Santos"`
    expect send("ann", example_with(terms)).any(line => line.contains(items))
  })
}

test "the terms work together, and holds can change which ship is first" with scenarios {
  terms = typical_rates + `,"discharge_cost_per_tonne":2`
  (by_weight, by_bulk) = (terms, terms + `,"stowage_factor":1.36`)
  with_server(() => {
    rankings = [by_weight, by_bulk].map(cargo => {
      line = example_with(cargo, holds(79_000), holds(72_000)).replace("02-09T", "02-03T")
      ranked_voyages(send("ann", line))
    })

    expect rankings[0] == [
      "Borealis 65000 Qingdao 1419900.00 23171.01",
      "Aurora 59097 Singapore Qingdao 1367389.00 18272.46",
    ]
    expect rankings[1] == [
      "Aurora 58088 Qingdao 1314056.00 17847.96",
      "Borealis 52941 Singapore Qingdao 998717.00 16753.48",
    ]
  })
}

test "a stay may take 10,000 hours" with scenarios {
  terms = each(
    `"load_tonnes_per_day":156,"load_hours":0,"discharge_hours":72`,
    `"load_hours":96,"discharge_tonnes_per_day":156`,
  )
  with_server(() => {
    heard = gist(send_and_close(example_with(terms)))
    expect heard[0] == "started 2" and heard[3].starts_with("closed")
  })
}

test "a mistaken inquiry is refused, and starts no batch" with scenarios {
  with_server(() => {
    line = line_for(example_with_durban())
    (right, wrong, reason) = each(
      (`"open_port":"Dakar"`, `"open_port":"Oslo"`, "Oslo isn't among the ports"),
      (`"knots":10.00`, `"knots":0`, `"ships[0].speeds[0].knots": must be 1 to 100`),
      (
        `"dues":60000.00`,
        `"dues":0.001`,
        `"ports[1].dues": must have at most 2 digits after the point`,
      ),
      (
        `"keel_clearance"`,
        `"keel_clearence"`,
        `"ports[0].keel_clearence": line 1: keel_clearence isn't allowed here. Did you mean keel_clearance?`,
      ),
      (
        `"fuel_aboard":500`,
        `"fuel_aboard":2001`,
        `"ships[0]": can't have more fuel_aboard than fuel_capacity`,
      ),
      (`"stores":500`, `"stores":60501`, `"ships[0]": can't have more stores than deadweight`),
      (
        `"ballast_draft":7`,
        `"ballast_draft":14`,
        `"ships[0]": can't have a ballast_draft over her summer_draft`,
      ),
      (`"min_tonnes":50000`, `"min_tonnes":0`, `"cargo": needs min_tonnes from 1 to max_tonnes`),
      (
        `"discharge_port":"Qingdao"`,
        `"discharge_port":"Santos"`,
        `"cargo": can't be discharged where it's loaded`,
      ),
      (`"fuel_price":650.00,`, "", `"ports[3]": needs a fuel_price to be a fuel stop`),
      ("2027-02-15", "2027-02-09", `"cargo.loading_window": can't close before it opens`),
      (
        "2027-02-15",
        "3027-02-15",
        `"cargo.loading_window.closes": must be in the years 1970 to 2999`,
      ),
      (
        "T00:00:00Z",
        "T00:00:30Z",
        `"cargo.loading_window.opens": must be a time in whole minutes, such as 2027-02-01T06:00:00Z`,
      ),
    )
    expect gist(send("ann", line.replace(right, wrong))) == ["refused: {reason}"]
    expect send("ann", cancel_batch) == [no_batch]
  })
}

test "mistaken terms are refused, and the connection goes on" with scenarios {
  (line, reason) = each(
    (
      example_with(fixed_hours + `,"stowage_factor":1.36`, holds(76_160)),
      "Borealis needs a hold_capacity, as the cargo has a stowage_factor",
    ),
    (
      example_with(fixed_hours + `,"stowage_factor":0.09`, holds(1), holds(1)),
      `"cargo.stowage_factor": must be 0.1 to 10`,
    ),
    (
      example_with(fixed_hours + `,"stowage_factor":10.01`, holds(1), holds(1)),
      `"cargo.stowage_factor": must be 0.1 to 10`,
    ),
    (example_with(fixed_hours, holds(0)), `"ships[0].hold_capacity": must be 1 to 1000000`),
    (
      example_with(fixed_hours + `,"load_cost_per_tonne":-0.01`),
      `"cargo.load_cost_per_tonne": must be 0 to 100000`,
    ),
    (
      example_with(fixed_hours + `,"load_tonnes_per_day":0`),
      `"cargo.load_tonnes_per_day": must be 1 to 1000000`,
    ),
    (
      example_with(`"load_hours":0,"discharge_tonnes_per_day":10000`),
      `"cargo": needs load_hours from 1, or a load_tonnes_per_day`,
    ),
    (
      example_with(`"discharge_tonnes_per_day":10000`),
      `"cargo": needs load_hours from 1, or a load_tonnes_per_day`,
    ),
    (
      example_with(`"load_tonnes_per_day":8000`),
      `"cargo": needs discharge_hours from 1, or a discharge_tonnes_per_day`,
    ),
    (
      example_with(`"load_tonnes_per_day":156,"load_hours":1,"discharge_hours":72`),
      `"cargo": can't take over 10000 hours to load`,
    ),
    (
      example_with(`"load_hours":96,"discharge_tonnes_per_day":156,"discharge_hours":1`),
      `"cargo": can't take over 10000 hours to discharge`,
    ),
  )
  with_server(() => {
    expect gist(send("ann", line)) == ["refused: {reason}"]
    expect_example_batch(send("ann", example_with(fixed_hours)))
  })
}

test "a mistaken fuel_first is refused, and the connection goes on" with scenarios {
  (line, reason) = each(
    (example_at("Dakar", `"fuel_first":true`), `"ports[0]": needs a fuel_price to have fuel_first`),
    (example_at("Santos", `"fuel_first":"yes"`), `"ports[1].fuel_first": must be true or false`),
  )
  with_server(() => {
    expect gist(send("ann", line)) == ["refused: {reason}"]
    expect_example_batch(send("ann", example_at("Dakar", `"fuel_first":false`)))
  })
}
