import ./answers { estimate_for, why_unsuitable }
import ./chart { Distance, Port }
import ./haystacks { draw_needle, last_needle, Needle }
import ./inquiry { Cargo, Request }
import ./samples {
  change_port, coastal, example, example_with_durban, february, with_rates, with_typical_rates,
}
import ./ship { max_speeds, Speed }
import ./units { Knots, Miles, Percent, Price, Time, Tonnes }
import ./worlds { short_voyage }

fn estimate_after(change: fn(edit Request)) -> Estimate {
  var request = example_with_durban()
  change(edit request)
  estimate_for(request)
}

// The ports after the first, each with the speed that leads there and the fuel that's bought there.
fn plan_after(change: fn(edit Request)) -> Text {
  calls = estimate_after(change).calls
  calls[1..].map(call => "{call.port} {call.knots} +{call.fuel_bought}").join(", ")
}

// The items after freight and commission, each with any port and tonnes.
fn charges(estimate: Estimate) -> List<Text> {
  estimate.accounts.items[2..].map(item => {
    port = item.port.map(name => " {name}") else ""
    tonnes = item.tonnes.map(count => " {count}") else ""
    "{item.kind}{port}{tonnes}"
  })
}

// The example with a chain of ports like Singapore as the only way to Qingdao, 1,200 miles apart.
fn example_with_chain(stops: Size) -> Request {
  var request = example()
  singapore = request.ports.remove(3)
  chain = List.filled_by(stops, i => Port { ..singapore, name: "F{i + 1}" })
  way = [request.ports[1]] + chain + [request.ports[2]]
  request.ports += chain
  request.distances.truncate(1)
  for i in 1..way.size {
    request.distances.push(Distance { from: way[i - 1].name, to: way[i].name, miles: 1_200 })
  }

  request
}

const slow_and_direct = "Santos 10.00 +771, Qingdao 10.00 +0"

test "an estimate shows each port's fuel and drafts" {
  estimate = estimate_after(_ => {})
  expect estimate.cargo_tonnes == 59_097
  expect estimate.accounts.daily_earnings == 22_018.87
  expect estimate.calls.map(call => "{call.port} {call.fuel_on_arrival} {call.fuel_on_departure}")
    == ["Dakar 500 500", "Santos 350 903", "Singapore 103 309", "Qingdao 109 100"]
  expect estimate.calls.map(call => "{call.draft_on_arrival} {call.draft_on_departure}")
    == ["7.00 7.00", "7.00 13.00", "12.87 12.91", "12.87 7.00"]
}

test "a tight window makes her hurry to the load port" {
  plan = plan_after(request => {
    request.cargo.loading_window.opens = february("05T00:00")
    request.cargo.loading_window.closes = february("10T00:00")
  })

  expect plan == "Santos 12.50 +655, Singapore 10.00 +209, Qingdao 10.00 +0"
}

test "high freight pays for speed, and makes a stop too slow" {
  expect plan_after(request => request.cargo.freight_per_tonne = 100)
    == "Santos 12.50 +1464, Qingdao 12.50 +0"
}

test "a fuel stop is skipped if it costs more than it saves, or is too shallow" {
  expect plan_after(request => change_port(edit request, "Singapore", port => port.dues = 6_000))
    == slow_and_direct
  expect plan_after(request => change_port(edit request, "Singapore", port => port.depth = 11))
    == slow_and_direct
}

test "small tanks make her fill up, and then stop at a dear port" {
  expect plan_after(request => request.ships[0].fuel_capacity = 600)
    == "Santos 10.00 +262, Durban 10.00 +306, Singapore 10.00 +209, Qingdao 10.00 +0"
}

test "when every plan loses money, she doesn't dawdle to spread the loss" {
  expect plan_after(request => {
    request.cargo.freight_per_tonne = 0
    change_port(edit request, "Singapore", port => port.fuel_price = 600)
  }) == slow_and_direct
}

// Every route is as long, so with these prices they all lose the same.
test "of equally good plans, she takes the one with the fewest stops" {
  (tanks, ports) = each((2_000, "Dakar Santos Qingdao"), (900, "Dakar Santos Singapore Qingdao"))
  estimate = estimate_after(request => {
    request.cargo.freight_per_tonne = 0
    request.ships[0].port_fuel_per_day = 0
    request.ships[0].fuel_capacity = Tonnes(tanks)
    for edit port in request.ports {
      port.dues = 0
      port.fuel_price = 600
    }
  })

  expect estimate.calls.map(call => call.port).join(" ") == ports
}

test "a ship that's open where she loads may fetch fuel, and pays dues when she's back" {
  estimate = estimate_after(request => {
    request.ships[0].open_port = "Santos"
    request.distances[0].miles = 240
    change_port(edit request, "Santos", port => port.fuel_price = none)
    change_port(edit request, "Dakar", port => {
      port.fuel_price = 400
      port.fuel_stop_hours = 12
    })
  })

  expect estimate.calls.map(call => call.port) == ["Santos", "Dakar", "Santos", "Qingdao"]
  expect estimate.accounts.items.count(item => item.kind is :port_dues and item.port == "Santos")
    == 1
}

test "she calls at a fuel stop and buys nothing, if that's the only way" {
  var request = example()
  request.distances.remove(1)
  request.ships[0].fuel_aboard = 2_000
  estimate = estimate_for(request)
  expect estimate.cargo_tonnes == 58_162 and estimate.accounts.daily_earnings == 21_744.38
  expect charges(estimate)
    == ["port_dues Santos", "port_dues Singapore", "port_dues Qingdao", "fuel_from_tanks 1174"]
}

test "a ship that's open where she'll discharge buys fuel there only before she sails" {
  var request = example()
  request.ships[0].open_port = "Qingdao"
  request.ships[0].open_at = Time.read("2026-12-23T00:00:00Z") else panic("that's a time")
  request.ships[0].fuel_aboard = 100
  expect why_unsuitable(request) == Unsuitable { reason: :short_of_fuel }

  change_port(edit request, "Qingdao", port => port.fuel_price = 450)
  estimate = estimate_for(request)
  expect estimate.cargo_tonnes == 58_891 and estimate.accounts.daily_earnings == 12_708.40
  expect estimate.calls[0].fuel_bought == 1_771
  expect charges(estimate).filter(item => item.contains("Qingdao"))
    == ["fuel_bought Qingdao 1771", "port_dues Qingdao"]
}

test "she makes three fuel stops, but not a fourth" {
  estimate = estimate_for(example_with_chain(3))
  expect estimate.calls.map(call => call.port).join(" ") == "Dakar Santos F1 F2 F3 Qingdao"
  expect estimate.cargo_tonnes == 59_731 and estimate.accounts.daily_earnings == 48_548.83

  var request = example_with_chain(4)
  expect why_unsuitable(request) == Unsuitable { reason: :no_route }

  request.distances.push(Distance { from: "Santos", to: "Qingdao", miles: 6_000 })
  request.ships[0].fuel_capacity = 500
  expect why_unsuitable(request) == Unsuitable { reason: :short_of_fuel }
}

test "her best speeds may be the last of twelve" {
  var request = example()
  crawls = List.filled_by(10, i => Speed {
    knots: Knots.units(100 + 50 * i),
    ballast_fuel_per_day: 50,
    laden_fuel_per_day: 50,
  })

  request.ships[0].speeds = crawls + request.ships[0].speeds
  estimate = estimate_for(request)
  expect estimate == estimate_for(example())
  expect estimate.cargo_tonnes == 59_097 and estimate.accounts.daily_earnings == 22_018.87
}

test "her best route may be by the last three of twelve fuel stops" {
  var request = example()
  singapore = request.ports.remove(3)
  request.ports.append(List.filled_by(12, i => Port { ..singapore, name: "F{i + 1}" }))
  request.distances.truncate(1)
  short_way = "Santos F12 F11 F10 Qingdao"
  names = request.ports[1..].map(port => port.name)
  for i, from in names {
    for to in names[..i] {
      is_short = ["{from} {to}", "{to} {from}"].any(leg => "{short_way} ".contains("{leg} "))
      request.distances.push(Distance { from, to, miles: if is_short { 2_400 } else { 12_000 } })
    }
  }

  estimate = estimate_for(request)
  expect estimate.calls.map(call => call.port).join(" ") == "Dakar {short_way}"
  expect estimate.cargo_tonnes == 59_662
  expect estimate.accounts.profit == 1_664_818 and estimate.accounts.daily_earnings == 27_746.97
}

test "a turn ends when its plans are used up, even partway through a route" {
  request = example_with_durban()
  search = Search.new(Frozen.of(Inquiry.new(request)), request.ships[0])
  expect search.after_turn(7).next == Place { route: 1, pace: 3, run: 1 }
  expect not search.after_turn(11).is_done() and search.after_turn(12).is_done()
}

test "a turn ends when its plans are used up, even among thousands of bands" {
  var request = with_typical_rates(example_with_durban())
  request.cargo.discharge_tonnes_per_day = 156
  request.ships[0].port_fuel_per_day = 0  // Each band then earns more than the last.
  search = Search.new(Frozen.of(Inquiry.new(request)), request.ships[0])
  next = search.after_turn(100).next
  expect search.bands.size > 2_000 and next.route == 0 and next.pace == 0 and next.band <= 100
}

// Her search after this many plans or ceilings for each route and pace. Without rates, it takes
// one.
fn search_after(steps: Int, request: Request) -> Search {
  search = Search.new(Frozen.of(Inquiry.new(request)), request.ships[0])
  search.after_turn(Plans(steps * search.routes.size * search.paces.size))
}

test "on a short voyage, rates take no more than five times the work" {
  set_time_limit(120s)
  (request, steps, expected) = each(
    (coastal(), 1, "59543 t, 240382.41"),
    (with_rates(coastal(), 1_000, 1_000), 5, "59666 t, 16107.11"),
    (with_rates(coastal(), 3_000, 3_000), 5, "59500 t, 50014.48"),
    (with_rates(coastal(), 8_000, 8_000), 5, "59333 t, 126399.49"),
  )
  search = search_after(steps, request)
  expect search.is_done()
  estimate = search.winner()
  expect "{estimate.cargo_tonnes} t, {estimate.accounts.daily_earnings}" == expected
}

test "on any short voyage, rates take no more than five times the work" {
  set_time_limit(120s)
  expect search_after(5, short_voyage(u64(each(0..60)))).is_done()
}

// Her estimate is the one that she gets with only the needle's route and speeds to choose from.
fn expect_to_find(needle: Needle, request: Request) {
  estimate = estimate_for(request)
  calls = estimate.calls
  speeds = needle.in_haystack().ships[0].speeds
  expect calls.map(call => call.port) == needle.ports()
  expect calls[1].knots == speeds[needle.ballast].knots
  expect calls[calls.size - 1].knots == speeds[needle.laden].knots
  expect estimate
    == estimate_for(needle.without_other_routes(needle.without_other_speeds(needle.in_haystack())))
}

test "any two of twelve speeds may be her best" {
  needle = Needle { ..draw_needle(0, 1), ballast: each(0..max_speeds), laden: each(0..max_speeds) }
  expect_to_find(needle, needle.without_other_routes(needle.in_haystack()))
}

test "any route among twelve fuel stops may be her best" {
  set_time_limit(120s)

  // Most routes have three stops.
  for seed in 0..200 {
    needle = draw_needle(u64(seed), min(seed % 8, 3))
    expect_to_find(needle, needle.without_other_speeds(needle.in_haystack()))
  }
}

test "the largest ship finds her best plan on the largest chart" {
  set_time_limit(120s)
  needle = each(
    Needle { ballast: 0, laden: 0, ballast_stops: [], laden_stops: [] },
    last_needle,
    draw_needle(1, 2),
    draw_needle(2, 3),
    draw_needle(3, 3),
  )
  expect_to_find(needle, needle.in_haystack())
}

// Generated ships and cargoes are rarely suitable, so this one is built from the ends of the
// ranges.
test "the largest figures give a sound estimate" {
  estimate = estimate_after(request => {
    request.cargo.max_tonnes = 1_000_000
    request.cargo.freight_per_tonne = each(Price(0), 100_000)
    request.cargo.commission_percent = each(Percent(0), 100)
    request.cargo.loading_window.closes =
      Time.read("2999-12-31T23:59:00Z") else panic("that's a time")
    request.cargo.loading_window.opens = request.cargo.loading_window.closes
    request.cargo.load_hours = 10_000
    request.ships = [
      Ship {
        ..request.ships[0],
        open_at: Time { minutes: 0 },
        deadweight: 1_000_000,
        fuel_capacity: 1_000_000,
        fuel_aboard: 1_000,
        fuel_aboard_price: 100_000,
        port_fuel_per_day: 0,
        speeds: [Speed { knots: 1, ballast_fuel_per_day: 0, laden_fuel_per_day: 400 }],
      },
    ]
    for edit distance in request.distances { distance.miles = 50_000 }
    for edit port in request.ports {
      port.dues = 100_000_000
      port.fuel_price = 100_000
    }
  })

  expect "{estimate.calls[2].departs}" == "3006-11-08T23:59:00Z"
}

test "any ship and cargo that can be sent get a verdict" (ship: Ship, cargo: Cargo, miles: Miles) {
  _ = estimate_after(request => {
    request.ships = [Ship { ..ship, open_port: "Dakar" }]
    request.cargo = Cargo { ..cargo, load_port: "Santos", discharge_port: "Qingdao" }
    request.distances[0].miles = miles

    // A stowage factor can't be sent without her holds.
    if cargo.stowage_factor is not none and ship.hold_capacity is none {
      request.ships[0].hold_capacity = 1_000_000
    }
  }) catch Unsuitable(e) {
    expect e.reason is not :no_route
    return
  }
}
