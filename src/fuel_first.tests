// Worked cases of ports where fuel comes aboard as a ship arrives.
import ./answers { estimate_for, key_figures, why_unsuitable }
import ./estimate { Call }
import ./inquiry { Cargo, Request }
import ./samples { change_port, example, with_typical_rates }
import ./ship { Ship }
import ./units { Time, Tonnes }
import ./unsuitable { Unsuitable }

// If that port sold no fuel, it now does, at a dollar a tonne.
fn example_with_fuel_first(name: Str, fuel_aboard: Tonnes = 500) -> Request {
  var request = example()
  change_port(edit request, name, port => {
    port.fuel_price = port.fuel_price else 1
    port.fuel_first = true
  })

  request.ships[0].fuel_aboard = fuel_aboard
  request
}

// What she arrives with, buys, burns and leaves with.
fn fuel_at(call: Call) -> Text {
  "{call.fuel_on_arrival} +{call.fuel_bought} -{call.port_fuel} = {call.fuel_on_departure}"
}

test "fuel that comes first saves her reserve while she loads" {
  var request = example_with_fuel_first("Santos", fuel_aboard: 260)
  estimate = estimate_for(request)
  expect key_figures(estimate) == "59097 t by [Singapore]: 1485283.00, 21842.40"
  expect fuel_at(estimate.calls[1]) == "110 +805 -12 = 903"
  expect estimate.calls.all(call => call.knots == 10)

  change_port(edit request, "Santos", port => port.fuel_first = false)
  expect why_unsuitable(request) == Unsuitable { reason: :short_of_fuel }
}

test "she has to arrive with her reserve, though fuel comes first" {
  estimate = estimate_for(example_with_fuel_first("Santos", fuel_aboard: 250))
  expect key_figures(estimate) == "59097 t by [Singapore]: 1484783.00, 21835.04"
  expect fuel_at(estimate.calls[1]) == "100 +815 -12 = 903"
  expect why_unsuitable(example_with_fuel_first("Santos", fuel_aboard: 249))
    == Unsuitable { reason: :short_of_fuel }
}

test "she has to be open with her reserve, though fuel comes first there" {
  var request = example_with_fuel_first("Santos", fuel_aboard: 100)
  request.ships[0].open_port = "Santos"
  expect why_unsuitable(request) is none

  request.ships[0].fuel_aboard = 99
  expect why_unsuitable(request) == Unsuitable { reason: :short_of_fuel }
}

test "fuel that comes first at a fuel stop leaves more room for cargo" {
  estimate = estimate_for(example_with_fuel_first("Singapore"))
  expect key_figures(estimate) == "59100 t by [Singapore]: 1497700.00, 22025.00"
  expect estimate.calls[1..3].map(fuel_at) == ["350 +562 -12 = 900", "100 +212 -3 = 309"]
  expect estimate.calls[2].draft_on_arrival == 12.87  // After the delivery she draws 12.91.
}

test "fuel that comes first lets her stay for a full cargo" {
  estimate = estimate_for(with_typical_rates(example_with_fuel_first("Santos", fuel_aboard: 271)))
  expect key_figures(estimate) == "59097 t by [Singapore]: 1474133.00, 19698.88"
  expect estimate.calls[1].fuel_bought == 806 and estimate.accounts.minutes == 107_760
}

test "fuel that comes first comes before she waits for the window" {
  var request = example_with_fuel_first("Santos", fuel_aboard: 270)
  request.ships[0].open_at = Time.read("2027-01-21T00:00:00Z") else panic("that's a time")
  estimate = estimate_for(request)
  expect key_figures(estimate) == "59097 t by [Singapore]: 1467783.00, 18817.73"
  expect fuel_at(estimate.calls[1]) == "120 +825 -42 = 903" and estimate.accounts.minutes == 112_320
}

test "she buys nothing where she discharges, though fuel comes first there" {
  expect estimate_for(example_with_fuel_first("Qingdao")) == estimate_for(example())
}

test "her reserve has to last through discharging, though fuel comes first there" {
  var request = example_with_fuel_first("Qingdao")
  request.distances.truncate(2)
  request.ships[0].fuel_capacity = 1_109
  expect fuel_at(estimate_for(request).calls[2]) == "109 +0 -9 = 100"

  request.ships[0].fuel_capacity = 1_108
  expect why_unsuitable(request) == Unsuitable { reason: :short_of_fuel }
}

// She has to leave Santos with 903 tonnes, and burns 12 there.
test "her tanks have to hold fuel that comes first before she burns any" {
  var request = example_with_fuel_first("Santos")
  request.ships[0].fuel_capacity = 915
  expect estimate_for(request) == estimate_for(example())

  request.ships[0].fuel_capacity = 914
  expect why_unsuitable(request) == Unsuitable { reason: :short_of_fuel }
}

// At 12 metres she can carry 54,000 tonnes. She leaves Singapore with 309 of fuel, and burns 3
// there.
test "fuel that comes first at a shallow stop has to fit beside her cargo" {
  var request = example_with_fuel_first("Singapore")
  request.distances.remove(1)
  change_port(edit request, "Singapore", port => port.depth = 12)
  expect estimate_for(request).cargo_tonnes == 54_000 - 312

  request.cargo.min_tonnes = 54_000 - 311
  expect why_unsuitable(request) == Unsuitable { reason: :too_deep, port: "Singapore" }
}

// She burns 4,000 tonnes in Santos, so she's heavier before she loads than after.
test "fuel that comes first at the load port has to fit before the cargo does" {
  var request = example_with_fuel_first("Santos")
  request.distances.truncate(2)
  request.cargo = Cargo { ..request.cargo, min_tonnes: 100, max_tonnes: 100, discharge_hours: 24 }
  request.ships[0] = Ship {
    ..request.ships[0],
    deadweight: 6_600,
    summer_draft: 12,
    fuel_capacity: 10_000,
    port_fuel_per_day: 1_000,
  }

  expect fuel_at(estimate_for(request).calls[1]) == "350 +5750 -4000 = 2100"

  change_port(edit request, "Santos", port => port.depth = 12.99)
  expect why_unsuitable(request) == Unsuitable { reason: :too_deep, port: "Santos" }

  request.ships[0].deadweight = 6_599
  expect why_unsuitable(request) == Unsuitable { reason: :too_heavy }
}
