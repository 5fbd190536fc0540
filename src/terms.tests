// Worked cases of the cargo's terms: its stowage factor, its handling costs and its rates.
import ./answers { estimate_for, key_figures, why_unsuitable }
import ./estimate { Estimate }
import ./inquiry { Request }
import ./samples { change_port, example, february, with_typical_rates }
import ./units { CubicMetres }
import ./unsuitable { Unsuitable }

fn example_with_holds(capacity: CubicMetres) -> Request {
  var request = example()
  request.cargo.stowage_factor = 1.36
  request.ships[0].hold_capacity = capacity
  request
}

test "a cargo may fill her holds exactly, and no more" {
  (capacity, tonnes, expected) = each(
    (CubicMetres(76_160), 56_000, "56000 t by []: 1361400.00, 20319.40"),
    (76_159, 55_999, "55999 t by []: 1361361.00, 20318.82"),
    (68_000, 50_000, "50000 t by []: 1127400.00, 16826.87"),
  )
  estimate = estimate_for(example_with_holds(capacity))
  expect key_figures(estimate) == expected and estimate.hold_tonnes == tonnes
}

test "weight still limits her, and her holds are shown however large they are" {
  var request = example_with_holds(1_000_000)
  request.cargo.stowage_factor = 0.1
  expect estimate_for(request) == Estimate { ..estimate_for(example()), hold_tonnes: 10_000_000 }
}

test "without a stowage factor, her holds have no effect" {
  var request = example_with_holds(1)
  request.cargo.stowage_factor = none
  expect estimate_for(request) == estimate_for(example())
  expect estimate_for(request).hold_tonnes is none
}

test "a cargo that's too bulky is the reason, whatever else would stop her" {
  (capacity, hold_tonnes) = each((CubicMetres(67_999), 49_999), (1, 0))
  var request = example_with_holds(capacity)
  if each(true, false) { request.distances = [] }
  expect why_unsuitable(request) == Unsuitable { reason: :too_bulky, hold_tonnes }
}

test "handling is charged on her cargo after each call's dues, and commission on the whole freight" {
  var request = example()
  request.cargo.load_cost_per_tonne = 1.25
  request.cargo.discharge_cost_per_tonne = 2
  estimate = estimate_for(request)
  expect estimate.calls == estimate_for(example()).calls
  expect key_figures(estimate) == "59097 t by [Singapore]: 1305217.75, 19194.38"
  expect estimate.accounts.items.map(item => "{item.kind} {item.amount}") == [
    "freight 2363880.00",
    "commission -59097.00",
    "port_dues -60000.00",
    "cargo_handling -73871.25",
    "fuel_bought -339000.00",
    "port_dues -4000.00",
    "fuel_bought -104500.00",
    "port_dues -80000.00",
    "cargo_handling -118194.00",
    "fuel_from_tanks -220000.00",
  ]
}

test "she loads the least if handling costs more than a tonne earns" {
  var request = example()
  request.cargo.load_cost_per_tonne = 39.01
  estimate = estimate_for(request)
  expect estimate.cargo_tonnes == 50_000 and estimate.accounts.profit == -808_000
  expect estimate.accounts.items.count(item => item.kind is :cargo_handling) == 1
}

test "with rates, each stay's hours and fuel are for her own cargo" {
  estimate = estimate_for(with_typical_rates(example()))
  expect key_figures(estimate) == "59097 t by [Singapore]: 1485583.00, 19851.89"
  expect estimate.accounts.minutes == 107_760
  expect estimate.calls.map(
    call => "{(call.departs.minutes - call.starts.minutes) / 60} h, {call.port_fuel} t"
  ) == ["0 h, 0 t", "190 h, 24 t", "24 h, 3 t", "142 h, 18 t"]
  expect estimate.calls[1].departs == february("18T22:00")  // The window closed on the 15th.
}

test "she loads less if a longer stay would eat into her reserve" {
  var request = with_typical_rates(example())
  request.ships[0].fuel_aboard = 271
  estimate = estimate_for(request)
  expect key_figures(estimate) == "52000 t by []: 1184350.00, 16401.85"
  expect estimate.accounts.minutes == 103_980

  request.ships[0].fuel_aboard = 270
  expect why_unsuitable(request) == Unsuitable { reason: :short_of_fuel }
}

test "she leaves behind the tonnes that don't pay for their hour" {
  var request = example()
  change_port(edit request, "Santos", port => port.fuel_price = 464)
  request.distances.retain(distance => distance.from != "Santos" or distance.to != "Qingdao")
  expect key_figures(estimate_for(request)) == "59097 t by [Singapore]: 1574123.00, 23148.87"

  estimate = estimate_for(with_typical_rates(request))
  expect key_figures(estimate) == "59000 t by [Singapore]: 1563764.00, 20908.27"
  expect estimate.accounts.minutes == 107_700
}

test "of cargoes that lose the same, she takes those with the shortest stays" {
  var request = with_typical_rates(example())
  request.cargo.freight_per_tonne = 0
  request.cargo.min_tonnes = 50_001
  request.ships[0].port_fuel_per_day = 0
  estimate = estimate_for(request)
  expect estimate.cargo_tonnes == 50_333 and estimate.accounts.profit == -794_000
  stays = estimate.calls.filter(call => call.purpose is :load | :discharge)
  expect stays.map(call => call.departs.minutes - call.starts.minutes) == [163 * 60, 121 * 60]
}
