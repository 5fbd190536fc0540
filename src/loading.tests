import ./bands { all_bands }
import ./inquiry { Inquiry, Request }
import ./route { all_routes }
import ./samples { change_port, example_with_durban, slow }
import ./timetable { timetable, Pace }

// Aurora's loading at 10 knots by way of Singapore. She leaves Santos with 338 tonnes of her own
// fuel, burns 803 by the end of her stay in Singapore, and 209 after that.
fn by_singapore(change: fn(edit Request)) -> Loading {
  var request = example_with_durban()
  change(edit request)
  ship = request.ships[0]
  route = all_routes(Inquiry.new(request), ship)[1]
  band = all_bands(request.cargo, ship)[0]
  pace = Pace { ballast: slow, laden: slow }
  visits =
    timetable(ship, route, pace, band, request.cargo.loading_window) else panic("she's in time")
  best_loading(request.cargo, band, ship, route, visits)
}

fn setback_after(change: fn(edit Request)) -> Setback? {
  _ = by_singapore(change) catch Setback(e) { return e }
  none
}

fn sell_fuel_at(edit request: Request, name: Str, price: Price?) {
  change_port(edit request, name, port => port.fuel_price = price)
}

test "she takes the least fuel that reaches the cheaper port, and fills up with cargo" {
  expect by_singapore(_ => {}) == Loading { cargo: 60_000 - 903, bought: [0, 565, 209, 0] }
}

// A tonne of cargo earns $39 after commission, and fuel costs $500 in Singapore.
test "cheap fuel displaces cargo only if it saves more than the cargo earns" {
  expect by_singapore(request => sell_fuel_at(edit request, "Santos", 461))
    == Loading { cargo: 60_000 - 903, bought: [0, 565, 209, 0] }
  expect by_singapore(request => sell_fuel_at(edit request, "Santos", 460.99))
    == Loading { cargo: 60_000 - 1_112, bought: [0, 774, 0, 0] }
}

// Now a tonne of cargo earns $39.00975.
test "a part of a cent decides between cargo and fuel" {
  (price, cargo) = each((Price(461), 60_000 - 903), (460.99, 60_000 - 1_112))
  loading = by_singapore(request => {
    request.cargo.freight_per_tonne = 40.01
    sell_fuel_at(edit request, "Santos", price)
  })

  expect loading.cargo == cargo
}

// Now a tonne of cargo earns $36 after handling.
test "handling at both ports counts against the cargo when it competes with fuel" {
  (price, cargo) = each((Price(464), 60_000 - 903), (463.99, 60_000 - 1_112))
  loading = by_singapore(request => {
    request.cargo.load_cost_per_tonne = 1
    request.cargo.discharge_cost_per_tonne = 2
    sell_fuel_at(edit request, "Santos", price)
  })

  expect loading.cargo == cargo
}

test "cheap fuel never displaces the cargo's minimum" {
  loading = by_singapore(request => {
    sell_fuel_at(edit request, "Santos", 100)
    request.cargo.min_tonnes = 59_000
  })

  expect loading == Loading { cargo: 59_000, bought: [0, 662, 112, 0] }
}

test "a shallow port limits the cargo, by the fuel that's aboard there" {
  expect by_singapore(request => request.ports[1].depth = 12).cargo == 54_000 - 903
  expect by_singapore(request => request.ports[4].depth = 12).cargo == 54_000 - 309
  expect by_singapore(request => request.ports[2].depth = 12).cargo == 54_000 - 109
  expect by_singapore(request => request.ports[2].keel_clearance = 3).cargo == 54_000 - 109
}

test "a ship that can't carry the fuel is short of it" {
  short = Setback { reason: :short_of_fuel }
  expect setback_after(request => request.ships[0].fuel_capacity = 903) is none
  expect setback_after(request => request.ships[0].fuel_capacity = 902) == short
  expect setback_after(request => request.ships[0].fuel_aboard = 262) is none
  expect setback_after(request => request.ships[0].fuel_aboard = 261) == short
  expect setback_after(request => sell_fuel_at(edit request, "Santos", none)) == short
}

fn too_deep_at(stops: [Size]) -> Setback { Setback { reason: :too_deep, too_shallow: copy stops } }

test "the cargo's minimum has to fit beside the fuel" {
  expect setback_after(request => request.cargo.min_tonnes = 59_097) is none
  expect setback_after(request => request.cargo.min_tonnes = 59_098)
    == Setback { reason: :too_heavy }
  expect setback_after(request => request.ports[2].depth = 11) == too_deep_at([3])
  expect setback_after(request => request.ports[0].depth = 6.99) == too_deep_at([0])
}

test "every port that's too shallow is listed" {
  setback = setback_after(request => {
    for edit port in request.ports[1..] { port.depth = 11 }
  })

  expect setback == too_deep_at([1, 2, 3])
}
