import ./answers { estimate_for, why_unsuitable }
import ./chart { Distance, Port }
import ./inquiry { Request }
import ./samples { change_port, example, example_with_durban, february, with_typical_rates }
import ./units { Metres, Name, Tonnes }

fn why_after(change: fn(edit Request)) -> Unsuitable? {
  var request = example_with_durban()
  change(edit request)
  why_unsuitable(request)
}

fn too_deep_at(port: Name) -> Unsuitable { Unsuitable { reason: :too_deep, port } }

// The request with these depths and tanks, which are otherwise the example's. There, her least load
// draws 11.35 m, and Santos has a metre of keel clearance. With tanks of 1,000 she can't sail
// direct.
fn with_depths(
  take request: Request,
  santos: Metres = 15,
  singapore: Metres = 20,
  qingdao: Metres = 15,
  tanks: Tonnes = 2_000,
) -> Request {
  change_port(edit request, "Santos", port => port.depth = santos)
  change_port(edit request, "Singapore", port => port.depth = singapore)
  change_port(edit request, "Qingdao", port => port.depth = qingdao)
  request.ships[0].fuel_capacity = tanks
  request
}

test "an unsuitable ship is told what stopped her best attempt" {
  expect why_after(request => request.distances = []) == Unsuitable { reason: :no_route }
  expect why_after(request => request.ships[0].open_at = february("07T00:01"))
    == Unsuitable { reason: :misses_window }
  expect why_after(request => request.ships[0].fuel_capacity = 502)
    == Unsuitable { reason: :short_of_fuel }
  expect why_after(request => request.cargo.min_tonnes = 60_000)
    == Unsuitable { reason: :too_heavy }
  expect why_after(request => request.ports[2].depth = 11) == too_deep_at("Qingdao")
}

test "she may sit as deep as the port where she's open, and no deeper" {
  var request = example()
  change_port(edit request, "Dakar", port => port.depth = 7)
  expect estimate_for(request) == estimate_for(example())

  change_port(edit request, "Dakar", port => port.depth = 6.99)
  expect why_unsuitable(request) == too_deep_at("Dakar")
}

test "the load port is named before the discharge port only if she could never leave it" {
  (santos, qingdao, port) = each(
    (Metres(12.34), Metres(11), "Santos"),
    (12.35, 11, "Qingdao"),
    (12.40, 11, "Qingdao"),
    (12.50, 11.35, "Qingdao"),
  )
  expect why_unsuitable(with_depths(example(), santos: santos, qingdao: qingdao))
    == too_deep_at(port)
}

test "the load port is named if no other ports' depths would do" {
  expect why_unsuitable(with_depths(example(), santos: 12.4, singapore: 10))
    == too_deep_at("Santos")
}

// Besides her least load, she has to bring Qingdao the 9 tonnes that she burns there.
test "a fuel stop isn't named if the discharge port would still stop her" {
  (qingdao, port) = each((Metres(11.34), "Qingdao"), (11.35, "Qingdao"), (11.37, "Singapore"))
  expect why_unsuitable(with_depths(example(), singapore: 11, qingdao: qingdao, tanks: 1_000))
    == too_deep_at(port)
}

test "a port that stops every plan is named, whichever they come to first" {
  tanks = each(Tonnes(2_000), 1_000)
  request = with_depths(example_with_durban(), singapore: 11, qingdao: 11.35, tanks: tanks)
  expect why_unsuitable(request) == too_deep_at("Qingdao")
}

// At 50,000 tonnes she's too deep only for Singapore, and at 59,000 for Santos before it.
test "with rates, too_deep names the port that would let the least cargo through" {
  request = with_depths(with_typical_rates(example()), santos: 13, singapore: 11, tanks: 1_000)
  expect why_unsuitable(request) == too_deep_at("Singapore")
}

// She can leave Santos at 10 knots, but not with the fuel for 12.5.
test "the port that's named doesn't depend on which speed is listed first" {
  var request = with_depths(example(), santos: 12.5, singapore: 10)
  request.distances.remove(1)
  if each(false, true) { request.ships[0].speeds.reverse() }
  expect why_unsuitable(request) == too_deep_at("Singapore")

  estimate = estimate_for(with_depths(request, santos: 12.5, singapore: 20))
  expect estimate.cargo_tonnes == 50_097 and estimate.accounts.daily_earnings == 16_857.10
}

// She needs one stop, at Recife in ballast or at Singapore laden.
test "of two fuel stops that would each do, the first in the list of ports is named" {
  (place, port) = each((0, "Recife"), (4, "Singapore"))
  var request = with_depths(example(), singapore: 10)
  change_port(edit request, "Santos", each => each.fuel_price = none)
  request.ships[0].fuel_aboard = 1_100
  recife = Port { name: "Recife", depth: 6, fuel_price: 600, fuel_stop_hours: 12 }
  request.ports.insert(place, recife)
  request.distances.push(Distance { from: "Dakar", to: "Recife", miles: 1_700 })
  request.distances.push(Distance { from: "Recife", to: "Santos", miles: 1_200 })
  expect why_unsuitable(request) == too_deep_at(port)
}
