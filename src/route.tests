import ./chart { Distance }
import ./haystacks { draw_needle }
import ./inquiry { Request }
import ./samples { example_with_durban }

fn routes_of(request: Request) -> List<Text> {
  all_routes(Inquiry.new(request), request.ships[0])
    .map(route => route.map(stop => stop.port.name).join(" "))
}

test "routes follow the distances, with the fewest stops first" {
  expect routes_of(example_with_durban()) == [
    "Dakar Santos Qingdao",
    "Dakar Santos Singapore Qingdao",
    "Dakar Santos Durban Singapore Qingdao",
  ]
}

test "each stop knows the leg that leads to it" {
  request = example_with_durban()
  route = all_routes(Inquiry.new(request), request.ships[0])[1]
  expect route.map(stop => (stop.purpose, Int(stop.miles), stop.is_laden))
    == [(:open, 0, false), (:load, 2_400, false), (:fuel, 9_600, true), (:discharge, 2_400, true)]
}

test "both passages may use a port, within three stops in all" {
  var request = example_with_durban()
  request.distances.push(Distance { from: "Dakar", to: "Durban", miles: 4_000 })
  routes = routes_of(request)
  expect routes.has("Dakar Durban Santos Durban Singapore Qingdao")
  expect routes.has("Dakar Durban Singapore Santos Singapore Qingdao")
  expect not routes.has("Dakar Durban Singapore Santos Durban Singapore Qingdao")
  expect routes.size == 8
}

test "a ship that's open at the load port needs no distance to it" {
  var request = example_with_durban()
  request.ships[0].open_port = "Santos"
  expect routes_of(request)[0] == "Santos Santos Qingdao"
}

test "a ship with no distance to the load port has no route" {
  var request = example_with_durban()
  request.distances.remove(0)
  expect routes_of(request) == []
}

// A passage can make 0 to 3 stops in 1, 12, 132 and 1,320 ways, and the two share three stops.
test "the largest chart has every route, once" {
  routes = routes_of(draw_needle(0, 0).in_haystack())
  expect Set.of(routes).size == routes.size
  expect routes.size == (1 + 12 + 132 + 1_320) + 12 * (1 + 12 + 132) + 132 * (1 + 12) + 1_320
  expect routes.last() == "Dakar F11 F10 F9 Santos Qingdao"
}
