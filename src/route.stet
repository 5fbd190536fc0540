// The ways that a ship can go. A voyage has two passages: in ballast from where she's open to the
// load port, and laden from there to the discharge port. Either may stop for fuel.
import ./chart { Chart, Port }
import ./inquiry { Inquiry }
import ./ship { Ship }
import ./units { Miles }

part proofs/route

pub const max_fuel_stops = 3  // in one voyage

// Why a ship is in a port. Every voyage begins with `open`.
pub type Purpose = open | fuel | load | discharge

// A port on a route. `miles` and `is_laden` describe the leg that leads to it.
// A ship can have thousands of routes, so they share their ports.
pub data Stop { port: Frozen<Port>, purpose: Purpose, miles: Miles, is_laden: Bool }

// Whether the stay burns fuel that's bought here. She buys none as she discharges.
pub fn Stop.fuels_first(self) -> Bool { @port.fuel_first and @purpose is not :discharge }

pub type Route = List<Stop>

// Every route that the distances allow, beginning with those that make the fewest stops.
pub fn all_routes(inquiry: Inquiry, ship: Ship) -> List<Route> {
  require inquiry.chart.has_port(ship.open_port)
  claim every route in result { is_route_for(inquiry, ship, route) }
  claim every route: Route {
    if is_allowed(inquiry, ship, route) { result.has(route) }
  }

  claim every i in 1..result.size { result[i - 1].size <= result[i].size }
  claim never panics except ["deep recursion"]

  chart = inquiry.chart
  cargo = inquiry.cargo
  start = Stop { port: chart.port(ship.open_port), purpose: :open, miles: 0, is_laden: false }
  to_load = Passage { end: chart.port(cargo.load_port), purpose: :load }
  to_discharge = Passage { end: chart.port(cargo.discharge_port), purpose: :discharge }

  spec opening = [start]
  in_ballast = to_load.ways_from(inquiry, [start])
  prove every route: Route {
    if is_allowed(inquiry, ship, route) {
      in_ballast.has(until_loaded(route))
        and to_discharge.is_way(inquiry, until_loaded(route), route)
    }
  } by {
    is_two_passages(inquiry, ship, route)
    prove to_load.is_way(inquiry, opening, until_loaded(route))
  }

  var routes = List<Route>()
  for i, ballast in in_ballast {
    invariant every route in routes { is_route_for(inquiry, ship, route) }
    invariant every route: Route {
      if is_allowed(inquiry, ship, route) and in_ballast[..i].has(until_loaded(route)) {
        routes.has(route)
      }
    }

    routes.append(to_discharge.ways_from(inquiry, ballast))
  }

  routes.sorted_by(route => route.size)
}

// Where a passage ends, and what the ship does there.
data Passage { end: Frozen<Port>, purpose: Purpose }

// Every way to go on from `route` to the end of this passage.
// allow(may-not-terminate): each level adds a fuel stop, and it returns at max_fuel_stops.
fn Passage.ways_from(self, inquiry: Inquiry, route: [Stop]) -> List<Route> {
  proved require is_under_way(inquiry, route) and @can_continue(inquiry, route[route.size - 1])
  claim every way in result { is_under_way(inquiry, way) and @ends(route, way) }
  claim every way: Route {
    if @is_way(inquiry, route, way) { result.has(way) }
  }

  chart = inquiry.chart
  here = route[route.size - 1].port.name
  is_laden = @purpose is :discharge
  var ways = List<Route>()
  if chart.miles_between(here, @end.name) is some(miles) {
    ways.push(route + [Stop { port: @end, purpose: @purpose, miles, is_laden }])
  }

  if route.count(stop => stop.purpose is :fuel) == max_fuel_stops { return ways }

  // A passage never comes to the same port twice, though the other passage may call there too.
  began = route.find_last_where(stop => stop.purpose is not :fuel)
    else panic("a route begins with `open`")
  for i, port in chart.fuel_ports {
    invariant every way: Route {
      if @is_way(inquiry, route, way)
          and (way.size == route.size + 1 or chart.fuel_ports[..i].has(way[route.size].port)) {
        ways.has(way)
      }
    }

    if port.name == @end.name or route[began..].any(stop => stop.port.name == port.name) {
      continue
    }

    miles = chart.miles_between(here, port.name) else continue
    ways.append(@ways_from(inquiry, route + [Stop { port, purpose: :fuel, miles, is_laden }]))
  }

  ways
}

// A route that she may take.
pub spec fn is_allowed(inquiry: Inquiry, ship: Ship, route: [Stop]) -> Bool {
  opaque
  is_route_for(inquiry, ship, route) and never_doubles_back(inquiry, route)
}

// No passage stops for fuel at the port where it ends, or at one where it has already been.
spec fn never_doubles_back(inquiry: Inquiry, route: [Stop]) -> Bool {
  every i, stop in route {
    end = if stop.is_laden { inquiry.cargo.discharge_port } else { inquiry.cargo.load_port }
    if stop.purpose is :fuel {
      stop.port.name != end and every before in route[..i] {
        before.leaves_laden() != stop.is_laden or before.port.name != stop.port.name
      }
    }
  }
}

pub spec fn is_route_for(inquiry: Inquiry, ship: Ship, route: [Stop]) -> Bool {
  is_whole(route) and is_charted(inquiry, route) and route[0].port.name == ship.open_port
}

// It's open, load and discharge in that order, with no more fuel stops between them than are
// allowed.
pub spec fn is_whole(route: [Stop]) -> Bool {
  is_in_order(route)
    and route[route.size - 1].purpose is :discharge
    and 3 <= route.size <= 3 + max_fuel_stops
}

spec fn is_in_order(route: [Stop]) -> Bool {
  first = route.first() else return false
  (first.purpose is :open and first.miles == 0 and not first.is_laden)
    and every i in 1..route.size { may_follow(route[i - 1], route[i]) }
}

spec fn may_follow(before: Stop, stop: Stop) -> Bool {
  before.purpose is not :discharge
    and stop.is_laden == before.leaves_laden()
    and match stop.purpose {
      :open => false
      :fuel => stop.port.fuel_stop_hours is not none
      :load => not stop.is_laden
      :discharge => stop.is_laden
    }
}

pub spec fn Stop.leaves_laden(self) -> Bool {
  @purpose is :load or (@purpose is :fuel and @is_laden)
}

// Its ports and distances are the ones that the broker gave.
pub spec fn is_charted(inquiry: Inquiry, route: [Stop]) -> Bool {
  (every stop in route { is_call(inquiry, stop.port.value, stop.purpose) })
    and every i in 1..route.size {
      inquiry.chart.miles_between(route[i - 1].port.name, route[i].port.name) == route[i].miles
    }
}

spec fn is_call(inquiry: Inquiry, port: Port, purpose: Purpose) -> Bool {
  inquiry.chart.described(port.name) == port
    and (purpose is not :load or port.name == inquiry.cargo.load_port)
    and (purpose is not :discharge or port.name == inquiry.cargo.discharge_port)
}

spec fn fuel_stops(route: [Stop]) -> Int { route.count(stop => stop.purpose is :fuel) }

spec fn is_under_way(inquiry: Inquiry, route: [Stop]) -> Bool {
  is_in_order(route) and is_charted(inquiry, route) and fuel_stops(route) <= max_fuel_stops
}

spec fn Passage.can_continue(self, inquiry: Inquiry, from: Stop) -> Bool {
  is_call(inquiry, @end.value, @purpose)
    and from.purpose is not :discharge
    and @purpose == if from.leaves_laden() { :discharge } else { :load }
}

// `way` has one more stop than `route` that isn't for fuel, which is this passage's end.
spec fn Passage.ends(self, route: [Stop], way: [Stop]) -> Bool {
  way.first() == route.first()
    and way.last()?.purpose == @purpose
    and way.size - fuel_stops(way) == route.size - fuel_stops(route) + 1
}

// `way` goes on from `route` to this passage's end, stopping only for fuel.
spec fn Passage.is_way(self, inquiry: Inquiry, route: [Stop], way: [Stop]) -> Bool {
  opaque
  (way.size > route.size and way[..route.size] == route)
    and (is_under_way(inquiry, way) and never_doubles_back(inquiry, way))
    and way[way.size - 1].purpose == @purpose
    and every i in route.size..way.size - 1 { way[i].purpose is :fuel }
}
