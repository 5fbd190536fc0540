// The ways that a ship can go. A voyage has two passages: in ballast from where she's open to the
// load port, and laden from there to the discharge port. Either may stop for fuel.
import ./chart { Chart, Port }
import ./inquiry { Inquiry }
import ./ship { Ship }
import ./units { Miles }

pub const max_fuel_stops = 3  // in one voyage

// Why a ship is in a port. Every voyage begins with `open`.
pub type Purpose = open | fuel | load | discharge

// A port on a route. `miles` and `is_laden` describe the leg that leads to it.
// A ship can have thousands of routes, so they share their ports.
pub data Stop { port: Frozen<Port>, purpose: Purpose, miles: Miles, is_laden: Bool, hours: Int }

pub type Route = List<Stop>

// Every route that the distances allow, beginning with those that make the fewest stops.
pub fn all_routes(inquiry: Inquiry, ship: Ship) -> List<Route> {
  chart = inquiry.chart
  cargo = inquiry.cargo
  start = Stop {
    port: chart.port(ship.open_port),
    purpose: :open,
    miles: 0,
    is_laden: false,
    hours: 0,
  }

  to_load = Passage { end: chart.port(cargo.load_port), purpose: :load, hours: cargo.load_hours }
  to_discharge = Passage {
    end: chart.port(cargo.discharge_port),
    purpose: :discharge,
    hours: cargo.discharge_hours,
  }

  to_load.ways_from(chart, [start])
    .flat_map(ballast => to_discharge.ways_from(chart, ballast))
    .sorted_by(route => route.size)
}

// Where a passage ends, and what the ship does there.
data Passage { end: Frozen<Port>, purpose: Purpose, hours: Int }

// Every way to go on from `route` to the end of this passage.
// allow(may-not-terminate): each level adds a fuel stop, and it returns at max_fuel_stops.
fn Passage.ways_from(self, chart: Chart, route: [Stop]) -> List<Route> {
  here = route[route.size - 1].port.name
  is_laden = @purpose is :discharge
  var ways = List<Route>()
  if chart.miles_between(here, @end.name) is some(miles) {
    ways.push(route + [Stop { port: @end, purpose: @purpose, miles, is_laden, hours: @hours }])
  }

  if route.count(stop => stop.purpose is :fuel) == max_fuel_stops { return ways }

  // A passage never comes to the same port twice, though the other passage may call there too.
  began = route.find_last_where(stop => stop.purpose is not :fuel)
    else panic("a route begins with `open`")
  for port in chart.fuel_ports {
    if port.name == @end.name or route[began..].any(stop => stop.port.name == port.name) {
      continue
    }

    miles = chart.miles_between(here, port.name) else continue
    hours = port.fuel_stop_hours else panic("a fuel port has fuel_stop_hours")
    ways.append(@ways_from(chart, route + [Stop { port, purpose: :fuel, miles, is_laden, hours }]))
  }

  ways
}
