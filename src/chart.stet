// The ports that a broker names, and the distances between them.
import ./units { Dues, Hours, Metres, Miles, Name, Price }

pub const max_fuel_ports = 12

pub data Port {
  name: Name,
  depth: Metres,
  keel_clearance: Metres = 0,      // the water that has to be left under a ship
  dues: Dues = 0,                  // the cost of one call
  fuel_price: Price? = none,       // none if it sells no fuel
  fuel_stop_hours: Hours? = none,  // how long a call just for fuel takes, if ships may make one
} where fuel_stop_hours is none or fuel_price is not none, "needs a fuel_price to be a fuel stop"

pub fn Port.max_draft_cm(self) -> Int { @depth.units - @keel_clearance.units }

// A distance holds in both directions.
pub data Distance { from: Name, to: Name, miles: Miles }
  where from != to, "has to be between two different ports"

// What's wrong with a request, in words for the broker.
pub data Mistake { reason: Text }

pub type Chart {
  ports: Map<Text, Frozen<Port>>,
  miles: Map<(Text, Text), Miles>,
  pub readonly fuel_ports: List<Frozen<Port>>,  // where a ship may stop just for fuel
}

pub fn Chart.new(ports: [Port], distances: [Distance]) -> Chart fails Mistake {
  fuel_ports = ports.filter(port => port.fuel_stop_hours is not none).map(port => Frozen.of(port))
  var chart = Chart { ports: Map(), miles: Map(), fuel_ports }
  for port in ports {
    if chart.ports.has(port.name) { fail Mistake { reason: "two ports are named {port.name}" } }
    chart.ports[port.name] = Frozen.of(port)
  }

  if chart.fuel_ports.size > max_fuel_ports {
    fail Mistake { reason: "at most {max_fuel_ports} ports can have fuel_stop_hours" }
  }

  for Distance { from, to, miles } in distances {
    chart.check_port(from)
    chart.check_port(to)
    if chart.miles_between(from, to) is some(known) and known != miles {
      fail Mistake { reason: "{from} to {to} is given as both {known} and {miles} miles" }
    }

    chart.miles[(from, to)] = miles
    chart.miles[(to, from)] = miles
  }

  chart
}

pub fn Chart.check_port(self, name: Str) fails Mistake {
  if not @ports.has(name) { fail Mistake { reason: "{name} isn't among the ports" } }
}

pub fn Chart.port(self, name: Str) -> Frozen<Port> {
  @ports.get(name) else panic("an inquiry's port names were checked")
}

// None if the broker gave no distance, and then no ship sails straight between the two.
pub fn Chart.miles_between(self, from: Str, to: Str) -> Miles? {
  if from == to { 0 } else { @miles.get((Text(from), Text(to))) }
}
