// The ports that a broker names, and the distances between them.
import ./units { Dues, Hours, Metres, Miles, Name, Price }

pub const max_fuel_ports = 12

pub data Port {
  name: Name,
  depth: Metres,
  keel_clearance: Metres = 0,      // the water that has to be left under a ship
  dues: Dues = 0,                  // the cost of one call
  fuel_price: Price? = none,       // none if it sells no fuel
  fuel_stop_hours: Hours? = none,  // how long a call just for fuel takes, if ships may make one
  fuel_first: Bool = false,        // whether fuel comes as a ship arrives, and not as she leaves
}
  where fuel_stop_hours is none or fuel_price is not none, "needs a fuel_price to be a fuel stop",
    not fuel_first or fuel_price is not none, "needs a fuel_price to have fuel_first"

pub fn Port.max_draft_cm(self) -> Int { @depth.units - @keel_clearance.units }

// A distance holds in both directions.
pub data Distance { from: Name, to: Name, miles: Miles }
  where from != to, "has to be between two different ports"

// What's wrong with a request, in words for the broker.
pub data Mistake { reason: Text }

pub type Chart {
  ports: Map<Text, Frozen<Port>>,
  miles: Map<(Text, Text), Miles>,
  pub readonly fuel_ports: List<Frozen<Port>>,  // where a ship may stop just for fuel
}
  claim every name, port in @ports { port.name == name }
  claim every port in @fuel_ports { @ports.get(port.name) == port }
  claim every port in @fuel_ports { port.fuel_stop_hours is not none }
  claim every _, port in @ports { port.fuel_stop_hours is none or @fuel_ports.has(port) }

// The port of that name, as the broker described it.
pub spec fn Chart.described(self, name: Str) -> Port? { @ports.get(name)?.value }

// It has each of the broker's ports and distances, and no others.
pub spec fn Chart.is_drawn_from(self, ports: [Port], distances: [Distance]) -> Bool {
  has_just_ports(@ports, ports) and has_just_distances(@miles, distances)
}

spec fn has_just_ports(named: Map<Text, Frozen<Port>>, ports: [Port]) -> Bool {
  (every port in ports { named.get(port.name)?.value == port })
    and (every name, port in named { port.name == name and ports.has(port.value) })
}

spec fn has_just_distances(between: Map<(Text, Text), Miles>, distances: [Distance]) -> Bool {
  has_each = every each in distances {
    between.get((each.from, each.to)) == each.miles
      and between.get((each.to, each.from)) == each.miles
  }

  has_each and every ends, miles in between {
    any each in distances {
      each.miles == miles and (ends == (each.from, each.to) or ends == (each.to, each.from))
    }
  }
}

pub fn Chart.new(ports: [Port], distances: [Distance]) -> Chart fails Mistake {
  claim if succeeds { result.is_drawn_from(ports, distances) }

  fuel_ports = ports.filter(port => port.fuel_stop_hours is not none).map(port => Frozen.of(port))
  var chart = Chart { ports: by_name(ports), miles: Map(), fuel_ports }
  if chart.fuel_ports.size > max_fuel_ports {
    fail Mistake { reason: "at most {max_fuel_ports} ports can have fuel_stop_hours" }
  }

  for i, distance in distances {
    invariant chart.is_drawn_from(ports, distances[..i])

    chart.add_distance(distance)
  }

  chart
}

fn by_name(ports: [Port]) -> Map<Text, Frozen<Port>> fails Mistake {
  claim if succeeds { has_just_ports(result, ports) }

  var named = Map<Text, Frozen<Port>>()
  for port in ports {
    if named.has(port.name) { fail Mistake { reason: "two ports are named {port.name}" } }
    named[port.name] = Frozen.of(port)
  }

  named
}

fn Chart.add_distance(edit self, distance: Distance) fails Mistake {
  Distance { from, to, miles } = distance
  @check_port(from)
  @check_port(to)
  if @miles_between(from, to) is some(known) and known != miles {
    fail Mistake { reason: "{from} to {to} is given as both {known} and {miles} miles" }
  }

  @miles[(from, to)] = miles
  @miles[(to, from)] = miles
}

pub fn Chart.has_port(self, name: Str) -> Bool { @ports.has(name) }

// How many ports the broker listed before she came to that name.
pub fn Chart.listed_before(self, name: Str) -> Int { @ports.position(name) else @ports.size }

pub fn Chart.check_port(self, name: Str) fails Mistake {
  if not @has_port(name) { fail Mistake { reason: "{name} isn't among the ports" } }
}

pub fn Chart.port(self, name: Str) -> Frozen<Port> {
  claim result.value == @described(name) and result.name == name

  @ports.get(name) else panic("an inquiry's port names were checked")
}

// None if the broker gave no distance, and then no ship sails straight between the two.
pub fn Chart.miles_between(self, from: Str, to: Str) -> Miles? {
  if from == to { 0 } else { @miles.get((Text(from), Text(to))) }
}

// The search, the audit and the rules all look distances up here, so it has a claim of its own.
pub proof fn finds_just_the_given_distances(
  chart: Chart,
  ports: [Port],
  distances: [Distance],
  asked: Distance,
) {
  require chart.is_drawn_from(ports, distances)
  claim (chart.miles_between(asked.from, asked.to) == asked.miles)
    == (distances.has(asked)
      or distances.has(Distance { from: asked.to, to: asked.from, miles: asked.miles }))
}
