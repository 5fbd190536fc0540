// Why a ship is unsuitable. Each of her plans meets a setback, and the broker is told of the one
// that got furthest.
import ./inquiry { Inquiry }
import ./route { Stop }
import ./ship { Ship }
import ./units { Name }

// What stops a plan, in the order that they're met.
pub type Obstacle = too_bulky | no_route | misses_window | short_of_fuel | too_heavy | too_deep

// What the broker is told. `port` is where the ship would be too deep, and `hold_tonnes` is all
// that her holds take of a cargo that's too bulky.
pub data Unsuitable { reason: Obstacle, port: Name? = none, hold_tonnes: Int? = none }

// What stops one plan. `too_shallow` has the place in its route of every port where she's too deep,
// and she'd fit if just those were deeper. Choosing one to name costs about as much as the plan
// did, so that's put off, and isn't done at all once she has a plan that works.
pub data Setback { reason: Obstacle, too_shallow: List<Size> = [] }

// What the broker is told, if no other plan gets further.
pub fn Setback.explained(self, inquiry: Inquiry, ship: Ship, route: [Stop]) -> Unsuitable {
  Unsuitable { reason: @reason, port: @port_to_name(inquiry, ship, route) }
}

// Of two plans that are too deep, the one that would work first has got further.
pub fn Setback.gets_further(
  self,
  inquiry: Inquiry,
  ship: Ship,
  route: [Stop],
  furthest: Unsuitable,
) -> Bool {
  if furthest.port is some(named) and @port_to_name(inquiry, ship, route) is some(port) {
    port != named and turn_to_deepen(inquiry, port) < turn_to_deepen(inquiry, named)
  } else {
    Int(@reason) > Int(furthest.reason)
  }
}

// The load port, or else the discharge port, if no plan could get her in. Otherwise it's the last
// of this plan's shallow ports to be deepened, as the plan then works.
fn Setback.port_to_name(self, inquiry: Inquiry, ship: Ship, route: [Stop]) -> Str? {
  if @reason is not :too_deep { return none }

  least_load = inquiry.cargo.min_tonnes + ship.fuel_reserve
  for stop in route {
    if stop.purpose is not :load | :discharge { continue }
    if least_load > ship.max_load_at(stop.port.max_draft_cm()) { return stop.port.name }
  }

  shallow = @too_shallow.filter_map(at => route.get(at)?.port.name[..])
  try shallow.max_by(port => turn_to_deepen(inquiry, port))
}

// Imagine the ports deepened in this order: the others as the broker listed them, then the
// discharge port, and last the load port.
fn turn_to_deepen(inquiry: Inquiry, port: Str) -> (Bool, Bool, Int) {
  cargo = inquiry.cargo
  (port == cargo.load_port, port == cargo.discharge_port, inquiry.chart.listed_before(port))
}
