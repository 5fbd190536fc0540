// Why a ship is unsuitable. Each of her plans meets a setback, and the broker is told of the one
// that got furthest.
import ./inquiry { Inquiry }
import ./route { Stop }
import ./ship { Ship }
import ./units { Name }

// What stops a plan, in the order that they're met.
pub type Obstacle = too_bulky | no_route | misses_window | short_of_fuel | too_heavy | too_deep

// What the broker is told. `port` is where the ship would be too deep, and `hold_tonnes` is all
// that her holds take of a cargo that's too bulky.
pub data Unsuitable { reason: Obstacle, port: Name? = none, hold_tonnes: Int? = none }

// What stops one plan. `too_shallow` has the place in its route of every port where she's too deep,
// and she'd fit if just those were deeper. Choosing one to name costs about as much as the plan
// did, so that's left to `explained`, which isn't needed once she has a plan that works.
pub data Setback { reason: Obstacle, too_shallow: List<Size> = [] }

// What the broker would be told, if no other plan got further.
pub fn Setback.explained(self, inquiry: Inquiry, ship: Ship, route: [Stop]) -> Unsuitable {
  if @reason is not :too_deep { return Unsuitable { reason: @reason } }

  // The load port, or else the discharge port, is named if no plan could get her in.
  least_load = inquiry.cargo.min_tonnes + ship.fuel_reserve
  closed = route.first_where(stop => {
    stop.purpose is :load | :discharge and least_load > ship.max_load_at(stop.port.max_draft_cm())
  })

  if closed is some(stop) {
    return Unsuitable { reason: :too_deep, port: stop.port.name }
  }

  // Otherwise it's the last of this plan's shallow ports to be deepened, as the plan then works.
  var last: read Name? = none
  for at in @too_shallow {
    port = route.get(at)?.port.name else continue
    if last is some(so_far) and not is_deepened_before(inquiry, so_far, port) { continue }
    last = port
  }

  Unsuitable { reason: :too_deep, port: last }
}

// Of two plans that are too deep, the one that would work first has got further.
pub fn Unsuitable.is_further_than(self, other: Unsuitable, inquiry: Inquiry) -> Bool {
  if @port is some(port) and other.port is some(other_port) {
    is_deepened_before(inquiry, port, other_port)
  } else {
    Int(@reason) > Int(other.reason)
  }
}

fn is_deepened_before(inquiry: Inquiry, port: Str, other: Str) -> Bool {
  port != other and turn_to_deepen(inquiry, port) < turn_to_deepen(inquiry, other)
}

// Imagine the ports deepened in this order: the others as the broker listed them, then the
// discharge port, and last the load port.
fn turn_to_deepen(inquiry: Inquiry, port: Str) -> (Bool, Bool, Int) {
  cargo = inquiry.cargo
  (port == cargo.load_port, port == cargo.discharge_port, inquiry.chart.listed_before(port))
}
