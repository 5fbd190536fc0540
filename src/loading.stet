// Divides a ship's carrying capacity between cargo and fuel, for one route at one pace.
import ./bunkers { Leg }
import ./inquiry { Cargo }
import ./route { Stop }
import ./ship { Ship }
import ./timetable { Visit }
import ./units { Name, Price, Tonnes, Usd }

// `bought` has the fuel that she takes at each stop, just before she sails from it.
pub data Loading { cargo: Tonnes, bought: List<Tonnes> }

// Why even the least cargo and fuel won't do. These are tried in order.
pub type Misfit = short_of_fuel | too_heavy | too_deep(port: Name)

// The loading that makes the most profit. The voyage takes as long whatever she carries.
pub fn best_loading(cargo: Cargo, ship: Ship, route: [Stop], visits: [Visit]) -> Loading
    fails Misfit {
  limits = leg_limits(ship, route, visits)
  if ship.fuel_aboard < ship.fuel_reserve or limits.any(leg => leg.least > leg.tank_room) {
    fail Misfit.short_of_fuel
  }

  if limits.any(leg => not leg.fits(cargo.min_tonnes, leg.weight_room)) { fail Misfit.too_heavy }
  for i, leg in limits {
    if not leg.fits(cargo.min_tonnes, leg.room_leaving) { fail Misfit.too_deep(route[i].port.name) }
    if not leg.fits(cargo.min_tonnes, leg.room_arriving) {
      fail Misfit.too_deep(route[i + 1].port.name)
    }
  }

  tonnes = best_cargo(cargo, limits)
  bought = bunkers.purchases(bunkers.cheapest_totals(legs_carrying(tonnes, limits)))
  Loading { cargo: Tonnes(tonnes), bought: bought.map(each => Tonnes(each)) + [0] }
}

// What limits one leg. As in bunkers.stet, fuel is counted as the total that has been bought so
// far. Each `room` but the tanks' is shared with the cargo, if the leg is laden.
data LegLimits {
  price: Price?,
  is_laden: Bool,
  least: Int,
  tank_room: Int,
  weight_room: Int,
  room_leaving: Int,
  room_arriving: Int,
}

fn LegLimits.cargo_aboard(self, cargo: Int) -> Int {
  if @is_laden { cargo } else { 0 }
}

fn LegLimits.fits(self, cargo: Int, room: Int) -> Bool { @least + @cargo_aboard(cargo) <= room }

// A port's limit is never above the deadweight's, so these two cover that as well.
fn LegLimits.shared_room(self) -> Int { min(@room_leaving, @room_arriving) }

fn leg_limits(ship: Ship, route: [Stop], visits: [Visit]) -> List<LegLimits> {
  // `left` is the fuel that she'd have if she bought none, so it may be negative.
  var limits = List<LegLimits>(), left: Int = ship.fuel_aboard, has_met_seller = false
  for i in 1..route.size {
    from = route[i - 1].port
    on_arrival = left - visits[i].sea_fuel
    after_stay = on_arrival - visits[i].port_fuel
    has_met_seller = has_met_seller or from.fuel_price is not none
    limits.push(LegLimits {
      price: from.fuel_price,
      is_laden: route[i].is_laden,
      least: max(ship.fuel_reserve - after_stay, 0),
      tank_room: if has_met_seller { ship.fuel_capacity - left } else { 0 },
      weight_room: ship.max_load() - left,
      room_leaving: ship.max_load_at(from.max_draft_cm()) - left,
      room_arriving: ship.max_load_at(route[i].port.max_draft_cm()) - on_arrival,
    })

    left = after_stay
  }

  // The fuel for a leg from a port that sells none has to be aboard for the leg before it.
  for i in reverse 1..limits.size {
    if limits[i].price is none { limits[i - 1].least = limits[i].least }
  }

  limits
}

fn legs_carrying(cargo: Int, limits: [LegLimits]) -> List<Leg> {
  limits.map(leg => Leg {
    price: leg.price,
    least: leg.least,
    most: min(leg.tank_room, leg.shared_room() - leg.cargo_aboard(cargo)),
  })
}

// Each extra tonne of cargo earns the same, but may push a tonne of fuel to a dearer port. The
// cheap swaps are used up first, so the tonnes that pay all come before those that don't.
fn best_cargo(cargo: Cargo, limits: [LegLimits]) -> Int {
  var low: Int = cargo.min_tonnes, high: Int = cargo.max_tonnes
  for leg in limits {
    if leg.is_laden { high = min(high, leg.shared_room() - leg.least) }
  }

  // Usually she fills up, so try that before searching.
  if low == high or last_tonne_pays(cargo, high, limits) { return high }
  while low < high {
    middle = (low + high).ceil_div(2)
    if last_tonne_pays(cargo, middle, limits) { low = middle } else { high = middle - 1 }
  }

  low
}

fn last_tonne_pays(cargo: Cargo, tonnes: Int, limits: [LegLimits]) -> Bool {
  extra_cost: Usd = bunkers.least_cost(legs_carrying(tonnes, limits))
    - bunkers.least_cost(legs_carrying(tonnes - 1, limits))

  // Percentages are in hundredths, and the commission isn't rounded until it's on the whole
  // freight.
  cargo.freight_per_tonne * (10_000 - cargo.commission_percent.units) >= extra_cost * 10_000
}
