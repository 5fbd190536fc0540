// Divides a ship's carrying capacity between cargo and fuel, for one route at one pace.
import ./bands { Band }
import ./bunkers { max_legs, max_total, Leg }
import ./inquiry { Cargo }
import ./route { is_whole, Stop }
import ./ship { Ship }
import ./timetable { Visit }
import ./units { Price, Tonnes, Usd }
import ./unsuitable { Setback }

part proofs/loading

// `bought` has the fuel that she takes at each stop, as she arrives or as she leaves.
pub data Loading { cargo: Tonnes, bought: List<Tonnes> }

// The loading that makes the most profit. The voyage takes as long with any of the band.
// It fails if even the least cargo and fuel won't do.
pub fn best_loading(cargo: Cargo, band: Band, ship: Ship, route: [Stop], visits: [Visit]) -> Loading
    fails Setback {
  proved require is_whole(route) and visits.size == route.size and burned(visits[..1]) == 0
  claim if succeeds { result.is_safe(ship, route, visits) }
  claim if succeeds { band.least <= result.cargo <= band.most }
  claim never panics

  limits = leg_limits(ship, route, visits)
  loading = best_within(cargo, band, ship, route, visits, limits)
  proof afloat_within_limits(ship, route, visits, limits, loading)
  loading
}

// The same, by these limits. They have to be true to her fuel, but may give her any room for
// weight.
pub fn best_within(
  cargo: Cargo,
  band: Band,
  ship: Ship,
  route: [Stop],
  visits: [Visit],
  limits: [LegLimits],
) -> Loading fails Setback {
  proved require are_fuel_limits(ship, route, visits, limits)
  claim if succeeds {
    result.is_fueled(ship, route, visits) and result.is_within(limits)
  }

  claim if succeeds { band.least <= result.cargo <= band.most }
  claim never panics

  if ship.fuel_aboard < ship.fuel_reserve or limits.any(leg => leg.least > leg.tank_room) {
    fail Setback { reason: :short_of_fuel }
  }

  if limits.any(leg => leg.least + leg.peak_in_port(band.least) > leg.weight_room) {
    fail Setback { reason: :too_heavy }
  }

  var too_shallow = List<Size>()
  for i, leg in limits {
    invariant if too_shallow.is_empty() {
      every done in limits[..i] { done.allows(band.least, done.least) }
    }

    if leg.least + leg.peak_in_port(band.least) > leg.room_leaving { too_shallow.push_unique(i) }
    if leg.least + leg.cargo_aboard(band.least) > leg.room_arriving { too_shallow.push(i + 1) }
  }

  if not too_shallow.is_empty() { fail Setback { reason: :too_deep, too_shallow } }

  tonnes = best_cargo(cargo, band.least, band.most, limits)
  totals = bunkers.cheapest_totals(legs_carrying(tonnes, limits))
  bought = bunkers.purchases(totals)
  proof purchases_fit_the_tanks(ship, route, visits, limits, tonnes, totals)
  loading = Loading { cargo: Tonnes(tonnes), bought: bought.map(each => Tonnes(each)) + [0] }
  proof fueled_within_limits(ship, route, visits, limits, loading, totals)
  loading
}

pub spec fn burned(visits: [Visit]) -> Int { visits.sum(visit => visit.sea_fuel + visit.port_fuel) }

// The fuel that she'd have after that many stops if she bought none, which may be negative.
spec fn own_fuel_after(ship: Ship, visits: [Visit], stops: Int) -> Int {
  require 0 <= stops <= visits.size

  ship.fuel_aboard - burned(visits[..stops])
}

pub spec fn Loading.fuel_after(self, ship: Ship, visits: [Visit], stops: Int) -> Int {
  require 0 <= stops <= visits.size, stops <= @bought.size

  own_fuel_after(ship, visits, stops) + @bought[..stops].sum()
}

pub spec fn Loading.cargo_if(self, is_laden: Bool) -> Int {
  if is_laden { @cargo } else { 0 }
}

pub spec fn Loading.is_safe(self, ship: Ship, route: [Stop], visits: [Visit]) -> Bool {
  @is_fueled(ship, route, visits) and every i, stop in route {
    @is_afloat_at(ship, stop, visits[i], @bought[i], @fuel_after(ship, visits, i + 1))
  }
}

// She's fueled at every stop, and buys no more than it takes to end with her reserve.
pub spec fn Loading.is_fueled(self, ship: Ship, route: [Stop], visits: [Visit]) -> Bool {
  @bought.size == route.size
    and visits.size == route.size
    and @bought.last() == 0
    and @fuel_after(ship, visits, route.size)
      == max(ship.fuel_reserve, own_fuel_after(ship, visits, route.size))
    and every i, stop in route {
      is_fueled_at(ship, stop, visits[i], @bought[i], @fuel_after(ship, visits, i + 1))
    }
}

// She keeps her reserve, doesn't overfill her tanks, and buys only where fuel is sold.
spec fn is_fueled_at(ship: Ship, stop: Stop, visit: Visit, bought: Int, leaving: Int) -> Bool {
  arriving = leaving - bought + visit.port_fuel
  staying = fuel_as_stay_begins(stop, visit, bought, leaving)

  (arriving >= ship.fuel_reserve and staying - visit.port_fuel >= ship.fuel_reserve)
    and (staying <= ship.fuel_capacity and leaving <= ship.fuel_capacity)
    and (bought == 0 or stop.port.fuel_price is not none)
}

// She's never too heavy or too deep.
spec fn Loading.is_afloat_at(
  self,
  ship: Ship,
  stop: Stop,
  visit: Visit,
  bought: Int,
  leaving: Int,
) -> Bool {
  max_load = ship.max_load_at(stop.port.max_draft_cm())
  fuel_as_stay_begins(stop, visit, bought, leaving) + @cargo_if(stop.is_laden) <= max_load
    and leaving + @cargo_if(stop.leaves_laden()) <= max_load
}

spec fn fuel_as_stay_begins(stop: Stop, visit: Visit, bought: Int, leaving: Int) -> Int {
  arriving = leaving - bought + visit.port_fuel
  if stop.port.fuel_first { arriving + bought } else { arriving }
}

// What limits one leg. As in bunkers.stet, fuel is counted as the total that has been bought so
// far. The rooms for weight and depth are shared with any cargo that's aboard.
pub data LegLimits {
  price: Price?,
  is_laden: Bool,
  was_laden: Bool,    // as she came into the port where the leg begins
  burned_since: Int,  // in that port, since her fuel came aboard
  least: Int,
  tank_room: Int,
  weight_room: Int,
  room_leaving: Int,
  room_arriving: Int,
}

fn LegLimits.cargo_aboard(self, cargo: Int) -> Int {
  if @is_laden { cargo } else { 0 }
}

// What she carries at her heaviest before she sails, besides the fuel that she sails with. That's
// either as she leaves, or as her fuel comes aboard.
inline fn LegLimits.peak_in_port(self, cargo: Int) -> Int {
  max(@cargo_aboard(cargo), @burned_since + if @was_laden { cargo } else { 0 })
}

// The most fuel that she has room for beside this cargo. A port's limit is never above the
// deadweight's, so this keeps that as well.
inline fn LegLimits.most_fuel(self, cargo: Int) -> Int {
  afloat = min(@room_leaving - @peak_in_port(cargo), @room_arriving - @cargo_aboard(cargo))
  min(@tank_room, afloat)
}

pub fn leg_limits(ship: Ship, route: [Stop], visits: [Visit]) -> List<LegLimits> {
  proved require is_whole(route) and visits.size == route.size and burned(visits[..1]) == 0
  claim are_fuel_limits(ship, route, visits, result)
  claim every i, leg in result { leg.has_her_rooms(ship, route, visits, i) }

  // `left` is the fuel that she'd have if she bought none, so it may be negative.
  var limits = List<LegLimits>(), left: Int = ship.fuel_aboard, has_met_seller = false
  limits.reserve(route.size - 1)
  for i in 1..route.size {
    invariant limits.size == i - 1 and left == own_fuel_after(ship, visits, i)
    invariant -2_000_000_000 * i <= left <= ship.fuel_aboard
    invariant i > 1 or not has_met_seller
    invariant every k, leg in limits { leg.is_for(ship, route, visits, k) }
    invariant every k, leg in limits { leg.least == shortfall(ship, route, visits, k + 1) }

    from = route[i - 1].port
    on_arrival = left - visits[i].sea_fuel
    after_stay = on_arrival - visits[i].port_fuel
    before_buying = if route[i].fuels_first() { on_arrival } else { after_stay }
    burned_since = if route[i - 1].fuels_first() { visits[i - 1].port_fuel } else { 0 }
    has_met_seller = has_met_seller or from.fuel_price is not none
    limits.push(LegLimits {
      price: from.fuel_price,
      is_laden: route[i].is_laden,
      was_laden: route[i - 1].is_laden,
      burned_since,
      least: max(ship.fuel_reserve - before_buying, 0),
      tank_room: if has_met_seller { ship.fuel_capacity - left - burned_since } else { 0 },
      weight_room: ship.max_load() - left,
      room_leaving: ship.max_load_at(from.max_draft_cm()) - left,
      room_arriving: ship.max_load_at(route[i].port.max_draft_cm()) - on_arrival,
    })

    left = after_stay
  }

  // The fuel for a leg from a port that sells none has to be aboard for the leg before it.
  for i in reverse 1..limits.size {
    invariant never_falls(limits)
    invariant every k in i..limits.size {
      limits[k].price is not none or limits[k - 1].least == limits[k].least
    }

    if limits[i].price is none { limits[i - 1].least = limits[i].least }
  }

  limits
}

fn legs_carrying(cargo: Int, limits: [LegLimits]) -> List<Leg> {
  proved require can_carry(cargo, limits)
  claim bunkers.can_be_fueled(result)

  limits.map(leg => Leg { price: leg.price, least: leg.least, most: leg.most_fuel(cargo) })
}

// Each extra tonne of cargo earns the same, but may push a tonne of fuel to a dearer port. The
// cheap swaps are used up first, so the tonnes that pay all come before those that don't.
fn best_cargo(cargo: Cargo, least: Tonnes, most: Tonnes, limits: [LegLimits]) -> Int {
  proved require 1 <= least <= most and can_carry(least, limits)
  claim least <= result <= most and can_carry(result, limits)
  claim never panics

  // The least cargo fits, so if a larger one leaves too little room, each tonne less makes a tonne.
  var low: Int = least, high: Int = most
  for leg in limits { high -= max(leg.least - leg.most_fuel(high), 0) }

  // Usually she fills up, so try that before searching.
  if low == high or last_tonne_pays(cargo, high, limits) { return high }
  while low < high {
    middle = (low + high).ceil_div(2)
    if last_tonne_pays(cargo, middle, limits) { low = middle } else { high = middle - 1 }
  }

  low
}

fn last_tonne_pays(cargo: Cargo, tonnes: Int, limits: [LegLimits]) -> Bool {
  proved require tonnes >= 1 and can_carry(tonnes, limits)
  claim never panics

  extra_cost: Usd = bunkers.least_cost(legs_carrying(tonnes, limits))
    - bunkers.least_cost(legs_carrying(tonnes - 1, limits))
    + cargo.load_cost_per_tonne
    + cargo.discharge_cost_per_tonne

  // Percentages are in hundredths. The cost is in whole cents, so a part of one can't tip this.
  (cargo.freight_per_tonne * (10_000 - cargo.commission_percent.units)).div(10_000, :down)
    >= extra_cost
}
