// Why a loading that keeps each leg's limits is safe in each port.
part of loading

// What she has to buy before that stop, to keep her reserve until fuel can come aboard there.
spec fn shortfall(ship: Ship, route: [Stop], visits: [Visit], at: Int) -> Int {
  require 0 <= at < route.size, visits.size == route.size

  still_to_burn = if route[at].fuels_first() { visits[at].port_fuel } else { 0 }
  max(ship.fuel_reserve - own_fuel_after(ship, visits, at + 1) - still_to_burn, 0)
}

// These are the route's limits in all but their rooms for weight and depth.
pub spec fn are_fuel_limits(
  ship: Ship,
  route: [Stop],
  visits: [Visit],
  limits: [LegLimits],
) -> Bool {
  (is_whole(route) and visits.size == route.size and burned(visits[..1]) == 0)
    and (limits.size == route.size - 1 and are_in_step(limits))
    and every i, leg in limits {
      leg.is_for(ship, route, visits, i)
        and shortfall(ship, route, visits, i + 1)
          <= leg.least
          <= shortfall(ship, route, visits, route.size - 1)
    }
}

spec fn LegLimits.is_for(self, ship: Ship, route: [Stop], visits: [Visit], from: Int) -> Bool {
  require 0 <= from < route.size - 1, visits.size == route.size

  @price == route[from].port.fuel_price
    and (@was_laden == route[from].is_laden and @is_laden == route[from + 1].is_laden)
    and @burned_since == (if route[from].fuels_first() { visits[from].port_fuel } else { 0 })
    and @tank_room <= ship.fuel_capacity - own_fuel_after(ship, visits, from + 1) - @burned_since
    and (from > 0 or @price is not none or @tank_room == 0)
    and @is_in_range()
}

pub spec fn LegLimits.has_her_rooms(
  self,
  ship: Ship,
  route: [Stop],
  visits: [Visit],
  from: Int,
) -> Bool {
  require 0 <= from < route.size - 1, visits.size == route.size

  left = own_fuel_after(ship, visits, from + 1)
  on_arrival = left - visits[from + 1].sea_fuel

  @weight_room == ship.max_load() - left
    and @room_leaving == ship.max_load_at(route[from].port.max_draft_cm()) - left
    and @room_arriving == ship.max_load_at(route[from + 1].port.max_draft_cm()) - on_arrival
}

spec fn LegLimits.is_in_range(self) -> Bool {
  (0 <= @least <= max_total and 0 <= @burned_since <= max_total)
    and (-max_total <= @room_leaving <= max_total and -max_total <= @room_arriving <= max_total)
}

spec fn never_falls(limits: [LegLimits]) -> Bool {
  every i, leg in limits {
    every k in i..limits.size { leg.least <= limits[k].least }
  }
}

// The least that she has to have bought rises only in the ports that sell fuel.
spec fn are_in_step(limits: [LegLimits]) -> Bool {
  never_falls(limits) and every i in 1..limits.size {
    limits[i].price is not none or limits[i - 1].least == limits[i].least
  }
}

// With this much cargo, she has room on every leg for the least fuel.
spec fn can_carry(cargo: Int, limits: [LegLimits]) -> Bool {
  1 <= limits.size <= max_legs
    and 0 <= cargo <= 1_000_000
    and are_in_step(limits)
    and (limits[0].price is not none or limits[0].least == 0)
    and every leg in limits { leg.is_in_range() and leg.allows(cargo, leg.least) }
}

spec fn LegLimits.allows(self, cargo: Int, total: Int) -> Bool {
  as_fuel_comes = total + @burned_since + if @was_laden { cargo } else { 0 }
  at_sea = total + if @is_laden { cargo } else { 0 }

  @least <= total <= @tank_room
    and max(as_fuel_comes, at_sea) <= @room_leaving
    and at_sea <= @room_arriving
}

pub spec fn Loading.is_within(self, limits: [LegLimits]) -> Bool {
  @bought.size == limits.size + 1
    and every i, leg in limits { leg.allows(@cargo, @bought[..i + 1].sum()) }
}

proof fn purchases_fit_the_tanks(
  ship: Ship,
  route: [Stop],
  visits: [Visit],
  limits: [LegLimits],
  cargo: Int,
  totals: [Int],
) {
  require are_fuel_limits(ship, route, visits, limits), totals.size == limits.size
  require every i, leg in limits { leg.allows(cargo, totals[i]) }
  claim every i in 0..totals.size { bunkers.bought_for(totals, i) <= ship.fuel_capacity }
}

// In both of these, the leg that leads to a stop covers her arrival, and the one that leaves it
// covers her departure.
proof fn fueled_within_limits(
  ship: Ship,
  route: [Stop],
  visits: [Visit],
  limits: [LegLimits],
  loading: Loading,
  totals: [Int],
) {
  require are_fuel_limits(ship, route, visits, limits), totals.size == limits.size
  require every i, leg in limits { leg.allows(loading.cargo, totals[i]) }
  require ship.fuel_aboard >= ship.fuel_reserve
  require loading.bought.size == route.size, loading.bought.last() == 0
  require every i, total in totals { loading.bought[..i + 1].sum() == total }
  require every i, leg in limits { loading.bought[i] == 0 or leg.price is not none }
  require totals[totals.size - 1] <= shortfall(ship, route, visits, route.size - 1)
  claim loading.is_fueled(ship, route, visits)

  prove loading.bought[..route.size].sum() == totals[totals.size - 1]
}

proof fn afloat_within_limits(
  ship: Ship,
  route: [Stop],
  visits: [Visit],
  limits: [LegLimits],
  loading: Loading,
) {
  require are_fuel_limits(ship, route, visits, limits)
  require every i, leg in limits { leg.has_her_rooms(ship, route, visits, i) }
  require loading.is_fueled(ship, route, visits), loading.is_within(limits)
  claim loading.is_safe(ship, route, visits)
}

pub proof fn fuel_step(ship: Ship, visits: [Visit], loading: Loading, at: Int) {
  require 0 <= at < visits.size, loading.bought.size == visits.size
  claim loading.fuel_after(ship, visits, at + 1)
    == loading.fuel_after(ship, visits, at)
      - (visits[at].sea_fuel + visits[at].port_fuel)
      + loading.bought[at]
}
