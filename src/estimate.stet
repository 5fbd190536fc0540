// One way to make the voyage, and the workings that the broker is shown for it.
import ./accounts { itemize, stop_items, Accounts }
import ./bands { Band }
import ./inquiry { Cargo, Inquiry }
import ./loading { best_loading, fuel_step, Loading }
import ./route { is_whole, Purpose, Stop }
import ./rules
import ./ship { Ship }
import ./timetable { has_length, is_timetable, keeps_window, timetable, Pace, Visit }
import ./units { Knots, Metres, Miles, Name, Time, Tonnes }
import ./unsuitable { Setback }

pub data Plan { visits: List<Visit>, loading: Loading, accounts: Accounts }

// The most profitable plan on this route at this pace, for a cargo in this band.
pub fn plan_voyage(inquiry: Inquiry, ship: Ship, route: [Stop], pace: Pace, band: Band) -> Plan
    fails Setback {
  proved require is_whole(route)
  claim if succeeds { is_plan_for(inquiry, ship, route, pace, band, result) }
  claim never panics

  visits = timetable(ship, route, pace, band, inquiry.cargo.loading_window)
    else fail Setback { reason: :misses_window }

  loading = best_loading(inquiry.cargo, band, ship, route, visits)
  Plan.new(inquiry.cargo, ship, route, visits, loading)
}

// It keeps the window, its loading is safe and in the band, and its accounts are right.
pub spec fn is_plan_for(
  inquiry: Inquiry,
  ship: Ship,
  route: [Stop],
  pace: Pace,
  band: Band,
  plan: Plan,
) -> Bool {
  is_timetable(ship, route, pace, band, plan.visits)
    and plan.loading.is_safe(ship, route, plan.visits)
    and band.least <= plan.loading.cargo <= band.most
    and plan.has_right_accounts(inquiry.cargo, ship, route)
    and every i, stop in route {
      if stop.purpose is :load { keeps_window(plan.visits[i], inquiry.cargo.loading_window) }
    }
}

// Works out the accounts for this timetable and loading.
pub fn Plan.new(
  cargo: Cargo,
  ship: Ship,
  route: [Stop],
  take visits: List<Visit>,
  take loading: Loading,
) -> Plan {
  proved require is_whole(route) and loading.is_fueled(ship, route, visits)
  proved require has_length(ship, visits)
  claim result.visits == old visits and result.loading == old loading
  claim result.has_right_accounts(cargo, ship, route)
  claim never panics

  burned = visits.sum(visit => visit.sea_fuel + visit.port_fuel)
  items = itemize(cargo, ship, route, loading, Tonnes(burned - loading.bought.sum()))
  minutes = visits[visits.size - 1].departs.minutes - ship.open_at.minutes
  Plan { visits, loading, accounts: Accounts.new(items, minutes) }
}

pub spec fn Plan.has_right_accounts(self, cargo: Cargo, ship: Ship, route: [Stop]) -> Bool {
  if @visits.size != route.size or @loading.bought.size != route.size { return false }
  last = @visits.last() else return false
  from_tanks =
    Tonnes.of(ship.fuel_aboard - @loading.fuel_after(ship, @visits, route.size)) else return false

  @accounts.minutes == last.departs.minutes - ship.open_at.minutes
    and @accounts.items
      == rules.cargo_items(cargo, @loading.cargo)
        + stop_items(cargo, route, @loading, route.size)
        + rules.tank_items(ship, from_tanks)
}

pub data Estimate {
  cargo_tonnes: Tonnes,
  hold_tonnes: Int? = none,  // only for a cargo with a stowage factor
  accounts: Accounts,
  calls: List<Call>,
}

// A port of the voyage, and the leg that leads to it.
pub data Call {
  port: Name,
  purpose: Purpose,
  miles: Miles,
  knots: Knots,
  arrives: Time,
  starts: Time,
  departs: Time,
  sea_fuel: Tonnes,
  fuel_on_arrival: Tonnes,
  port_fuel: Tonnes,
  fuel_bought: Tonnes,
  fuel_on_departure: Tonnes,
  draft_on_arrival: Metres,
  draft_on_departure: Metres,
}

pub fn Plan.write_up(self, ship: Ship, route: [Stop], hold_tonnes: Int?) -> Estimate {
  proved require is_whole(route) and @loading.is_safe(ship, route, @visits)
  claim @is_shown_by(ship, route, result) and result.hold_tonnes == hold_tonnes
  claim never panics

  var calls = List<Call>(), fuel = ship.fuel_aboard, cargo: Tonnes = 0
  for i, stop in route {
    invariant calls.size == i and fuel == @loading.fuel_after(ship, @visits, i)
    invariant i == route.size or cargo == @loading.cargo_if(route[i].is_laden)
    invariant every k, call in calls { @is_shown_at(ship, route, k, call) }

    proof fuel_step(ship, @visits, @loading, i)
    visit = @visits[i]
    fuel_on_arrival = Tonnes(fuel - visit.sea_fuel)
    draft_on_arrival = ship.draft(cargo + fuel_on_arrival)
    fuel = Tonnes(fuel_on_arrival - visit.port_fuel + @loading.bought[i])
    match stop.purpose {
      :load => cargo = @loading.cargo
      :discharge => cargo = 0
      :open | :fuel => {}
    }

    calls.push(Call {
      port: stop.port.name,
      purpose: stop.purpose,
      miles: stop.miles,
      knots: visit.knots,
      arrives: visit.arrives,
      starts: visit.starts,
      departs: visit.departs,
      sea_fuel: Tonnes(visit.sea_fuel),
      fuel_on_arrival,
      port_fuel: Tonnes(visit.port_fuel),
      fuel_bought: @loading.bought[i],
      fuel_on_departure: fuel,
      draft_on_arrival,
      draft_on_departure: ship.draft(cargo + fuel),
    })
  }

  Estimate { cargo_tonnes: @loading.cargo, hold_tonnes, accounts: @accounts, calls }
}

pub spec fn Plan.is_shown_by(self, ship: Ship, route: [Stop], estimate: Estimate) -> Bool {
  estimate.cargo_tonnes == @loading.cargo
    and estimate.accounts == @accounts
    and estimate.calls.size == route.size
    and every i, call in estimate.calls { @is_shown_at(ship, route, i, call) }
}

pub spec fn Plan.is_shown_at(self, ship: Ship, route: [Stop], at: Int, call: Call) -> Bool {
  stop = route.get(at) else return false
  visit = @visits.get(at) else return false
  bought = @loading.bought.get(at) else return false
  load_in = @loading.cargo_if(stop.is_laden) + call.fuel_on_arrival
  load_out = @loading.cargo_if(stop.leaves_laden()) + call.fuel_on_departure

  (call.port == stop.port.name and call.purpose == stop.purpose and call.miles == stop.miles)
    and (call.arrives == visit.arrives and call.starts == visit.starts)
    and (call.departs == visit.departs and call.knots == visit.knots)
    and (call.sea_fuel == visit.sea_fuel and call.port_fuel == visit.port_fuel)
    and call.fuel_bought == bought
    and call.fuel_on_arrival == @loading.fuel_after(ship, @visits, at) - visit.sea_fuel
    and call.fuel_on_departure == @loading.fuel_after(ship, @visits, at + 1)
    and rules.floats(ship, stop.port.value, load_in, call.draft_on_arrival)
    and rules.floats(ship, stop.port.value, load_out, call.draft_on_departure)
}
