// Checks a finished estimate against what the broker supplied. It trusts none of the search's
// figures, and looks up each port, distance and speed for itself.
import ./accounts { Item }
import ./chart { Port }
import ./estimate { Call, Estimate }
import ./inquiry { Cargo, Inquiry }
import ./rules
import ./ship { Ship }
import ./units { minutes_per_day, Metres, Tonnes, TonnesPerDay, Usd, WorkRate }

pub fn is_sound(inquiry: Inquiry, ship: Ship, estimate: Estimate) -> Bool {
  // It passes every estimate that keeps the rules, and no other.
  claim result == rules.are_kept(inquiry, ship, estimate)

  is_the_voyage(inquiry.cargo, ship, estimate)
    and fits_her_holds(inquiry.cargo, ship, estimate)
    and is_safe(inquiry, ship, estimate)
    and is_charged_right(inquiry, ship, estimate)
}

fn is_safe(inquiry: Inquiry, ship: Ship, estimate: Estimate) -> Bool {
  proved require rules.is_the_voyage(inquiry.cargo, ship, estimate)
  claim result
    == (rules.can_be_sailed(inquiry, ship, estimate)
      and rules.keeps_window(inquiry.cargo, estimate.calls)
      and rules.keeps_reserve(inquiry, ship, estimate.calls)
      and rules.stays_afloat(inquiry, ship, estimate))

  cargo = inquiry.cargo
  calls = estimate.calls
  var carried = 0
  for i, call in calls {
    invariant i == calls.size
      or carried == if rules.arrives_laden(calls, i) { estimate.cargo_tonnes } else { 0 }

    if i > 0 and not follows(inquiry, ship, calls[i - 1], call, is_laden: carried > 0) {
      return false
    }

    port = inquiry.chart.port(call.port)
    if not keeps_time(cargo, estimate.cargo_tonnes, port, call)
        or not keeps_reserve(ship, port, call) {
      return false
    }

    if not floats(ship, port, carried + call.fuel_on_arrival, call.draft_on_arrival) {
      return false
    }

    if port.fuel_first and not has_room(ship, port, carried, call) { return false }
    if call.purpose is :load { carried = estimate.cargo_tonnes }
    if call.purpose is :discharge { carried = 0 }
    if not floats(ship, port, carried + call.fuel_on_departure, call.draft_on_departure) {
      return false
    }
  }

  true
}

// She starts as the broker described her, loads the cargo, and ends by discharging it.
fn is_the_voyage(cargo: Cargo, ship: Ship, estimate: Estimate) -> Bool {
  claim result == rules.is_the_voyage(cargo, ship, estimate)

  calls = estimate.calls
  [first, .., last] = calls else return false
  load_at = calls.find_where(call => call.purpose is :load) else return false

  (first.purpose is :open and first.port == ship.open_port)
    and (first.miles == 0 and first.sea_fuel == 0)
    and (first.arrives == ship.open_at and first.fuel_on_arrival == ship.fuel_aboard)
    and calls[load_at].port == cargo.load_port
    and (last.purpose is :discharge and last.port == cargo.discharge_port and last.fuel_bought == 0)
    and cargo.min_tonnes <= estimate.cargo_tonnes <= cargo.max_tonnes
    and every i in 1..calls.size - 1 { i == load_at or calls[i].purpose is :fuel }
}

fn fits_her_holds(cargo: Cargo, ship: Ship, estimate: Estimate) -> Bool {
  claim result == rules.fits_her_holds(cargo, ship, estimate)

  factor = cargo.stowage_factor else return estimate.hold_tonnes is none
  capacity = ship.hold_capacity else return estimate.hold_tonnes is none
  most = capacity * 100 / factor.units
  estimate.hold_tonnes == most and estimate.cargo_tonnes <= most
}

// The leg between two calls allows enough time and fuel, at one of the ship's own speeds.
fn follows(inquiry: Inquiry, ship: Ship, from: Call, to: Call, is_laden: Bool) -> Bool {
  claim result == rules.is_real_leg(inquiry, ship, from, to, is_laden)

  minutes = to.arrives.minutes - from.departs.minutes
  inquiry.chart.miles_between(from.port, to.port) == to.miles
    and minutes * to.knots.units >= to.miles * 60 * 100
    and to.fuel_on_arrival == from.fuel_on_departure - to.sea_fuel
    and ship.speeds.any(speed => {
      per_day = if is_laden { speed.laden_fuel_per_day } else { speed.ballast_fuel_per_day }
      speed.knots == to.knots and lasts(to.sea_fuel, per_day, minutes)
    })
}

fn lasts(tonnes: Int, per_day: TonnesPerDay, minutes: Int) -> Bool {
  tonnes * 100 * minutes_per_day >= per_day.units * minutes
}

fn keeps_time(cargo: Cargo, tonnes: Tonnes, port: Port, call: Call) -> Bool {
  window = cargo.loading_window
  hours: Int = match call.purpose {
    :open => 0
    :fuel => port.fuel_stop_hours else return false
    :load => cargo.load_hours + hours_at(cargo.load_tonnes_per_day, tonnes)
    :discharge => cargo.discharge_hours + hours_at(cargo.discharge_tonnes_per_day, tonnes)
  }

  call.arrives.minutes <= call.starts.minutes
    and call.departs == call.starts.plus(hours * 60)
    and (call.purpose is not :load
      or window.opens.minutes <= call.starts.minutes <= window.closes.minutes)
}

fn hours_at(per_day: WorkRate?, tonnes: Tonnes) -> Int {
  claim result == rules.working_hours(tonnes, per_day)

  (tonnes * 24).ceil_div(per_day else return 0)
}

// Her fuel is lowest just before she takes more, or else as she leaves.
fn keeps_reserve(ship: Ship, port: Port, call: Call) -> Bool {
  unfueled = call.fuel_on_arrival - call.port_fuel
  lowest = if port.fuel_first {
    min(call.fuel_on_arrival, call.fuel_on_departure)
  } else {
    unfueled
  }

  lowest >= ship.fuel_reserve
    and lasts(call.port_fuel, ship.port_fuel_per_day, call.departs.minutes - call.arrives.minutes)
    and call.fuel_on_departure == unfueled + call.fuel_bought
    and call.fuel_on_departure <= ship.fuel_capacity
    and (call.fuel_bought == 0 or port.fuel_price is not none)
}

// Whether she can take all that she buys as she arrives, with that much cargo aboard.
fn has_room(ship: Ship, port: Port, carried: Int, call: Call) -> Bool {
  proved require carried >= 0
  claim result
    == (call.fuel_on_arrival + call.fuel_bought <= ship.fuel_capacity
      and rules.can_lie_at(ship, port, carried + call.fuel_on_arrival + call.fuel_bought))

  fuel = call.fuel_on_arrival + call.fuel_bought
  fuel <= ship.fuel_capacity
    and carried + fuel <= ship.max_load()
    and ship.draft(carried + fuel) + port.keel_clearance <= port.depth
}

fn floats(ship: Ship, port: Port, load: Int, draft: Metres) -> Bool {
  claim result == (load >= 0 and rules.floats(ship, port, load, draft))
  claim if result {
    load + ship.stores <= ship.deadweight
      and ship.draws_at_most(load, port.depth.units - port.keel_clearance.units)
  }

  0 <= load <= ship.max_load()
    and draft == ship.draft(load)
    and draft + port.keel_clearance <= port.depth
}

// Works out the items again, from the calls that the broker is shown.
fn is_charged_right(inquiry: Inquiry, ship: Ship, estimate: Estimate) -> Bool {
  claim result == rules.charges_the_voyage(inquiry, ship, estimate)

  last = estimate.calls.last() else return false
  rate = inquiry.cargo.freight_per_tonne
  freight: Usd = rate * estimate.cargo_tonnes
  commission = (freight * inquiry.cargo.commission_percent.units).div(100 * 100, :half_up)
  var items: List<Item> = [
    Item { kind: :freight, tonnes: estimate.cargo_tonnes, price: rate, amount: freight },
    Item { kind: :commission, amount: -commission },
  ]

  for i, call in estimate.calls {
    invariant items
      == rules.cargo_items(inquiry.cargo, estimate.cargo_tonnes)
        + rules.call_items(inquiry, estimate.cargo_tonnes, estimate.calls[..i])

    items.append(
      charges_at(inquiry.cargo, estimate.cargo_tonnes, inquiry.chart.port(call.port), call)
    )
  }

  tonnes = Tonnes.of(ship.fuel_aboard - last.fuel_on_departure) else return false
  if tonnes > 0 {
    price = ship.fuel_aboard_price
    items.push(Item { kind: :fuel_from_tanks, tonnes, price, amount: -(price * tonnes) })
  }

  estimate.accounts.items == items
    and estimate.accounts.minutes == last.departs.minutes - ship.open_at.minutes
}

fn charges_at(cargo: Cargo, carried: Tonnes, port: Port, call: Call) -> List<Item> {
  claim result == rules.port_items(cargo, carried, port, call.purpose, call.fuel_bought)

  var items = List<Item>()
  if call.purpose is not :open {
    items.push(Item { kind: :port_dues, port: port.name, amount: -port.dues })
  }

  price_to_handle = if call.purpose is :load {
    cargo.load_cost_per_tonne
  } else {
    cargo.discharge_cost_per_tonne
  }

  if call.purpose is :load | :discharge and price_to_handle > 0 {
    items.push(Item {
      kind: :cargo_handling,
      port: port.name,
      tonnes: carried,
      price: price_to_handle,
      amount: -(price_to_handle * carried),
    })
  }

  tonnes = call.fuel_bought
  if tonnes > 0 {
    price = port.fuel_price else panic("keeps_reserve has checked that she can buy fuel here")
    items.push(Item {
      kind: :fuel_bought,
      port: port.name,
      tonnes,
      price,
      amount: -(price * tonnes),
    })
  }

  items
}
