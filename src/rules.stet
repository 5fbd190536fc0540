// What a broker is promised of an estimate. These rules read only what she supplied and what she's
// shown, and share no arithmetic with the search or the audit.
import ./accounts { Item }
import ./chart { Port }
import ./estimate { Call, Estimate }
import ./inquiry { Cargo, Inquiry }
import ./route { Purpose }
import ./ship { Ship }
import ./units { Metres, Tonnes, TonnesPerDay, Usd, WorkRate }

pub spec fn are_kept(inquiry: Inquiry, ship: Ship, estimate: Estimate) -> Bool {
  is_the_voyage(inquiry.cargo, ship, estimate)
    and fits_her_holds(inquiry.cargo, ship, estimate)
    and can_be_sailed(inquiry, ship, estimate)
    and keeps_window(inquiry.cargo, estimate.calls)
    and keeps_reserve(inquiry, ship, estimate.calls)
    and stays_afloat(inquiry, ship, estimate)
    and charges_the_voyage(inquiry, ship, estimate)
}

// Whether she has the cargo aboard when she arrives for that call.
pub spec fn arrives_laden(calls: [Call], at: Int) -> Bool {
  any i, call in calls { i < at and call.purpose is :load }
}

// She starts as the broker described her, loads the cargo once, and ends by discharging it. She
// buys no fuel at that last call.
pub spec fn is_the_voyage(cargo: Cargo, ship: Ship, estimate: Estimate) -> Bool {
  calls = estimate.calls
  [first, .., last] = calls else return false

  (first.purpose is :open and first.miles == 0 and first.sea_fuel == 0)
    and (first.arrives == ship.open_at and first.fuel_on_arrival == ship.fuel_aboard)
    and (last.purpose is :discharge and last.fuel_bought == 0)
    and cargo.min_tonnes <= estimate.cargo_tonnes <= cargo.max_tonnes
    and every i, call in calls {
      match call.purpose {
        :open => call.port == ship.open_port and i == 0
        :fuel => true
        :load => call.port == cargo.load_port and not arrives_laden(calls, i)
        :discharge =>
          call.port == cargo.discharge_port and arrives_laden(calls, i) and i == calls.size - 1
      }
    }
}

// The cargo fits, and if its bulk matters, `hold_tonnes` is the most that would.
pub spec fn fits_her_holds(cargo: Cargo, ship: Ship, estimate: Estimate) -> Bool {
  holds_take(cargo, ship, estimate.cargo_tonnes)
    and is_hold_tonnes(cargo, ship, estimate.hold_tonnes)
}

// An inquiry with a stowage factor has a capacity for every ship.
pub spec fn holds_take(cargo: Cargo, ship: Ship, tonnes: Int) -> Bool {
  factor = cargo.stowage_factor else return true
  capacity = ship.hold_capacity else return true
  tonnes * factor.units <= capacity * 100
}

pub spec fn is_hold_tonnes(cargo: Cargo, ship: Ship, shown: Int?) -> Bool {
  most = shown else return cargo.stowage_factor is none or ship.hold_capacity is none
  holds_take(cargo, ship, most) and not holds_take(cargo, ship, most + 1)
}

// Each time and each amount of fuel follows from the one before it. Without this, an estimate
// could keep the window and the reserve just by saying so.
pub spec fn can_be_sailed(inquiry: Inquiry, ship: Ship, estimate: Estimate) -> Bool {
  calls = estimate.calls
  (every call in calls { is_real_stay(inquiry, ship, estimate.cargo_tonnes, call) })
    and every i in 1..calls.size {
      is_real_leg(inquiry, ship, calls[i - 1], calls[i], arrives_laden(calls, i))
    }
}

pub spec fn is_real_leg(
  inquiry: Inquiry,
  ship: Ship,
  from: Call,
  to: Call,
  is_laden: Bool,
) -> Bool {
  minutes = to.arrives.minutes - from.departs.minutes
  inquiry.chart.miles_between(from.port, to.port) == to.miles
    and minutes * to.knots.units >= to.miles * 60 * 100
    and to.fuel_on_arrival == from.fuel_on_departure - to.sea_fuel
    and any speed in ship.speeds {
      per_day = if is_laden { speed.laden_fuel_per_day } else { speed.ballast_fuel_per_day }
      speed.knots == to.knots and lasts(to.sea_fuel, per_day, minutes)
    }
}

pub spec fn is_real_stay(inquiry: Inquiry, ship: Ship, tonnes: Tonnes, call: Call) -> Bool {
  port = inquiry.chart.described(call.port) else return false
  hours = hours_for(call.purpose, inquiry.cargo, tonnes, port) else return false

  call.arrives.minutes <= call.starts.minutes
    and call.departs.minutes == call.starts.minutes + hours * 60
    and lasts(call.port_fuel, ship.port_fuel_per_day, call.departs.minutes - call.arrives.minutes)
    and call.fuel_on_departure == call.fuel_on_arrival - call.port_fuel + call.fuel_bought
    and call.fuel_on_departure <= ship.fuel_capacity
    and (not port.fuel_first or call.fuel_on_arrival + call.fuel_bought <= ship.fuel_capacity)
    and (call.fuel_bought == 0 or port.fuel_price is not none)
}

// How long a call takes with that much cargo, or none if the port doesn't take calls just for fuel.
pub spec fn hours_for(purpose: Purpose, cargo: Cargo, tonnes: Int, port: Port) -> Int? {
  match purpose {
    :open => 0
    :fuel => port.fuel_stop_hours
    :load => load_hours(cargo, tonnes)
    :discharge => discharge_hours(cargo, tonnes)
  }
}

pub spec fn load_hours(cargo: Cargo, tonnes: Int) -> Int {
  working_hours(tonnes, cargo.load_tonnes_per_day) + cargo.load_hours
}

pub spec fn discharge_hours(cargo: Cargo, tonnes: Int) -> Int {
  working_hours(tonnes, cargo.discharge_tonnes_per_day) + cargo.discharge_hours
}

// A part of an hour counts as a whole one.
pub spec fn working_hours(tonnes: Int, per_day: WorkRate?) -> Int {
  rate = per_day else return 0
  (tonnes * 24 + rate - 1) / rate
}

spec fn lasts(tonnes: Int, per_day: TonnesPerDay, minutes: Int) -> Bool {
  tonnes * 100 * 24 * 60 >= per_day.units * minutes
}

pub spec fn keeps_window(cargo: Cargo, calls: [Call]) -> Bool {
  window = cargo.loading_window
  every call in calls {
    if call.purpose is :load {
      call.arrives.minutes <= window.closes.minutes
        and window.opens.minutes <= call.starts.minutes <= window.closes.minutes
    }
  }
}

pub spec fn keeps_reserve(inquiry: Inquiry, ship: Ship, calls: [Call]) -> Bool {
  every call in calls { keeps_reserve_at(inquiry, ship, call) }
}

// She has it as she arrives, and at the end of her stay. What she buys counts toward the second
// only if it comes first.
pub spec fn keeps_reserve_at(inquiry: Inquiry, ship: Ship, call: Call) -> Bool {
  port = inquiry.chart.described(call.port) else return false
  delivered = if port.fuel_first { call.fuel_bought } else { 0 }
  call.fuel_on_arrival >= ship.fuel_reserve
    and call.fuel_on_arrival + delivered - call.port_fuel >= ship.fuel_reserve
}

// She's never too heavy, or too deep for a port, as she arrives, as she takes fuel that comes
// first, or as she leaves.
pub spec fn stays_afloat(inquiry: Inquiry, ship: Ship, estimate: Estimate) -> Bool {
  every i, call in estimate.calls {
    cargo_in = if arrives_laden(estimate.calls, i) { estimate.cargo_tonnes } else { 0 }
    cargo_out = match call.purpose {
      :load => estimate.cargo_tonnes
      :discharge => 0
      :open | :fuel => cargo_in
    }

    inquiry.chart.described(call.port) is some(port)
      and floats(ship, port, cargo_in + call.fuel_on_arrival, call.draft_on_arrival)
      and (not port.fuel_first
        or can_lie_at(ship, port, cargo_in + call.fuel_on_arrival + call.fuel_bought))
      and floats(ship, port, cargo_out + call.fuel_on_departure, call.draft_on_departure)
  }
}

pub spec fn floats(ship: Ship, port: Port, load: Int, shown_draft: Metres) -> Bool {
  load + ship.stores <= ship.deadweight
    and ship.draws_at_most(load, shown_draft.units)
    and not ship.draws_at_most(load, shown_draft.units - 1)
    and shown_draft.units + port.keel_clearance.units <= port.depth.units
}

// No draft is shown for this load.
pub spec fn can_lie_at(ship: Ship, port: Port, load: Int) -> Bool {
  load + ship.stores <= ship.deadweight
    and ship.draws_at_most(load, port.depth.units - port.keel_clearance.units)
}

// The accounts are for this voyage. They have each of its items, at the broker's prices and in the
// order that she sails it, and no others, and they cover just the time that it takes.
pub spec fn charges_the_voyage(inquiry: Inquiry, ship: Ship, estimate: Estimate) -> Bool {
  last = estimate.calls.last() else return false
  from_tanks = Tonnes.of(ship.fuel_aboard - last.fuel_on_departure) else return false
  estimate.accounts.minutes == last.departs.minutes - ship.open_at.minutes
    and estimate.accounts.items
      == cargo_items(inquiry.cargo, estimate.cargo_tonnes)
        + call_items(inquiry, estimate.cargo_tonnes, estimate.calls)
        + tank_items(ship, from_tanks)
}

// Half a cent of commission rounds up.
pub spec fn cargo_items(cargo: Cargo, tonnes: Tonnes) -> [Item] {
  price = cargo.freight_per_tonne
  freight_cents = tonnes * price.units
  commission_cents = (freight_cents * cargo.commission_percent.units + 5_000) / 10_000
  [
    Item { kind: :freight, tonnes, price, amount: Usd.units(freight_cents) },
    Item { kind: :commission, amount: Usd.units(-commission_cents) },
  ]
}

pub spec fn call_items(inquiry: Inquiry, tonnes: Tonnes, calls: [Call]) -> [Item] {
  calls.flat_map(
    call => port_items(
      inquiry.cargo,
      tonnes,
      inquiry.chart.described(call.port),
      call.purpose,
      call.fuel_bought,
    )
  )
}

// Her dues, the handling of that many tonnes of cargo, and the fuel that she has bought.
pub spec fn port_items(
  cargo: Cargo,
  tonnes: Tonnes,
  described: Port?,
  purpose: Purpose,
  bought: Tonnes,
) -> [Item] {
  port = described else return []
  price = port.fuel_price
  dues = Item { kind: :port_dues, port: port.name, amount: -port.dues }
  amount = Usd.units(-bought * (price?.units else 0))
  fuel = Item { kind: :fuel_bought, port: port.name, tonnes: bought, price, amount }
  (if purpose is :open { [] } else { [dues] })
    + handling_items(cargo, tonnes, port, purpose)
    + if bought == 0 { [] } else { [fuel] }
}

spec fn handling_items(cargo: Cargo, tonnes: Tonnes, port: Port, purpose: Purpose) -> [Item] {
  if purpose is :open | :fuel { return [] }
  price = if purpose is :load { cargo.load_cost_per_tonne } else { cargo.discharge_cost_per_tonne }
  if price == 0 { return [] }
  amount = Usd.units(-tonnes * price.units)
  [Item { kind: :cargo_handling, port: port.name, tonnes, price, amount }]
}

pub spec fn tank_items(ship: Ship, tonnes: Tonnes) -> [Item] {
  if tonnes == 0 { return [] }
  price = ship.fuel_aboard_price
  [Item { kind: :fuel_from_tanks, tonnes, price, amount: Usd.units(-tonnes * price.units) }]
}

// The rest are harms that those rules have to prevent, so they fail if a rule is ever loosened.

// Counting from the day she's open, what she burns never eats into her reserve before more has come
// aboard, at sea or in port. This doesn't rely on the running totals that the estimate shows.
pub proof fn never_runs_short(inquiry: Inquiry, ship: Ship, estimate: Estimate, at: Int) {
  require are_kept(inquiry, ship, estimate), 0 <= at < estimate.calls.size

  spec call = estimate.calls[at]
  spec earlier = estimate.calls[..at]
  spec arriving = ship.fuel_aboard + bought_in(earlier) - burned_in(earlier) - call.sea_fuel
  spec comes_first =
    inquiry.chart.described(call.port)?.fuel_first == true and call.purpose is not :discharge
  claim arriving >= ship.fuel_reserve
  claim arriving + (if comes_first { call.fuel_bought } else { 0 }) - call.port_fuel
    >= ship.fuel_reserve

  fuel_adds_up(inquiry, ship, estimate, at)
}

// However a port delivers, no barge spills fuel, overloads her or puts her on the bottom. This too
// counts from the day she's open.
pub proof fn can_take_each_delivery(inquiry: Inquiry, ship: Ship, estimate: Estimate, at: Int) {
  require are_kept(inquiry, ship, estimate), 0 <= at < estimate.calls.size

  spec call = estimate.calls[at]
  spec unburned = ship.fuel_aboard
    + bought_in(estimate.calls[..at + 1])
    - burned_in(estimate.calls[..at])
    - call.sea_fuel
  claim inquiry.chart.described(call.port) is some(port) and {
    fuel = if port.fuel_first { unburned } else { unburned - call.port_fuel }
    is_laden = arrives_laden(estimate.calls, if port.fuel_first { at } else { at + 1 })
    load = fuel
      + if is_laden and call.purpose is not :discharge { estimate.cargo_tonnes } else { 0 }
    fuel <= ship.fuel_capacity
      and load + ship.stores <= ship.deadweight
      and ship.draws_at_most(load, port.depth.units - port.keel_clearance.units)
  }

  fuel_adds_up(inquiry, ship, estimate, at)
}

// No fuel is free, and none is charged twice.
pub proof fn pays_for_what_she_burns(inquiry: Inquiry, ship: Ship, estimate: Estimate) {
  require are_kept(inquiry, ship, estimate)
  claim fuel_charged(estimate.accounts.items) == burned_in(estimate.calls)

  fuel_adds_up(inquiry, ship, estimate, estimate.calls.size - 1)
  purchases_are_charged(inquiry, estimate.cargo_tonnes, estimate.calls)
}

// No ship of an inquiry gets past the rule about her holds by having no capacity.
pub proof fn never_overfills_her_holds(inquiry: Inquiry, ship: Ship, estimate: Estimate) {
  require inquiry.ships.has(ship), are_kept(inquiry, ship, estimate)
  claim if inquiry.cargo.stowage_factor is some(factor) {
    ship.hold_capacity is some(capacity) and estimate.cargo_tonnes * factor.units <= capacity * 100
  }
}

// At a rate, she's in port for long enough to work the cargo that's shown, and not an hour more.
pub proof fn stays_for_her_own_cargo(inquiry: Inquiry, ship: Ship, estimate: Estimate, call: Call) {
  require are_kept(inquiry, ship, estimate),
    estimate.calls.has(call),
    call.purpose is :load | :discharge

  spec cargo = inquiry.cargo
  spec per_day = if call.purpose is :load {
    cargo.load_tonnes_per_day
  } else {
    cargo.discharge_tonnes_per_day
  }

  spec given = if call.purpose is :load { cargo.load_hours } else { cargo.discharge_hours }
  spec at_work = call.departs.minutes - call.starts.minutes - given * 60
  claim if per_day is some(rate) {
    (at_work - 60) * rate < estimate.cargo_tonnes * 24 * 60 <= at_work * rate
  } else {
    at_work == 0
  }
}

// Each tonne that's shown pays once to be loaded, and once to be discharged.
pub proof fn pays_to_handle_each_tonne(inquiry: Inquiry, ship: Ship, estimate: Estimate) {
  require are_kept(inquiry, ship, estimate)
  claim handling_charged(estimate.accounts.items)
    == estimate.cargo_tonnes * inquiry.cargo.load_cost_per_tonne.units
      + estimate.cargo_tonnes * inquiry.cargo.discharge_cost_per_tonne.units

  handling_adds_up(inquiry, ship, estimate, estimate.calls.size)
}

spec fn handling_charged(items: [Item]) -> Int {
  items.sum(item => if item.kind is :cargo_handling { -item.amount.units } else { 0 })
}

proof fn handling_adds_up(inquiry: Inquiry, ship: Ship, estimate: Estimate, calls: Int) {
  require is_the_voyage(inquiry.cargo, ship, estimate), 0 <= calls <= estimate.calls.size
  require every call in estimate.calls { inquiry.chart.described(call.port) is not none }

  spec tonnes = estimate.cargo_tonnes
  claim handling_charged(call_items(inquiry, tonnes, estimate.calls[..calls]))
    == (if arrives_laden(estimate.calls, calls) {
      tonnes * inquiry.cargo.load_cost_per_tonne.units
    } else {
      0
    })
      + (if calls == estimate.calls.size {
        tonnes * inquiry.cargo.discharge_cost_per_tonne.units
      } else {
        0
      })

  if calls > 0 { handling_adds_up(inquiry, ship, estimate, calls - 1) }
}

spec fn bought_in(calls: [Call]) -> Int { calls.sum(call => call.fuel_bought) }
spec fn burned_in(calls: [Call]) -> Int { calls.sum(call => call.sea_fuel + call.port_fuel) }

spec fn fuel_charged(items: [Item]) -> Int {
  items.sum(item => if item.kind is :fuel_bought | :fuel_from_tanks {
    item.tonnes else 0
  } else {
    0
  })
}

proof fn fuel_adds_up(inquiry: Inquiry, ship: Ship, estimate: Estimate, at: Int) {
  require are_kept(inquiry, ship, estimate), 0 <= at < estimate.calls.size
  claim estimate.calls[at].fuel_on_departure
    == ship.fuel_aboard + bought_in(estimate.calls[..at + 1]) - burned_in(estimate.calls[..at + 1])

  if at > 0 { fuel_adds_up(inquiry, ship, estimate, at - 1) }
}

proof fn purchases_are_charged(inquiry: Inquiry, tonnes: Tonnes, calls: [Call]) {
  require every call in calls { inquiry.chart.described(call.port) is not none }
  claim fuel_charged(call_items(inquiry, tonnes, calls)) == bought_in(calls)

  if calls.size > 0 {
    purchases_are_charged(inquiry, tonnes, calls[..calls.size - 1])
  }
}
