// Round-numbered inputs that the tests share, and vary.
import json
import ./chart { Distance, Port }
import ./inquiry { Cargo, Request }
import ./protocol { Command }
import ./ship { Ship, Speed }
import ./units { GivenTime, Knots, Price, Time, TonnesPerDay, WorkRate }

// A time in February 2027, such as "01T06:00".
pub fn february(day_and_time: Str) -> GivenTime {
  Time.read("2027-02-{day_and_time}:00Z") else panic("that's a time")
}

pub const slow: Speed = Speed { knots: 10, ballast_fuel_per_day: 15, laden_fuel_per_day: 20 }
pub const fast: Speed = Speed { knots: 12.5, ballast_fuel_per_day: 30, laden_fuel_per_day: 40 }

// She can carry 60,000 tonnes of cargo and fuel, and then draws 13 metres.
pub fn aurora() -> Ship {
  Ship {
    name: "Aurora",
    open_port: "Dakar",
    open_at: february("01T00:00"),
    deadweight: 60_500,
    stores: 500,
    summer_draft: 13,
    ballast_draft: 7,
    tonnes_per_cm: 60,
    fuel_capacity: 2_000,
    fuel_reserve: 100,
    fuel_aboard: 500,
    fuel_aboard_price: 550,
    port_fuel_per_day: 3,
    speeds: [slow, fast],
  }
}

pub const example_request: Str = embed "../examples/soybeans.json"

// That request without Borealis: soybeans from Santos to Qingdao, for Aurora, who's open in Dakar
// and can stop for fuel at Singapore. At 10 knots she sails 240 miles a day, so each leg takes a
// whole number of days.
pub fn example() -> Request {
  :estimate(request) = json.decode<Command>(example_request) else panic("it's a request")
  Request { ..request, ships: [request.ships[0]] }
}

// The example with a second fuel stop, halfway to Singapore, and no keel clearance at Santos.
pub fn example_with_durban() -> Request {
  var request = example()
  request.ports[1].keel_clearance = 0
  durban = Port { name: "Durban", depth: 15, dues: 9_000, fuel_price: 650, fuel_stop_hours: 24 }
  request.ports.insert(3, durban)
  request.distances.insert(2, Distance { from: "Santos", to: "Durban", miles: 4_800 })
  request.distances.insert(3, Distance { from: "Durban", to: "Singapore", miles: 4_800 })
  request
}

// The example on a coast 650 miles long, with twelve fuel stops along it and twelve speeds.
pub fn coastal() -> Request {
  var request = example()
  request.cargo.min_tonnes = 30_000
  request.ports = request.ports[..3] + List.filled_by(12, i => Port {
    name: "F{i + 1}",
    depth: 20,
    dues: 4_000,
    fuel_price: Price(510 + 10 * i),
    fuel_stop_hours: 12,
  })

  mile_of = [0, 325, 650] + List.filled_by(12, i => 50 * (i + 1))
  request.distances = []
  for i, from in request.ports {
    for k, to in request.ports[..i] {
      miles = (mile_of[i] - mile_of[k]).abs()
      request.distances.push(Distance { from: from.name, to: to.name, miles })
    }
  }

  request.ships[0].open_at = february("09T00:00")
  request.ships[0].speeds = List.filled_by(12, k => Speed {
    knots: Knots.units(1_000 + 50 * k),
    ballast_fuel_per_day: TonnesPerDay(15 + 2 * k),
    laden_fuel_per_day: TonnesPerDay(20 + 2 * k),
  })

  request
}

// The same cargo, whose stays go by these rates alone.
pub fn with_rates(take request: Request, load: WorkRate, discharge: WorkRate) -> Request {
  request.cargo = Cargo {
    ..request.cargo,
    load_tonnes_per_day: load,
    load_hours: 0,
    discharge_tonnes_per_day: discharge,
    discharge_hours: 0,
  }

  request
}

// It's loaded at 8,000 tonnes a day plus 12 hours, and discharged at 10,000 a day.
pub fn with_typical_rates(request: Request) -> Request {
  var changed = with_rates(request, 8_000, 10_000)
  changed.cargo.load_hours = 12
  changed
}

pub fn change_port(edit request: Request, name: Str, change: fn(edit Port)) {
  for edit port in request.ports {
    if port.name == name { change(edit port) }
  }
}
