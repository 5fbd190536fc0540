// When a ship reaches each port of a route, and what she burns. Time is rounded up to a whole
// minute and fuel to a whole tonne, so rounding never hides a late arrival or an empty tank.
import ./bands { Band }
import ./inquiry { Window }
import ./route { is_whole, Stop }
import ./ship { Ship, Speed }
import ./units {
  minutes_per_day, start_of_year_3000, HoursOrZero, Knots, Miles, Time, TonnesPerDay,
}

// A ship keeps one speed for the whole of each passage.
pub data Pace { ballast: Speed, laden: Speed }

// Tonnes of fuel, whether or not she could carry them. Waiting a thousand years burns less.
pub type Burn = Int where 0 <= it <= 1_000_000_000

pub data Visit {
  knots: Knots,    // on the leg that leads here
  sea_fuel: Burn,  // burned on that leg
  arrives: Time,
  starts: Time,  // later than `arrives` if she has to wait for the loading window
  departs: Time,
  port_fuel: Burn,  // burned from `arrives` to `departs`
}

// No voyage comes near this, which only serves to prove that sums of minutes can't overflow.
pub const max_minutes = 1_000_000_000

pub spec fn Visit.is_in_range(self) -> Bool {
  0 <= @arrives.minutes <= @starts.minutes <= @departs.minutes <= max_minutes
}

pub fn sailing_minutes(miles: Miles, knots: Knots) -> Int {
  // It's the first whole minute by which she has covered the distance.
  claim (result - 1) * knots.units < miles * 60 * 100 <= result * knots.units

  (miles * 60 * 100).ceil_div(knots.units)
}

pub fn fuel_burned(per_day: TonnesPerDay, minutes: Int) -> Int {
  // It's the fewest whole tonnes that last that long.
  claim (result - 1) * 100 * minutes_per_day
    < per_day.units * minutes
    <= result * 100 * minutes_per_day

  (per_day.units * minutes).ceil_div(100 * minutes_per_day)
}

// A visit for each stop, or none if she'd arrive after the loading window has closed.
pub fn timetable(
  ship: Ship,
  route: [Stop],
  pace: Pace,
  band: Band,
  window: Window,
) -> List<Visit>? {
  proved require is_whole(route)
  claim never panics
  claim if result is some(visits) {
    is_timetable(ship, route, pace, band, visits) and has_length(ship, visits)
  }

  claim if result is some(visits) {
    visits.size == route.size and every i, stop in route {
      if stop.purpose is :load { keeps_window(visits[i], window) }
    }
  }

  claim if result is some(visits) {
    every visit in visits { visit.is_in_range() }
  }

  var visits = List<Visit>(), now: Time = ship.open_at
  visits.reserve(route.size)
  for i, stop in route {
    invariant is_timetable(ship, route[..i], pace, band, visits)
    invariant now == if i == 0 { ship.open_at } else { visits[i - 1].departs }

    // No leg and stay take as long as four million minutes, so the time can't overflow.
    invariant ship.open_at.minutes <= now.minutes <= start_of_year_3000 + i * 4_000_000

    speed = if stop.is_laden { pace.laden } else { pace.ballast }
    per_day = if stop.is_laden { speed.laden_fuel_per_day } else { speed.ballast_fuel_per_day }
    at_sea = sailing_minutes(stop.miles, speed.knots)
    arrives = now.plus(at_sea)
    starts = if stop.purpose is :load { try loading_starts(arrives, window) } else { arrives }
    hours = hours_at(stop, band) else panic("she stops for fuel only where ships may")
    now = starts.plus(hours * 60)
    visits.push(Visit {
      knots: speed.knots,
      sea_fuel: fuel_burned(per_day, at_sea),
      arrives,
      starts,
      departs: now,
      port_fuel: fuel_burned(ship.port_fuel_per_day, now.minutes - arrives.minutes),
    })
  }

  visits
}

fn hours_at(stop: Stop, band: Band) -> HoursOrZero? {
  match stop.purpose {
    :open => 0
    :fuel => try stop.port.fuel_stop_hours
    :load => band.load_hours
    :discharge => band.discharge_hours
  }
}

// She sails as soon as she's open, and as soon as each stay ends.
pub spec fn is_timetable(
  ship: Ship,
  route: [Stop],
  pace: Pace,
  band: Band,
  visits: [Visit],
) -> Bool {
  visits.size == route.size and every i, visit in visits {
    sailed: Time = if i == 0 { ship.open_at } else { visits[i - 1].departs }
    is_visit(ship, route[i], pace, band, sailed, visit)
  }
}

// Daily earnings divide by the voyage's time, so that can't be nothing.
pub spec fn has_length(ship: Ship, visits: [Visit]) -> Bool {
  visits.last() is some(last) and last.departs.minutes > ship.open_at.minutes
}

spec fn is_visit(
  ship: Ship,
  stop: Stop,
  pace: Pace,
  band: Band,
  sailed: Time,
  visit: Visit,
) -> Bool {
  hours = hours_at(stop, band) else return false
  speed = if stop.is_laden { pace.laden } else { pace.ballast }
  per_day = if stop.is_laden { speed.laden_fuel_per_day } else { speed.ballast_fuel_per_day }
  at_sea = visit.arrives.minutes - sailed.minutes
  waits = visit.starts.minutes - visit.arrives.minutes
  in_port = visit.departs.minutes - visit.arrives.minutes

  visit.knots == speed.knots
    and is_rounded_up(at_sea, stop.miles * 60 * 100, speed.knots.units)
    and is_rounded_up(visit.sea_fuel, per_day.units * at_sea, 100 * minutes_per_day)
    and (waits == 0 or (waits > 0 and stop.purpose is :load))
    and in_port == waits + hours * 60
    and is_rounded_up(
      visit.port_fuel,
      ship.port_fuel_per_day.units * in_port,
      100 * minutes_per_day,
    )
}

spec fn is_rounded_up(quotient: Int, dividend: Int, divisor: Int) -> Bool {
  quotient >= 0 and (quotient - 1) * divisor < dividend <= quotient * divisor
}

pub spec fn keeps_window(visit: Visit, window: Window) -> Bool {
  visit.arrives.minutes <= visit.starts.minutes
    and window.opens.minutes <= visit.starts.minutes <= window.closes.minutes
}

fn loading_starts(arrives: Time, window: Window) -> Time? {
  if arrives.minutes > window.closes.minutes { return none }
  Time { minutes: max(arrives.minutes, window.opens.minutes) }
}
