// When a ship reaches each port of a route, and what she burns. Time is rounded up to a whole
// minute and fuel to a whole tonne, so rounding never hides a late arrival or an empty tank.
import ./inquiry { Window }
import ./route { Stop }
import ./ship { Ship, Speed }
import ./units { minutes_per_day, Knots, Miles, Time, TonnesPerDay }

// A ship keeps one speed for the whole of each passage.
pub data Pace { ballast: Speed, laden: Speed }

pub data Visit {
  knots: Knots,   // on the leg that leads here
  sea_fuel: Int,  // burned on that leg
  arrives: Time,
  starts: Time,  // later than `arrives` if she has to wait for the loading window
  departs: Time,
  port_fuel: Int,  // burned from `arrives` to `departs`
}

pub fn sailing_minutes(miles: Miles, knots: Knots) -> Int {
  // It's the first whole minute by which she has covered the distance.
  claim (result - 1) * knots.units < miles * 60 * 100 <= result * knots.units

  (miles * 60 * 100).ceil_div(knots.units)
}

pub fn fuel_burned(per_day: TonnesPerDay, minutes: Int) -> Int {
  // It's the fewest whole tonnes that last that long.
  claim (result - 1) * 100 * minutes_per_day
    < per_day.units * minutes
    <= result * 100 * minutes_per_day

  (per_day.units * minutes).ceil_div(100 * minutes_per_day)
}

// A visit for each stop, or none if she'd arrive after the loading window has closed.
pub fn timetable(ship: Ship, route: [Stop], pace: Pace, window: Window) -> List<Visit>? {
  claim if result is some(visits) {
    visits.size == route.size and every i, stop in route {
      if stop.purpose is :load { keeps_window(visits[i], window) }
    }
  }

  var visits = List<Visit>(), now: Time = ship.open_at
  for stop in route {
    speed = if stop.is_laden { pace.laden } else { pace.ballast }
    per_day = if stop.is_laden { speed.laden_fuel_per_day } else { speed.ballast_fuel_per_day }
    at_sea = sailing_minutes(stop.miles, speed.knots)
    arrives = now.plus(at_sea)
    starts = if stop.purpose is :load { try loading_starts(arrives, window) } else { arrives }
    now = starts.plus(stop.hours * 60)
    visits.push(Visit {
      knots: speed.knots,
      sea_fuel: fuel_burned(per_day, at_sea),
      arrives,
      starts,
      departs: now,
      port_fuel: fuel_burned(ship.port_fuel_per_day, now.minutes - arrives.minutes),
    })
  }

  visits
}

spec fn keeps_window(visit: Visit, window: Window) -> Bool {
  visit.arrives.minutes <= visit.starts.minutes
    and window.opens.minutes <= visit.starts.minutes <= window.closes.minutes
}

fn loading_starts(arrives: Time, window: Window) -> Time? {
  if arrives.minutes > window.closes.minutes { return none }
  Time { minutes: max(arrives.minutes, window.opens.minutes) }
}
