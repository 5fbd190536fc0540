// A broker's question: which of these ships suits this cargo?
import ./chart { Chart, Distance, Mistake, Port }
import ./ship { Ship }
import ./units {
  max_hours, GivenTime, HoursOrZero, Name, Percent, Price, StowageFactor, Tonnes, WorkRate,
}

pub const max_ships = 200

pub data Window { opens: GivenTime, closes: GivenTime }
  where opens.minutes <= closes.minutes, "can't close before it opens"

pub data Cargo {
  min_tonnes: Tonnes,
  max_tonnes: Tonnes,
  stowage_factor: StowageFactor? = none,  // none if only weight limits it
  freight_per_tonne: Price,
  commission_percent: Percent = 0,
  load_port: Name,
  loading_window: Window,
  load_tonnes_per_day: WorkRate? = none,
  load_hours: HoursOrZero = 0,
  load_cost_per_tonne: Price = 0,
  discharge_port: Name,
  discharge_tonnes_per_day: WorkRate? = none,
  discharge_hours: HoursOrZero = 0,
  discharge_cost_per_tonne: Price = 0,
}
  where 1 <= min_tonnes <= max_tonnes, "needs min_tonnes from 1 to max_tonnes",
    load_port != discharge_port, "can't be discharged where it's loaded",
    load_hours >= 1 or load_tonnes_per_day is not none,
    "needs load_hours from 1, or a load_tonnes_per_day",
    discharge_hours >= 1 or discharge_tonnes_per_day is not none,
    "needs discharge_hours from 1, or a discharge_tonnes_per_day",
    stay_hours(max_tonnes, load_tonnes_per_day, load_hours) <= max_hours,
    "can't take over 10000 hours to load",
    stay_hours(max_tonnes, discharge_tonnes_per_day, discharge_hours) <= max_hours,
    "can't take over 10000 hours to discharge"

// How long it takes to load or discharge that many tonnes. Work at a rate is rounded up to an hour.
pub fn stay_hours(tonnes: Tonnes, per_day: WorkRate?, hours: HoursOrZero) -> Int {
  if per_day is some(rate) { (tonnes * 24).ceil_div(rate) + hours } else { hours }
}

pub spec fn Cargo.has_a_rate(self) -> Bool {
  @load_tonnes_per_day is not none or @discharge_tonnes_per_day is not none
}

// The most whole tonnes that her holds take, or none if only weight limits the cargo.
pub fn Cargo.hold_tonnes(self, ship: Ship) -> Int? {
  (try ship.hold_capacity) * 100 / (try @stowage_factor).units
}

// The most that both the charter and her holds allow.
pub fn Cargo.most_for(self, ship: Ship) -> Tonnes {
  if @hold_tonnes(ship) is some(tonnes) { min(tonnes, @max_tonnes) } else { @max_tonnes }
}

pub type Fleet = List<Ship> where 1 <= it.size <= max_ships, "must have 1 to 200 ships"

// An inquiry as it's sent, before its names have been checked against each other.
pub data Request { cargo: Cargo, ports: List<Port>, distances: List<Distance>, ships: Fleet }

pub type Inquiry { pub readonly cargo: Cargo, pub readonly chart: Chart, pub readonly ships: Fleet }
  claim @chart.has_port(@cargo.load_port)
  claim @chart.has_port(@cargo.discharge_port)
  claim every ship in @ships { @chart.has_port(ship.open_port) }
  claim every ship in @ships {
    @cargo.stowage_factor is none or ship.hold_capacity is not none
  }

  // A batch tells its ships apart by name.
  claim every i, ship in @ships {
    every earlier in @ships[..i] { earlier.name != ship.name }
  }

pub fn Inquiry.new(take request: Request) -> Inquiry fails Mistake {
  claim if succeeds {
    result.cargo == (old request).cargo
      and result.ships == (old request).ships
      and result.chart.is_drawn_from((old request).ports, (old request).distances)
  }

  Request { cargo, ports, distances, ships } = take request
  chart = Chart.new(ports, distances)
  chart.check_port(cargo.load_port)
  chart.check_port(cargo.discharge_port)

  var names = Set<Text>()
  for ship in ships {
    chart.check_port(ship.open_port)
    if not names.add(ship.name) { fail Mistake { reason: "two ships are named {ship.name}" } }
    if cargo.stowage_factor is not none and ship.hold_capacity is none {
      fail Mistake {
        reason: "{ship.name} needs a hold_capacity, as the cargo has a stowage_factor",
      }
    }
  }

  Inquiry { cargo, chart, ships }
}
