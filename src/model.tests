// A slow model of the search, which shares no code with it. It tries every route, every pair of
// speeds, every tonne of cargo and every tonne of fuel in every port, so keep its ships tiny.
import ./chart { Port }
import ./inquiry { Request }
import ./samples { change_port }
import ./ship { Ship, Speed }
import ./units { Hundredths, WorkRate }

// The rules, each of which includes those before it.
pub type Rules = holds | route | window | fuel | weight | depth

// `cents` is a plan's daily earnings, or its whole loss if it loses money.
pub data Score { cents: Int, stops: Int }

// The score of the best plan that keeps these rules, or none if there's no such plan.
pub fn best_score(request: Request, rules: Rules) -> Score? {
  ship = request.ships[0]
  cargoes = stowable_cargoes(request)
  if rules is :holds {
    return cargoes.first().map(_ => Score { cents: 0, stops: 0 })
  }

  var scores = List<Score>()
  for ballast_stops in stop_lists(request, ship.open_port, request.cargo.load_port) {
    for laden_stops in stop_lists(request, request.cargo.load_port, request.cargo.discharge_port) {
      stops = ballast_stops.size + laden_stops.size
      if stops > 3 { continue }
      names = [Text(ship.open_port)]
        + ballast_stops
        + [Text(request.cargo.load_port)]
        + laden_stops
        + [Text(request.cargo.discharge_port)]
      for ballast in ship.speeds {
        for laden in ship.speeds {
          for tonnes in cargoes {
            voyage = Voyage { names, load_at: ballast_stops.size + 1, ballast, laden, tonnes }
            if merit(request, voyage, rules) is some(cents) { scores.push(Score { cents, stops }) }
          }
        }
      }
    }
  }

  scores.max_by(score => (score.cents, -score.stops))
}

// The load and discharge ports, in that order, that the least cargo and her reserve alone rule out.
pub fn closed_ports(request: Request) -> List<Text> {
  ship = request.ships[0]
  cargo = request.cargo
  [cargo.load_port, cargo.discharge_port]
    .flat_map(name => request.ports.filter(port => port.name == name))
    .filter(port => not fits(ship, port, cargo.min_tonnes + ship.fuel_reserve, :depth))
    .map(port => Text(port.name))
}

// The port to name for a ship that's too deep.
pub fn port_to_blame(take request: Request) -> Text? {
  if closed_ports(request).first() is some(closed) { return closed }
  for name in order_of_deepening(request) {
    change_port(edit request, name, port => port.depth = 1_000)
    if best_score(request, :depth) is not none { return name }
  }

  none
}

pub fn order_of_deepening(request: Request) -> List<Text> {
  ends = [Text(request.cargo.discharge_port), Text(request.cargo.load_port)]
  request.ports.map(port => Text(port.name)).filter(name => not ends.has(name)) + ends
}

fn stowable_cargoes(request: Request) -> List<Int> {
  cargo = request.cargo
  tonnages = List.filled_by(cargo.max_tonnes - cargo.min_tonnes + 1, i => cargo.min_tonnes + i)
  factor = cargo.stowage_factor else return tonnages
  capacity = request.ships[0].hold_capacity else panic("a stowage factor needs holds")
  tonnages.filter(tonnes => factor * tonnes <= Hundredths.units(capacity * 100))
}

data Voyage { names: List<Text>, load_at: Int, ballast: Speed, laden: Speed, tonnes: Int }

fn stop_lists(request: Request, from: Str, to: Str) -> List<List<Text>> {
  names = request.ports
    .filter(port => port.fuel_stop_hours is not none and port.name != from and port.name != to)
    .map(port => Text(port.name))
  var lists: List<List<Text>> = [[]]
  for length in 0..3 {
    for shorter in lists.filter(list => list.size == length) {
      for name in names {
        if not shorter.has(name) { lists.push(shorter + [name]) }
      }
    }
  }

  lists
}

fn merit(request: Request, voyage: Voyage, rules: Rules) -> Int? {
  ship = request.ships[0]
  cargo = request.cargo
  last = voyage.names.size - 1

  // The least that she can have spent on fuel, for each amount that she may have aboard.
  var spent = Map.of_pairs([(Int(ship.fuel_aboard), 0)])
  var now = ship.open_at.minutes, burned = 0, dues = 0
  for i, name in voyage.names {
    port = request.ports.first_where(each => each.name == name) else panic("the port is listed")
    var at_sea = 0, in_port = 0
    if i > 0 {
      miles = try miles_between(request, voyage.names[i - 1], name)
      speed = if i > voyage.load_at { voyage.laden } else { voyage.ballast }
      daily = if i > voyage.load_at { speed.laden_fuel_per_day } else { speed.ballast_fuel_per_day }
      sailing = (miles * 6_000).ceil_div(speed.knots.units)
      at_sea = (sailing * daily.units).ceil_div(144_000)
      arrived = now + sailing
      if i == voyage.load_at {
        if rules is not :route and arrived > cargo.loading_window.closes.minutes { return none }
        stay = cargo.load_hours + hours_to_work(voyage.tonnes, cargo.load_tonnes_per_day)
        now = max(arrived, cargo.loading_window.opens.minutes) + stay * 60
      } else if i == last {
        stay = cargo.discharge_hours + hours_to_work(voyage.tonnes, cargo.discharge_tonnes_per_day)
        now = arrived + stay * 60
      } else {
        now = arrived + (try port.fuel_stop_hours) * 60
      }

      in_port = ((now - arrived) * ship.port_fuel_per_day.units).ceil_div(144_000)
      burned += at_sea + in_port
      dues += port.dues.units
    }

    if rules is :route | :window { continue }
    cargo_in = if i > voyage.load_at { voyage.tonnes } else { 0 }
    cargo_out = if voyage.load_at <= i < last { voyage.tonnes } else { 0 }
    var next = Map<Int, Int>()
    for fuel, cost in spent {
      arriving = fuel - at_sea
      if arriving < ship.fuel_reserve or not fits(ship, port, cargo_in + arriving, rules) {
        continue
      }

      for bought in 0..=(if port.fuel_price is none or i == last {
        0
      } else {
        ship.fuel_capacity
      }) {
        // Her fuel as the stay begins, as it ends, and as she sails.
        begins = arriving + if port.fuel_first { bought } else { 0 }
        ends = begins - in_port
        sails = ends + if port.fuel_first { 0 } else { bought }
        if max(begins, sails) > ship.fuel_capacity { break }

        total = cost + bought * (port.fuel_price?.units else 0)
        if ends >= ship.fuel_reserve
            and fits(ship, port, cargo_in + begins, rules)
            and fits(ship, port, cargo_out + sails, rules) {
          next[sails] = min(next.get(sails) else total, total)
        }
      }
    }

    spent = next
  }

  freight = voyage.tonnes * cargo.freight_per_tonne.units
  commission = (freight * cargo.commission_percent.units + 5_000) / 10_000
  own_fuel = min(burned, ship.fuel_aboard - ship.fuel_reserve) * ship.fuel_aboard_price.units
  handling =
    voyage.tonnes * (cargo.load_cost_per_tonne.units + cargo.discharge_cost_per_tonne.units)
  profit = freight - commission - handling - dues - own_fuel - (try spent.values().min())
  if profit < 0 {
    profit
  } else {
    profit.mul_div(1_440, now - ship.open_at.minutes, :half_even)
  }
}

fn hours_to_work(tonnes: Int, per_day: WorkRate?) -> Int {
  var hours = 0
  while per_day is some(rate) and hours * rate < tonnes * 24 { hours += 1 }
  hours
}

fn miles_between(request: Request, a: Str, b: Str) -> Int? {
  if a == b { return 0 }
  request.distances.first_where(
    each => (each.from == a and each.to == b) or (each.from == b and each.to == a)
  )?.miles
}

fn fits(ship: Ship, port: Port, load: Int, rules: Rules) -> Bool {
  spare = ship.deadweight - ship.stores - load
  water = port.depth.units - port.keel_clearance.units
  is_afloat = ship.ballast_draft.units <= water
    and ship.summer_draft.units * ship.tonnes_per_cm.units - spare * 100
      <= water * ship.tonnes_per_cm.units
  rules is :fuel or (spare >= 0 and (rules is :weight or is_afloat))
}
