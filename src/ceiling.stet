// The most that a run of bands could earn, on one route at one pace. The search passes over a run
// whose ceiling is no better than its best plan, so a ceiling must never be too low. That's only
// tested, in ceiling.tests. Everything here is rounded in her favor.
//
// There are two steps. `Ceiling.new` finds the quickest plan, in which every cargo of the run takes
// only the first band's hours. `most_with_longer_stays` then charges each cargo for its own.
import ./accounts { merit }
import ./bands { Band }
import ./estimate { Plan }
import ./inquiry { Cargo, Inquiry }
import ./loading { best_within, leg_limits }
import ./route { is_whole, Stop }
import ./ship { Ship }
import ./timetable { fuel_burned, max_minutes, timetable, Pace, Visit }
import ./units { minutes_per_day, Price, Tonnes, Usd, WorkRate }
import ./unsuitable { Setback }

// `quickest` may be overloaded, so it isn't a plan that she could sail.
pub type Ceiling { cargo: read Cargo, ship: read Ship, route: [Stop], first: Band, quickest: Plan }
  claim is_whole(@route) and is_in_range(@quickest, @route)

// The ceiling of the bands from `first` to `last`. If it fails, none of them gets any further.
pub fn Ceiling.new(
  inquiry: Inquiry,
  ship: Ship,
  route: [Stop],
  pace: Pace,
  first: Band,
  last: Band,
) -> Ceiling fails Setback {
  proved require is_whole(route) and first.most <= last.most and first.load_hours <= last.load_hours
  claim never panics

  cargo = inquiry.cargo
  band = Band { ..first, most: last.most }
  visits = timetable(ship, route, pace, band, cargo.loading_window)
    else fail Setback { reason: :misses_window }

  // The shortest stays burn least. But a longer one at the load port would also leave her lighter,
  // so she may be overloaded by all that it could burn.
  overload = fuel_burned(ship.port_fuel_per_day, (last.load_hours - first.load_hours) * 60)
  var limits = leg_limits(ship, route, visits)
  for edit leg in limits {
    leg.weight_room += overload
    leg.room_leaving += overload
    leg.room_arriving += overload
  }

  loading = best_within(cargo, band, ship, route, visits, limits)
  quickest = Plan.new(cargo, ship, route, visits, loading)
  Ceiling { cargo, ship, route, first, quickest }
}

// False only if no cargo of the run has more merit than this. On a long voyage, the first step is
// usually enough to show that.
pub fn Ceiling.is_above(self, to_beat: Usd) -> Bool {
  claim never panics

  @quickest.accounts.merit() > to_beat and @most_with_longer_stays() > to_beat
}

// The second step. Without their rounding, hours and port fuel rise in a straight line with the
// cargo. Along a line, both profit and profit per day are greatest at one end, so only the corners
// have to be tried.
fn Ceiling.most_with_longer_stays(self) -> Usd {
  claim never panics

  full_profit_at = @least_cargo_for_full_profit()
  most = most_for_her_fuel(@cargo, @ship, @route, @quickest.visits, full_profit_at)
  lightest = @corner_at(@first.least, full_profit_at)
  heaviest = @corner_at(most, full_profit_at)

  // The line bends where her own fuel runs out, since its price then changes. If her own is the
  // cheaper, more cargo may pay only until then, so that's a third corner.
  supply = @supply()
  bend = where_she_burns(supply.own, lightest, heaviest)

  at_an_end = max(@merit_at(lightest, supply), @merit_at(heaviest, supply))
  max(at_an_end, @merit_at(bend, supply))
}

// The quickest plan's last tonnes may have left no room for cheap fuel, and then they earn less
// than the others. There can't be more of them than the fuel that she bought dearer while laden. So
// a cargo that's within that much of the plan's is taken to make the same profit.
fn Ceiling.least_cargo_for_full_profit(self) -> Tonnes {
  claim result >= @first.least
  claim never panics

  var cheapest: Price? = none, bought_dearer = 0
  for i, stop in @route[..@route.size - 1] {
    price = stop.port.fuel_price else continue
    if cheapest is some(earlier) and earlier < price {
      if stop.is_laden { bought_dearer += @quickest.loading.bought[i] }
    } else {
      cheapest = price
    }
  }

  Tonnes(max(@first.least, @quickest.loading.cargo - bought_dearer))
}

// Longer stays burn what the quickest plan leaves of her own fuel, and then the route's cheapest.
data Supply { own: Tonnes, own_price: Price, lowest_price: Price }

fn Ceiling.supply(self) -> Supply {
  claim never panics

  var lowest: Price? = none
  for stop in @route[..@route.size - 1] {
    if stop.port.fuel_price is some(price) { lowest = min(lowest else price, price) }
  }

  burned = @quickest.visits.sum(visit => visit.sea_fuel + visit.port_fuel)
  Supply {
    own: Tonnes(max(@ship.fuel_aboard - @ship.fuel_reserve - burned, 0)),
    own_price: @ship.fuel_aboard_price,
    lowest_price: lowest else @ship.fuel_aboard_price,
  }
}

// How a cargo differs from the quickest plan's.
data Corner { fewer_tonnes: Tonnes, more_minutes: Change, more_fuel: Change }

// A million tonnes at a tonne a day, in both ports, is within this. It only rules out overflow.
type Change = Int where -1_200_000 <= it <= 3_000_000_000

fn Ceiling.corner_at(self, tonnes: Tonnes, full_profit_at: Tonnes) -> Corner {
  require tonnes <= full_profit_at

  more_minutes = work_minutes(tonnes, @cargo.load_tonnes_per_day)
    + work_minutes(tonnes, @cargo.discharge_tonnes_per_day)
    + (@cargo.load_hours + @cargo.discharge_hours - @first.load_hours - @first.discharge_hours) * 60

  // Each of the plan's two stays may have had its fuel rounded up by most of a tonne.
  more_fuel = (@ship.port_fuel_per_day.units * more_minutes).floor_div(100 * minutes_per_day) - 2
  Corner { fewer_tonnes: full_profit_at - tonnes, more_minutes, more_fuel }
}

fn Ceiling.merit_at(self, corner: Corner, supply: Supply) -> Usd {
  Corner { fewer_tonnes, more_minutes, more_fuel } = corner
  quickest = @quickest.accounts

  // Unrounded, a tiny voyage can take no time at all, and then only the plan's figure is safe.
  minutes = quickest.minutes + more_minutes
  if minutes < 1 { return quickest.merit() }

  freight = @cargo.freight_per_tonne * fewer_tonnes
  lost_earnings = (freight * (10_000 - @cargo.commission_percent.units)).div(10_000, :down)
    - (@cargo.load_cost_per_tonne + @cargo.discharge_cost_per_tonne) * fewer_tonnes
  fuel_cost = supply.own_price * min(more_fuel, supply.own)
    + supply.lowest_price * max(more_fuel - supply.own, 0)

  // The cent is for rounding commission.
  profit = quickest.profit - lost_earnings - fuel_cost + 0.01
  merit(profit, (max(profit, 0) * minutes_per_day).div(minutes, :half_even))
}

// The point on the line from `low` to `high` that burns this much more fuel, or `low` if none does.
fn where_she_burns(fuel: Tonnes, low: Corner, high: Corner) -> Corner {
  if not (low.more_fuel < fuel < high.more_fuel) { return low }
  (part, whole) = (fuel - low.more_fuel, high.more_fuel - low.more_fuel)
  Corner {
    fewer_tonnes: low.fewer_tonnes
      + ((high.fewer_tonnes - low.fewer_tonnes) * part).floor_div(whole),
    more_minutes: low.more_minutes
      + ((high.more_minutes - low.more_minutes) * part).floor_div(whole),
    more_fuel: fuel,
  }
}

// The voyage since she could last fill her tanks.
data Stretch {
  fuel: Int,               // what's left over her reserve, for loading and discharging
  fixed_minutes: Int = 0,  // those stays' minutes, whatever her cargo
  work_minutes: Int = 0,   // and their minutes at the rates, with the largest cargo
}

// Her fuel couldn't last through the stays of a larger cargo than this, even if she filled up at
// every chance. It looks no higher than `limit`.
fn most_for_her_fuel(
  cargo: Cargo,
  ship: Ship,
  route: [Stop],
  visits: [Visit],
  limit: Tonnes,
) -> Tonnes {
  proved require is_whole(route) and visits.size == route.size
  proved require every visit in visits { visit.is_in_range() }
  claim result <= limit
  claim never panics

  if ship.port_fuel_per_day == 0 { return limit }

  filled_up = Stretch { fuel: ship.fuel_capacity - ship.fuel_reserve }
  var most = limit, stretch = Stretch { fuel: ship.fuel_aboard - ship.fuel_reserve }
  for i, stop in route {
    invariant -1_000_000 - 2_000_000_000 * i <= stretch.fuel <= 1_000_000
    invariant 0 <= stretch.fixed_minutes <= 2 * max_minutes * i
    invariant 0 <= stretch.work_minutes <= 2 * max_minutes * i

    visit = visits[i]
    stretch.fuel -= visit.sea_fuel
    if stop.fuels_first() { stretch = copy filled_up }
    match stop.purpose {
      :open | :fuel => stretch.fuel -= visit.port_fuel
      :load => {
        waits = visit.starts.minutes - visit.arrives.minutes
        stretch.fixed_minutes += waits + cargo.load_hours * 60
        stretch.work_minutes += work_minutes(limit, cargo.load_tonnes_per_day)
      }
      :discharge => {
        stretch.fixed_minutes += cargo.discharge_hours * 60
        stretch.work_minutes += work_minutes(limit, cargo.discharge_tonnes_per_day)
      }
    }

    in_port = stretch.fuel * 100 * minutes_per_day / ship.port_fuel_per_day.units
    for_work = in_port - stretch.fixed_minutes
    if 0 <= for_work < stretch.work_minutes {
      most = min(most, Tonnes(limit * for_work / stretch.work_minutes))
    }

    if stop.port.fuel_price is not none and not stop.fuels_first() { stretch = copy filled_up }
  }

  most
}

fn work_minutes(tonnes: Tonnes, per_day: WorkRate?) -> Int {
  if per_day is some(rate) { tonnes * minutes_per_day / rate } else { 0 }
}

// This only serves to prove that a ceiling can't panic or overflow.
spec fn is_in_range(plan: Plan, route: [Stop]) -> Bool {
  (plan.visits.size == route.size and plan.loading.bought.size == route.size)
    and plan.accounts.minutes <= max_minutes
    and every visit in plan.visits { visit.is_in_range() }
}
