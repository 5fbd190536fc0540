// Finds a ship's best plan, by trying every route at every pace.
import ./accounts { stop_items, Accounts }
import ./audit
import ./estimate { Call, Estimate, Plan }
import ./inquiry { Inquiry }
import ./loading { fuel_step }
import ./route { all_routes, is_route_for, is_whole, Stop }
import ./rules
import ./ship { Ship }
import ./timetable { is_timetable, keeps_window, timetable, Pace }
import ./units { Name, Tonnes, Usd }

part proofs/search

// What stops a plan, in the order that they're met.
pub type Obstacle = no_route | misses_window | short_of_fuel | too_heavy | too_deep

// `reason` is what stopped the plan that got furthest. `port` is where she'd be too deep.
pub data Unsuitable { reason: Obstacle, port: Name? = none }

pub fn best_estimate(inquiry: Inquiry, ship: Ship) -> Estimate fails Unsuitable {
  require inquiry.chart.has_port(ship.open_port)
  claim if succeeds { audit.is_sound(inquiry, ship, result) }
  claim if succeeds { rules.are_kept(inquiry, ship, result) }

  // The audit is proved not to refuse this. It stays to guard a change that isn't proved yet.
  chosen = try_every_plan(inquiry, ship)
  if not audit.is_sound(inquiry, ship, chosen) { panic("the search chose an unsound plan") }
  chosen
}

fn try_every_plan(inquiry: Inquiry, ship: Ship) -> Estimate fails Unsuitable {
  proved require inquiry.chart.has_port(ship.open_port)
  claim if succeeds { rules.are_kept(inquiry, ship, result) }
  claim never panics except ["deep recursion"]  // Listing the routes recurses once for each stop.

  var best: Estimate? = none, furthest = Unsuitable { reason: :no_route }
  paces = ship.speeds.flat_map(ballast => ship.speeds.map(laden => Pace { ballast, laden }))
  for route in all_routes(inquiry, ship) {
    for pace in paces {
      plan = plan_voyage(inquiry, ship, route, pace) catch e {
        if Int(e.reason) > Int(furthest.reason) { furthest = e }
        continue
      }

      // Of equal plans the first is kept, which has the fewest stops.
      if best is some(so_far) and merit(plan.accounts) <= merit(so_far.accounts) { continue }
      estimate = plan.write_up(ship, route)
      proof keeps_the_rules(inquiry, ship, route, pace, plan, estimate)
      best = estimate
    }
  }

  best else fail furthest
}

// A loss is judged as a whole, since a slower or longer voyage would make it look smaller per day.
fn merit(accounts: Accounts) -> Usd {
  if accounts.profit >= 0 { accounts.daily_earnings } else { accounts.profit }
}

fn plan_voyage(inquiry: Inquiry, ship: Ship, route: [Stop], pace: Pace) -> Plan fails Unsuitable {
  proved require is_whole(route)
  claim if succeeds { is_plan_for(inquiry, ship, route, pace, result) }
  claim never panics

  visits = timetable(ship, route, pace, inquiry.cargo.loading_window)
    else fail Unsuitable { reason: :misses_window }

  Plan.new(inquiry.cargo, ship, route, visits) catch e {
    fail match e {
      :short_of_fuel => Unsuitable { reason: :short_of_fuel }
      :too_heavy => Unsuitable { reason: :too_heavy }
      :too_deep(port) => Unsuitable { reason: :too_deep, port }
    }
  }
}
