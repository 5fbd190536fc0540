// Finds a ship's best plan, by trying every route at every pace, with every band of cargo.
import cores
import ./accounts { stop_items, Accounts }
import ./audit
import ./bands { all_bands, are_her_bands, Band }
import ./estimate { Call, Estimate, Plan }
import ./inquiry { Inquiry }
import ./loading { fuel_step, Loading }
import ./route { all_routes, is_allowed, is_route_for, is_whole, Route, Stop }
import ./rules
import ./ship { Ship }
import ./timetable { is_timetable, keeps_window, timetable, Pace }
import ./units { Name }

part proofs/search

// What stops a plan, in the order that they're met.
pub type Obstacle = too_bulky | no_route | misses_window | short_of_fuel | too_heavy | too_deep

// `reason` is what stopped the plan that got furthest. `port` is where she'd be too deep, and
// `hold_tonnes` is all that her holds take of a cargo that's too bulky.
pub data Unsuitable { reason: Obstacle, port: Name? = none, hold_tonnes: Int? = none }

// Searches on the helper threads, and returns none if its task is canceled. They take one address's
// jobs in the order that they come, so each job is a turn of a few milliseconds. If it were a whole
// ship, a small batch would wait for every large one ahead of it.
pub fn best_estimate(
  inquiry: Frozen<Inquiry>,
  ship: Ship,
  plans_per_turn: Plans = 5_000,
) -> Estimate? fails Unsuitable {
  require inquiry.chart.has_port(ship.open_port)
  claim if succeeds and result is some(chosen) { audit.is_sound(inquiry.value, ship, chosen) }
  claim if succeeds and result is some(chosen) { rules.are_kept(inquiry.value, ship, chosen) }

  cargo = inquiry.cargo
  if cargo.most_for(ship) < cargo.min_tonnes {
    fail Unsuitable { reason: :too_bulky, hold_tonnes: cargo.hold_tonnes(ship) }
  }

  var search = try cores.compute(() => Search.new(inquiry, ship))
  while not search.is_done() {
    search = try cores.compute(() => search.after_turn(plans_per_turn))
  }

  // The audit is proved not to refuse this. It stays to guard a change that isn't proved yet.
  chosen = search.winner()
  if not audit.is_sound(inquiry.value, ship, chosen) { panic("the search chose an unsound plan") }
  chosen
}

pub type Plans = Size where it >= 1

// A search between turns. It holds its own inquiry and ship so that its claims can speak of them,
// since a proof can't follow anything else from one thread to the next.
type Search {
  inquiry: Frozen<Inquiry>,
  ship: Ship,
  routes: Frozen<List<Route>>,
  paces: Frozen<List<Pace>>,
  bands: Frozen<List<Band>>,
  next: Place = Place {},
  best: Estimate? = none,
  furthest: Unsuitable = Unsuitable { reason: :no_route },
}
  claim @next.route <= @routes.size and @next.pace < @paces.size and @next.band < @bands.size
  claim every route in @routes.value { is_route_for(@inquiry.value, @ship, route) }
  claim every route: Route {
    if is_allowed(@inquiry.value, @ship, route) { @routes.has(route) }
  }
  claim are_her_paces(@ship, @paces.value)
  claim are_her_bands(@inquiry.cargo, @ship, @bands.value)
  claim if @best is some(best) { rules.are_kept(@inquiry.value, @ship, best) }
  claim are_unbeaten(@inquiry.value, @ship, @routes.value, @paces.value, @bands.value, @next, @best)

// How far a search has got, by positions in its lists. It tries every band at one pace, and every
// pace on one route, before it starts the next.
data Place { route: Size = 0, pace: Size = 0, band: Size = 0 }

spec fn Place.is_past(self, route: Int, pace: Int, band: Int) -> Bool {
  @route > route or (@route == route and (@pace > pace or (@pace == pace and @band > band)))
}

fn Search.new(inquiry: Frozen<Inquiry>, ship: Ship) -> Search {
  require inquiry.chart.has_port(ship.open_port)
  proved require inquiry.cargo.min_tonnes <= inquiry.cargo.most_for(ship)
  claim result.inquiry == inquiry and result.ship == ship and result.next == Place {}
  claim never panics except ["deep recursion"]  // Listing the routes recurses once for each stop.

  routes = Frozen.of(all_routes(inquiry.value, ship))
  paces = ship.speeds.flat_map(ballast => ship.speeds.map(laden => Pace { ballast, laden }))
  bands = Frozen.of(all_bands(inquiry.cargo, ship))
  Search { inquiry, ship, routes, paces: Frozen.of(paces), bands }
}

fn Search.is_done(self) -> Bool { @next.route == @routes.size }

// Tries that many more plans, if that many are left.
fn Search.after_turn(self, plans: Plans) -> Search {
  claim result.inquiry == @inquiry and result.ship == @ship and result.routes == @routes
  claim result.next.is_past(@next.route, @next.pace, @next.band) or result.is_done()
  claim never panics

  var search = self
  for _ in 0..plans {
    if search.is_done() { break }
    search.try_next()
    search.move_on()
  }

  search
}

fn Search.try_next(edit self) {
  proved require not @is_done()

  inquiry = @inquiry.value
  route = @routes[@next.route]
  pace = @paces[@next.pace]
  band = @bands[@next.band]
  plan = plan_voyage(inquiry, @ship, route, pace, band) catch e {
    if Int(e.reason) > Int(@furthest.reason) { @furthest = e }
    return
  }

  // Of equal plans the first is kept, which has the fewest stops.
  if @best is some(so_far) and plan.accounts.merit() <= so_far.accounts.merit() { return }
  estimate = plan.write_up(@ship, route, inquiry.cargo.hold_tonnes(@ship))
  proof keeps_the_rules(inquiry, @ship, route, pace, band, plan, estimate)
  proof stay_unbeaten(
    inquiry, @ship, @routes.value, @paces.value, @bands.value, @next, @best, estimate,
  )
  @best = estimate
}

fn Search.move_on(edit self) {
  proved require not @is_done()
  proved require is_unbeaten_by(
    @inquiry.value,
    @ship,
    @routes[@next.route],
    @paces[@next.pace],
    @bands[@next.band],
    @best,
  )

  @next = if @next.band + 1 < @bands.size {
    Place { ..@next, band: @next.band + 1 }
  } else if @next.pace + 1 < @paces.size {
    Place { route: @next.route, pace: @next.pace + 1 }
  } else {
    Place { route: @next.route + 1 }
  }
}

fn Search.winner(self) -> Estimate fails Unsuitable {
  proved require @is_done()
  claim if succeeds { rules.are_kept(@inquiry.value, @ship, result) }

  // She's shown at her best, and is unsuitable only if no route gives a plan.
  claim every route: Route {
    if is_allowed(@inquiry.value, @ship, route) {
      if succeeds {
        is_unbeaten_on(@inquiry.value, @ship, route, @bands.value, result)
      } else {
        is_unbeaten_on(@inquiry.value, @ship, route, @bands.value, none)
      }
    }
  }

  claim never panics

  if @best is some(best) { return best }
  if @furthest.reason is not :too_deep { fail @furthest }
  fail Unsuitable { ..@furthest, port: closed_port(@inquiry.value, @ship) else @furthest.port }
}

// The load port, or else the discharge port, if no choice of route or speed could get her in.
fn closed_port(inquiry: Inquiry, ship: Ship) -> Name? {
  cargo = inquiry.cargo
  least_load = cargo.min_tonnes + ship.fuel_reserve
  for name in [cargo.load_port, cargo.discharge_port] {
    if least_load > ship.max_load_at(inquiry.chart.port(name).max_draft_cm()) { return name }
  }

  none
}

fn plan_voyage(inquiry: Inquiry, ship: Ship, route: [Stop], pace: Pace, band: Band) -> Plan
    fails Unsuitable {
  proved require is_whole(route)
  claim if succeeds { is_plan_for(inquiry, ship, route, pace, band, result) }
  claim never panics

  visits = timetable(ship, route, pace, band, inquiry.cargo.loading_window)
    else fail Unsuitable { reason: :misses_window }

  Plan.new(inquiry.cargo, band, ship, route, visits) catch e {
    fail match e {
      :short_of_fuel => Unsuitable { reason: :short_of_fuel }
      :too_heavy => Unsuitable { reason: :too_heavy }
      :too_deep(port) => Unsuitable { reason: :too_deep, port }
    }
  }
}

// Nothing that comes before `next` is better than `best`.
spec fn are_unbeaten(
  inquiry: Inquiry,
  ship: Ship,
  routes: [Route],
  paces: [Pace],
  bands: [Band],
  next: Place,
  best: Estimate?,
) -> Bool {
  every i, route in routes {
    every j, pace in paces {
      every k, band in bands {
        if next.is_past(i, j, k) { is_unbeaten_by(inquiry, ship, route, pace, band, best) }
      }
    }
  }
}

// No two of her speeds give a plan on this route, with any of these bands, that's better than
// `best`. If that's none, they give no plan at all.
spec fn is_unbeaten_on(
  inquiry: Inquiry,
  ship: Ship,
  route: [Stop],
  bands: [Band],
  best: Estimate?,
) -> Bool {
  opaque
  every ballast in ship.speeds {
    every laden in ship.speeds {
      every band in bands {
        is_unbeaten_by(inquiry, ship, route, Pace { ballast, laden }, band, best)
      }
    }
  }
}

spec fn is_unbeaten_by(
  inquiry: Inquiry,
  ship: Ship,
  route: [Stop],
  pace: Pace,
  band: Band,
  best: Estimate?,
) -> Bool {
  opaque
  if is_whole(route) and plan_voyage(inquiry, ship, route, pace, band) returns plan {
    best is some(estimate) and not is_better(plan.accounts, estimate.accounts)
  }
}

// It earns more per day, or if either loses money, it has the greater profit.
spec fn is_better(one: Accounts, other: Accounts) -> Bool {
  if one.profit >= 0 and other.profit >= 0 {
    one.daily_earnings > other.daily_earnings
  } else {
    one.profit > other.profit
  }
}
