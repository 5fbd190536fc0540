// Finds a ship's best plan, by trying every route at every pace. With each, it tries every band of
// cargo, apart from runs of them whose ceiling shows that they can't do better.
import cores
import ./accounts { stop_items, Accounts }
import ./audit
import ./bands { all_bands, are_her_bands, Band }
import ./ceiling { Ceiling }
import ./estimate { is_plan_for, plan_voyage, Call, Estimate, Plan }
import ./inquiry { Inquiry }
import ./loading { fuel_step, Loading }
import ./route { all_routes, is_allowed, is_route_for, is_whole, Route, Stop }
import ./rules
import ./ship { Ship }
import ./timetable { Pace }
import ./unsuitable { Unsuitable }

part proofs/keeps_the_rules, proofs/unbeaten

// Searches on the helper threads, and returns none if its task is canceled. They take one address's
// jobs in the order that they come, so each job is a turn of a few milliseconds. If it were a whole
// ship, a small batch would wait for every large one ahead of it.
pub fn best_estimate(
  inquiry: Frozen<Inquiry>,
  ship: Ship,
  plans_per_turn: Plans = 5_000,
) -> Estimate? fails Unsuitable {
  require inquiry.chart.has_port(ship.open_port)
  claim if succeeds and result is some(chosen) { audit.is_sound(inquiry.value, ship, chosen) }
  claim if succeeds and result is some(chosen) { rules.are_kept(inquiry.value, ship, chosen) }

  var search = try cores.compute(() => Search.new(inquiry, ship))
  while not search.is_done() {
    search = try cores.compute(() => search.after_turn(plans_per_turn))
  }

  // Each turn is proved to keep the rules, but it's only tested that a search comes back intact
  // from the helper threads. So the claims above rest on this check of every winner.
  chosen = search.winner()
  if not audit.is_sound(inquiry.value, ship, chosen) { panic("the search chose an unsound plan") }
  chosen
}

pub type Plans = Size where it >= 1

// A search between turns. It holds its own inquiry and ship so that its claims can speak of them,
// since a proof can't follow anything else from one thread to the next.
type Search {
  inquiry: Frozen<Inquiry>,
  ship: Ship,
  routes: Frozen<List<Route>>,
  paces: Frozen<List<Pace>>,
  bands: Frozen<List<Band>>,
  next: Place,
  best: Estimate? = none,
  furthest: Unsuitable = Unsuitable { reason: :no_route },  // kept up only while there's no `best`
}
  claim @next.route <= @routes.size and @next.pace < @paces.size
  claim @next.run >= 1 and @next.band + @next.run <= @bands.size
  claim every route in @routes.value { is_route_for(@inquiry.value, @ship, route) }
  claim every route: Route {
    if is_allowed(@inquiry.value, @ship, route) { @routes.has(route) }
  }
  claim are_her_paces(@ship, @paces.value)
  claim are_her_bands(@inquiry.cargo, @ship, @bands.value)
  claim if @best is some(best) { rules.are_kept(@inquiry.value, @ship, best) }
  claim are_unbeaten(@inquiry.value, @ship, @routes.value, @paces.value, @bands.value, @next, @best)

// How far a search has got, by positions in its lists. It tries every band at one pace, and every
// pace on one route, before it starts the next.
data Place {
  route: Size = 0,
  pace: Size = 0,
  band: Size = 0,
  run: Size,  // how many bands to look at together, beginning with that one
}

spec fn Place.is_past(self, route: Int, pace: Int, band: Int) -> Bool {
  @route > route or (@route == route and (@pace > pace or (@pace == pace and @band > band)))
}

spec fn Place.is_further_than(self, other: Place) -> Bool {
  @is_past(other.route, other.pace, other.band)
    or (self == Place { ..other, run: @run } and @run < other.run)
}

fn Search.new(inquiry: Frozen<Inquiry>, ship: Ship) -> Search fails Unsuitable {
  require inquiry.chart.has_port(ship.open_port)
  claim if succeeds {
    result.inquiry == inquiry
      and result.ship == ship
      and result.next == Place { run: result.bands.size }
  }

  // It fails just if the cargo is too bulky, and says what her holds take.
  claim succeeds == rules.holds_take(inquiry.cargo, ship, inquiry.cargo.min_tonnes)
  claim if fails Unsuitable(why) {
    why.reason is :too_bulky and rules.is_hold_tonnes(inquiry.cargo, ship, why.hold_tonnes)
  }

  claim never panics except ["deep recursion"]  // Listing the routes recurses once for each stop.

  bands = Frozen.of(all_bands(inquiry.cargo, ship))
  if bands.is_empty() {
    fail Unsuitable { reason: :too_bulky, hold_tonnes: inquiry.cargo.hold_tonnes(ship) }
  }

  routes = Frozen.of(all_routes(inquiry.value, ship))
  paces = ship.speeds.flat_map(ballast => ship.speeds.map(laden => Pace { ballast, laden }))
  Search { inquiry, ship, routes, paces: Frozen.of(paces), bands, next: Place { run: bands.size } }
}

fn Search.is_done(self) -> Bool { @next.route == @routes.size }

// Works out that many more plans or ceilings, if that many are left.
fn Search.after_turn(self, plans: Plans) -> Search {
  claim result.inquiry == @inquiry and result.ship == @ship and result.routes == @routes
  claim result.next.is_further_than(@next) or result.is_done()
  claim never panics

  var search = self
  for done in 0..plans {
    invariant if done == 0 { search.next == @next } else { search.next.is_further_than(@next) }

    if search.is_done() { break }
    search.step()
  }

  search
}

// A run that may do better is halved, until it's a single band and has a plan of its own.
fn Search.step(edit self) {
  proved require not @is_done()
  claim @next.is_further_than(old @next)

  if @next.run == 1 {
    @try_band()
    @move_on()
  } else if @run_may_do_better() {
    @next.run /= 2
  } else {
    @move_on()
  }
}

fn Search.try_band(edit self) {
  proved require not @is_done() and @next.run == 1
  claim @is_run_unbeaten()

  inquiry = @inquiry.value
  route = @routes[@next.route]
  pace = @paces[@next.pace]
  band = @bands[@next.band]
  plan = plan_voyage(inquiry, @ship, route, pace, band) catch e {
    if @best is none and e.gets_further(inquiry, @ship, route, @furthest) {
      @furthest = e.explained(inquiry, @ship, route)
    }

    return
  }

  // Of equal plans the first is kept, which has the fewest stops.
  if @best is some(so_far) and plan.accounts.merit() <= so_far.accounts.merit() { return }
  estimate = plan.write_up(@ship, route, inquiry.cargo.hold_tonnes(@ship))
  proof keeps_the_rules(inquiry, @ship, route, pace, band, plan, estimate)
  proof stay_unbeaten(
    inquiry, @ship, @routes.value, @paces.value, @bands.value, @next, @best, estimate,
  )
  @best = estimate
}

// While she has no plan, it's better to get further before she's stopped.
fn Search.run_may_do_better(self) -> Bool {
  proved require not @is_done() and @next.run > 1
  claim result or @is_run_unbeaten()

  inquiry = @inquiry.value
  route = @routes[@next.route]
  first = @bands[@next.band]
  last = @bands[@next.band + @next.run - 1]
  ceiling = Ceiling.new(inquiry, @ship, route, @paces[@next.pace], first, last) catch e {
    return @best is none and e.gets_further(inquiry, @ship, route, @furthest)
  }

  to_beat = @best?.accounts.merit() else return true
  ceiling.is_above(to_beat)
}

// The next run is twice as long, so a stretch of poor bands takes few ceilings to pass.
fn Search.move_on(edit self) {
  proved require not @is_done() and @is_run_unbeaten()

  band = @next.band + @next.run
  @next = if band < @bands.size {
    Place { ..@next, band, run: min(2 * @next.run, @bands.size - band) }
  } else if @next.pace + 1 < @paces.size {
    Place { route: @next.route, pace: @next.pace + 1, run: @bands.size }
  } else {
    Place { route: @next.route + 1, run: @bands.size }
  }
}

fn Search.winner(self) -> Estimate fails Unsuitable {
  proved require @is_done()
  claim if succeeds { rules.are_kept(@inquiry.value, @ship, result) }

  // She's shown at her best, and is unsuitable only if no route gives a plan.
  claim every route: Route {
    if is_allowed(@inquiry.value, @ship, route) {
      if succeeds {
        is_unbeaten_on(@inquiry.value, @ship, route, @bands.value, result)
      } else {
        is_unbeaten_on(@inquiry.value, @ship, route, @bands.value, none)
      }
    }
  }

  claim never panics

  prove every route in @routes.value {
    is_unbeaten_on(@inquiry.value, @ship, route, @bands.value, @best)
  } by {
    route_is_done(
      @inquiry.value, @ship, @routes.value, @paces.value, @bands.value, @next, route, @best,
    )
  }

  @best else fail @furthest
}
