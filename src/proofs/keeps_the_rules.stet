// Why a plan's estimate keeps the rules, given what's claimed of each step that made it.
part of search

proof fn keeps_the_rules(
  inquiry: Inquiry,
  ship: Ship,
  route: [Stop],
  pace: Pace,
  band: Band,
  plan: Plan,
  estimate: Estimate,
) {
  require is_route_for(inquiry, ship, route),
    ship.speeds.has(pace.ballast),
    ship.speeds.has(pace.laden)
  require band.is_for(inquiry.cargo, ship)
  require is_plan_for(inquiry, ship, route, pace, band, plan),
    plan.is_shown_by(ship, route, estimate)
  require estimate.hold_tonnes == inquiry.cargo.hold_tonnes(ship)
  claim rules.are_kept(inquiry, ship, estimate)

  calls = estimate.calls
  prove every i, stop in route { rules.arrives_laden(calls, i) == stop.is_laden } by {
    laden_after_loading(route, calls, i)
  }

  prove rules.is_the_voyage(inquiry.cargo, ship, estimate)
  prove every i, call in calls {
    rules.is_real_stay(inquiry, ship, estimate.cargo_tonnes, call)
      and rules.keeps_reserve_at(inquiry, ship, call)
  } by {
    fuel_step(ship, plan.visits, plan.loading, i)
  }

  prove every i in 1..calls.size {
    rules.is_real_leg(inquiry, ship, calls[i - 1], calls[i], route[i].is_laden)
  }

  // No draft is shown for just after a delivery, so that load comes from the loading's claim.
  prove every i, call in calls {
    load = plan.loading.cargo_if(route[i].is_laden) + call.fuel_on_arrival + call.fuel_bought
    if route[i].port.fuel_first { rules.can_lie_at(ship, route[i].port.value, load) }
  } by {
    fuel_step(ship, plan.visits, plan.loading, i)
  }

  // The window comes straight from the timetable's claim, and the drafts from the write-up's.
  prove rules.keeps_window(inquiry.cargo, calls) and rules.stays_afloat(inquiry, ship, estimate)
  prove rules.charges_the_voyage(inquiry, ship, estimate) by {
    same_items(inquiry, route, plan.loading, calls, calls.size)
  }
}

proof fn laden_after_loading(route: [Stop], calls: [Call], at: Int) {
  require is_whole(route), calls.size == route.size, 0 <= at < route.size
  require every i, call in calls { call.purpose == route[i].purpose }
  claim rules.arrives_laden(calls, at) == route[at].is_laden

  if at > 0 { laden_after_loading(route, calls, at - 1) }
}

proof fn same_items(inquiry: Inquiry, route: [Stop], loading: Loading, calls: [Call], stops: Int) {
  require calls.size == route.size, loading.bought.size == route.size, 0 <= stops <= route.size
  require every i, call in calls {
    inquiry.chart.described(call.port) == route[i].port.value
      and call.purpose == route[i].purpose
      and call.fuel_bought == loading.bought[i]
  }

  claim rules.call_items(inquiry, loading.cargo, calls[..stops])
    == stop_items(inquiry.cargo, route, loading, stops)

  if stops > 0 { same_items(inquiry, route, loading, calls, stops - 1) }
}
