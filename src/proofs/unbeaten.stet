// What it means that no plan beats the search's best, and why that holds from one step to the next.
part of search

// Nothing that comes before `next` is better than `best`.
spec fn are_unbeaten(
  inquiry: Inquiry,
  ship: Ship,
  routes: [Route],
  paces: [Pace],
  bands: [Band],
  next: Place,
  best: Estimate?,
) -> Bool {
  every i, route in routes {
    every j, pace in paces {
      every k in 0..bands.size {
        if next.is_past(i, j, k) { is_unbeaten_by(inquiry, ship, route, pace, bands, k, best) }
      }
    }
  }
}

// No two of her speeds give a plan on this route, with any of these bands, that's better than
// `best`. If that's none, they give no plan at all.
spec fn is_unbeaten_on(
  inquiry: Inquiry,
  ship: Ship,
  route: [Stop],
  bands: [Band],
  best: Estimate?,
) -> Bool {
  opaque
  every ballast in ship.speeds {
    every laden in ship.speeds {
      every k in 0..bands.size {
        is_unbeaten_by(inquiry, ship, route, Pace { ballast, laden }, bands, k, best)
      }
    }
  }
}

// That goes for this band's own plan, or else for the ceiling of a run of several that includes it.
spec fn is_unbeaten_by(
  inquiry: Inquiry,
  ship: Ship,
  route: [Stop],
  pace: Pace,
  bands: [Band],
  at: Int,
  best: Estimate?,
) -> Bool {
  opaque
  band = bands.get(at) else return false
  is_unbeaten_by_plan(inquiry, ship, route, pace, band, best) or any from in 0..=at {
    any to in at..bands.size {
      from < to and is_unbeaten_by_ceiling(inquiry, ship, route, pace, bands[from], bands[to], best)
    }
  }
}

spec fn is_unbeaten_by_plan(
  inquiry: Inquiry,
  ship: Ship,
  route: [Stop],
  pace: Pace,
  band: Band,
  best: Estimate?,
) -> Bool {
  opaque
  if is_whole(route) and plan_voyage(inquiry, ship, route, pace, band) returns plan {
    best is some(estimate) and not is_better(plan.accounts, estimate.accounts)
  }
}

spec fn is_unbeaten_by_ceiling(
  inquiry: Inquiry,
  ship: Ship,
  route: [Stop],
  pace: Pace,
  first: Band,
  last: Band,
  best: Estimate?,
) -> Bool {
  opaque
  is_whole(route)
    and first.most <= last.most
    and first.load_hours <= last.load_hours
    and if Ceiling.new(inquiry, ship, route, pace, first, last) returns ceiling {
      best is some(estimate) and not ceiling.is_above(estimate.accounts.merit())
    }
}

// It earns more per day, or if either loses money, it has the greater profit.
spec fn is_better(one: Accounts, other: Accounts) -> Bool {
  if one.profit >= 0 and other.profit >= 0 {
    one.daily_earnings > other.daily_earnings
  } else {
    one.profit > other.profit
  }
}

spec fn Search.is_run_unbeaten(self) -> Bool {
  route = @routes.get(@next.route) else return false
  pace = @paces.get(@next.pace) else return false
  every k in @next.band..@next.band + @next.run {
    is_unbeaten_by(@inquiry.value, @ship, route, pace, @bands.value, k, @best)
  }
}

spec fn are_her_paces(ship: Ship, paces: [Pace]) -> Bool {
  (every pace in paces {
    ship.speeds.has(pace.ballast) and ship.speeds.has(pace.laden)
  })
    and every ballast in ship.speeds {
      every laden in ship.speeds { paces.has(Pace { ballast, laden }) }
    }
}

proof fn stay_unbeaten(
  inquiry: Inquiry,
  ship: Ship,
  routes: [Route],
  paces: [Pace],
  bands: [Band],
  next: Place,
  best: Estimate?,
  better: Estimate,
) {
  require are_unbeaten(inquiry, ship, routes, paces, bands, next, best)
  require if best is some(so_far) { is_better(better.accounts, so_far.accounts) }
  claim are_unbeaten(inquiry, ship, routes, paces, bands, next, better)

  prove every route in routes {
    every pace in paces {
      every k in 0..bands.size {
        if is_unbeaten_by(inquiry, ship, route, pace, bands, k, best) {
          is_unbeaten_by(inquiry, ship, route, pace, bands, k, better)
        }
      }
    }
  }
}

proof fn route_is_done(
  inquiry: Inquiry,
  ship: Ship,
  routes: [Route],
  paces: [Pace],
  bands: [Band],
  next: Place,
  route: Route,
  best: Estimate?,
) {
  require routes.has(route), next.route == routes.size, are_her_paces(ship, paces)
  require are_unbeaten(inquiry, ship, routes, paces, bands, next, best)
  claim is_unbeaten_on(inquiry, ship, route, bands, best)
}
