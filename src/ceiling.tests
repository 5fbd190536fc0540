import random
import ./answers { estimate_for, standing_of }
import ./bands { all_bands }
import ./estimate { plan_voyage }
import ./inquiry { Inquiry, Request }
import ./model
import ./route { all_routes }
import ./samples { example, with_rates }
import ./unsuitable { Obstacle }
import ./worlds {
  burning_off, close_call, full_size, short_voyage, tiny_world, with_ends_barely_deep,
  with_fuel_first, with_terms, worlds_with_fuel_first,
}

// These rank as `standing_of` does. Given each stop's turn to be deepened, plans that are too deep
// also rank by how soon they'd work.
fn standing_of_band(
  inquiry: Inquiry,
  ship: Ship,
  route: [Stop],
  pace: Pace,
  band: Band,
  turns: [Int] = [],
) -> (Int, Int) {
  plan = plan_voyage(inquiry, ship, route, pace, band) catch e { return standing_at(e, turns) }
  (Obstacle.all.size, plan.accounts.merit().units)
}

fn standing_at(setback: Setback, turns: [Int]) -> (Int, Int) {
  (Int(setback.reason), -(setback.too_shallow.filter_map(at => turns.get(at)).max() else 0))
}

// No band does better, or gets further, than the ceiling of any of these runs that it's in. Each
// run is the places of its first and last bands.
fn expect_true_ceilings_on(
  inquiry: Inquiry,
  route: [Stop],
  pace: Pace,
  runs: [(Int, Int)],
  turns: [Int] = [],
) {
  ship = inquiry.ships[0]
  bands = all_bands(inquiry.cargo, ship)
  each_band = bands.map(band => standing_of_band(inquiry, ship, route, pace, band, turns))
  for (from, to) in runs {
    best = each_band[from..to + 1].max() else panic("a run has a band")
    ceiling = Ceiling.new(inquiry, ship, route, pace, bands[from], bands[to]) catch e {
      expect best <= standing_at(e, turns)
      continue
    }

    if best.0 == Obstacle.all.size { expect ceiling.is_above(Usd.units(best.1 - 1)) }
  }
}

// Tries every run of bands, on her first eight routes.
fn expect_true_ceilings(request: Request) {
  inquiry = Inquiry.new(request)
  ship = request.ships[0]
  bands = all_bands(request.cargo, ship).size
  var runs = List<(Int, Int)>()
  for from in 0..bands {
    for to in from..bands { runs.push((from, to)) }
  }

  pace = Pace { ballast: ship.speeds[0], laden: ship.speeds[ship.speeds.size - 1] }
  ports = model.order_of_deepening(request)
  for route in all_routes(inquiry, ship).first_items(8) {
    turns = route.map(stop => ports.find(stop.port.name) else panic("it's among her ports"))
    expect_true_ceilings_on(inquiry, route, pace, runs, turns)
  }
}

test "no band does better, or gets further, than the ceiling of a run that it's in" {
  set_time_limit(120s)
  for seed in 0..500 {
    expect_true_ceilings(with_terms(tiny_world(u64(seed)), u64(seed)))
    expect_true_ceilings(with_terms(close_call(u64(seed)), u64(seed)))
    expect_true_ceilings(burning_off(u64(seed)))
    expect_true_ceilings(with_ends_barely_deep(burning_off(u64(seed)), u64(seed)))
    if seed < 100 { expect_true_ceilings(full_size(u64(seed))) }
  }
}

test "no band does better, or gets further, than its ceiling where fuel comes first" {
  set_time_limit(120s)
  for seed in 0..300 {
    for request in worlds_with_fuel_first(u64(seed)) { expect_true_ceilings(request) }
    if seed < 100 {
      expect_true_ceilings(with_fuel_first(full_size(u64(seed)), u64(seed)))
    }
  }
}

// These have too many routes and runs to try them all, so it draws runs of every size.
test "no band does better, or gets further, than its ceiling on a short voyage" {
  set_time_limit(120s)
  for seed in 0..150 {
    request = short_voyage(u64(seed))
    inquiry = Inquiry.new(request)
    ship = request.ships[0]
    bands = all_bands(request.cargo, ship).size
    routes = all_routes(inquiry, ship)
    pace = Pace { ballast: ship.speeds[0], laden: ship.speeds[1] }
    var rng = random.new(u64(seed))
    for route in [routes[0]] + rng.sample(routes, 4) {
      var runs = List<(Int, Int)>()
      for _ in 0..100 {
        from = rng.below(bands)
        runs.push((from, from + rng.below(min(bands - from, 2 << rng.below(12)))))
      }

      expect_true_ceilings_on(inquiry, route, pace, runs)
    }
  }
}

test "a ceiling holds where the least cargo would take no time, but for rounding" {
  var request = with_rates(example(), 1_000_000, 1_000_000)
  request.cargo.min_tonnes = 1
  request.ships[0].open_at = request.cargo.loading_window.opens
  for edit distance in request.distances { distance.miles = 0 }
  expect_true_ceilings(request)
  expect estimate_for(request).cargo_tonnes == 41_666
}

// She has room for 101 tonnes, and 100 of fuel aboard. Loading 20 tonnes burns 18, and loading 21
// takes another hour, which burns 2 more.
test "a ceiling holds where only a longer stay brings her within her deadweight" {
  var request = example()
  request.cargo.min_tonnes = 20
  request.cargo.max_tonnes = 21
  request = with_rates(request, 48, 48)
  for edit distance in request.distances { distance.miles = 0 }
  request.ships[0] = Ship {
    ..request.ships[0],
    open_port: "Santos",
    open_at: request.cargo.loading_window.opens,
    deadweight: 601,
    fuel_reserve: 0,
    fuel_aboard: 100,
    port_fuel_per_day: 43.2,
  }

  expect_true_ceilings(request)
  expect estimate_for(request).cargo_tonnes == 21
}

// Tries each tonne of cargo by itself, so it uses neither the search's bands nor its ceilings.
fn expect_best_of_every_tonne(request: Request) {
  inquiry = Inquiry.new(request)
  cargo = request.cargo
  ship = request.ships[0]
  var best: (Int, Int) = (0, 0)
  for route in all_routes(inquiry, ship) {
    for pace in ship.speeds.flat_map(ballast => ship.speeds.map(laden => Pace { ballast, laden })) {
      for tonnes in cargo.min_tonnes..=cargo.max_tonnes {
        band = Band {
          least: tonnes,
          most: tonnes,
          load_hours: cargo.load_hours
            + (tonnes * 24).ceil_div(cargo.load_tonnes_per_day else panic("it has rates")),
          discharge_hours: cargo.discharge_hours
            + (tonnes * 24).ceil_div(cargo.discharge_tonnes_per_day else panic("it has rates")),
        }

        own = standing_of_band(inquiry, ship, route, pace, band)
        if own > best { best = own }
      }
    }
  }

  expect standing_of(request) == best
}

test "a full-size ship is shown at her best over every tonne of cargo" {
  set_time_limit(120s)
  for seed in 0..60 { expect_best_of_every_tonne(full_size(u64(seed))) }
}

test "a full-size ship is shown at her best over every tonne, where fuel comes first" {
  set_time_limit(120s)
  for seed in 0..60 {
    expect_best_of_every_tonne(with_fuel_first(full_size(u64(seed)), u64(seed)))
  }
}
