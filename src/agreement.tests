// Compares the search with model.tests, on the tiny worlds that worlds.tests draws.
import ./answers { estimate_for, standing_of, why_unsuitable }
import ./chart { Port }
import ./inquiry { Cargo, Request }
import ./model { Rules, Score }
import ./search { Plans }
import ./unsuitable { Unsuitable }
import ./worlds {
  burning_off, close_call, dead_heat, reordered, shallow_anywhere, tiny_world,
  with_ends_barely_deep, with_fuel_first, with_terms, worlds_with_fuel_first,
}

// Compares the search with the model, and says what kind of answer they agreed on.
fn agreed_answer(request: Request, plans_per_turn: Plans = 5_000) -> Text {
  expected = model.best_score(request, :depth)
  estimate = estimate_for(request, plans_per_turn) catch Unsuitable(e) {
    expect expected is none
    expect Rules.all.find_where(rules => model.best_score(request, rules) is none) == Int(e.reason)
    expect (e.port is not none) == (e.reason is :too_deep)
    expect (e.hold_tonnes is not none) == (e.reason is :too_bulky)
    if e.port is some(port) { expect Text(port) == model.port_to_blame(request) }
    return e.reason.name
  }

  profit = estimate.accounts.profit
  cents = if profit < 0 { profit.units } else { estimate.accounts.daily_earnings.units }
  stops = estimate.calls.size - 3
  expect expected == Score { cents, stops }
  if profit < 0 { "loss" } else { "{stops} stops" }
}

// The same for the worlds that each of that many seeds gives. It lists each kind once, in order.
fn agreed_answers(seeds: Int, draw: fn(u64) -> List<Request>) -> List<Text> {
  var kinds = Set<Text>()
  for seed in 0..seeds {
    for request in draw(u64(seed)) { kinds.add(agreed_answer(request)) }
  }

  kinds.keys().sorted()
}

const every_kind: List<Text> = [
  "0 stops", "1 stops", "2 stops", "3 stops", "loss", "misses_window", "no_route", "short_of_fuel",
  "too_bulky", "too_deep", "too_heavy",
]

test "the search agrees with the model" (seed: u64) { _ = agreed_answer(tiny_world(seed)) }

test "the search agrees with the model on any mix of terms" (seed: u64) {
  _ = agreed_answer(with_terms(tiny_world(seed), seed))
}

test "the search agrees with the model wherever fuel comes first" (seed: u64) {
  _ = agreed_answer(with_fuel_first(tiny_world(seed), seed))
}

test "the search agrees with the model on every kind of answer" {
  set_time_limit(120s)
  expect agreed_answers(1_500, seed => [tiny_world(seed)])
    == every_kind.filter(kind => kind != "too_bulky")
}

test "the search agrees with the model on every kind of answer, with terms" {
  set_time_limit(120s)
  expect agreed_answers(1_500, seed => [with_terms(tiny_world(seed), seed)]) == every_kind
}

test "the search agrees with the model on every kind of answer, where fuel comes first" {
  set_time_limit(120s)
  expect agreed_answers(400, worlds_with_fuel_first) == every_kind
}

test "in those worlds, fuel that comes first often helps her and often hinders her" {
  set_time_limit(120s)
  var helped = 0, hindered = 0
  for seed in 0..400 {
    for request in worlds_with_fuel_first(u64(seed)) {
      ports = request.ports.map(port => Port { ..port, fuel_first: false })
      (own, without) = (standing_of(request), standing_of(Request { ..request, ports }))
      if own > without { helped += 1 }
      if own < without { hindered += 1 }
    }
  }

  expect helped >= 100 and hindered >= 100
}

test "the search agrees with the model where cargo and fuel compete, with terms or without" {
  _ = agreed_answers(200, seed => [close_call(seed), with_terms(close_call(seed), seed)])
}

test "the search agrees with the model where plans tie, with terms or without" {
  _ = agreed_answers(100, seed => [dead_heat(seed), with_terms(dead_heat(seed), seed)])
}

test "the search agrees with the model where a longer stay makes her lighter" {
  set_time_limit(120s)
  var rescued = 0  // how many ships can carry some cargo, but not the minimum
  for seed in 0..300 {
    request = burning_off(u64(seed))
    _ = agreed_answer(request, Plans(1 + seed % 12))
    least = Request { ..request, cargo: Cargo { ..request.cargo, max_tonnes: 3 } }
    if why_unsuitable(request) is none and why_unsuitable(least) is not none { rescued += 1 }
  }

  expect rescued >= 10
}

test "the search agrees with the model however short its turns are" {
  for seed in 0..100 {
    plans_per_turn = Plans(1 + seed % 12)
    _ = agreed_answer(tiny_world(u64(seed)), plans_per_turn)
    _ = agreed_answer(dead_heat(u64(seed)), plans_per_turn)
  }
}

test "the search agrees with the model on which port is too shallow" {
  var seen = Set<Text>()
  for seed in 0..300 {
    request = shallow_anywhere(u64(seed))
    if agreed_answer(request) == "too_deep" { seen.add(model.closed_ports(request).join(" ")) }
  }

  expect seen.keys().sorted() == ["", "Discharge", "Load", "Load Discharge"]
}

test "the search agrees with the model on the port to blame, in any order of speeds and distances" {
  set_time_limit(120s)
  var blamed = Map<Text, Int>()
  for i in 0..400 {
    seed = u64(i)
    plain = tiny_world(seed)
    with_all = with_fuel_first(with_terms(plain, seed), seed)
    for world in [plain, with_terms(plain, seed), with_all, burning_off(seed)] {
      request = with_ends_barely_deep(world, seed)
      why = why_unsuitable(request) else continue
      port = why.port else continue
      _ = agreed_answer(request, Plans(1 + i % 12))
      expect why_unsuitable(reordered(request, seed)) == why
      blamed.increment(port)
    }
  }

  expect blamed.size == 5 and blamed.all((_, times) => times >= 10)
}
