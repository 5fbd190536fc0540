// The expected figures were worked out by hand.
import ./inquiry { Request }
import ./samples { change_port, february, soybeans }

fn estimate_after(change: fn(edit Request)) -> Estimate {
  var request = soybeans()
  change(edit request)
  best_estimate(Inquiry.new(request), request.ships[0])
}

// The ports after the first, each with the speed that leads there and the fuel that's bought there.
fn plan_after(change: fn(edit Request)) -> Text {
  calls = estimate_after(change).calls
  calls[1..].map(call => "{call.port} {call.knots} +{call.fuel_bought}").join(", ")
}

const slow_and_direct = "Santos 10.00 +771, Qingdao 10.00 +0"

test "an estimate shows each port's fuel and drafts" {
  estimate = estimate_after(_ => {})
  expect estimate.cargo_tonnes == 59_097
  expect estimate.accounts.daily_earnings == 22_018.87
  expect estimate.calls.map(call => "{call.port} {call.fuel_on_arrival} {call.fuel_on_departure}")
    == ["Dakar 500 500", "Santos 350 903", "Singapore 103 309", "Qingdao 109 100"]
  expect estimate.calls.map(call => "{call.draft_on_arrival} {call.draft_on_departure}")
    == ["7.00 7.00", "7.00 13.00", "12.87 12.91", "12.87 7.00"]
}

test "a tight window makes her hurry to the load port" {
  plan = plan_after(request => {
    request.cargo.loading_window.opens = february("05T00:00")
    request.cargo.loading_window.closes = february("10T00:00")
  })

  expect plan == "Santos 12.50 +655, Singapore 10.00 +209, Qingdao 10.00 +0"
}

test "high freight pays for speed, and makes a stop too slow" {
  expect plan_after(request => request.cargo.freight_per_tonne = 100)
    == "Santos 12.50 +1464, Qingdao 12.50 +0"
}

test "a fuel stop is skipped if it costs more than it saves, or is too shallow" {
  expect plan_after(request => change_port(edit request, "Singapore", port => port.dues = 6_000))
    == slow_and_direct
  expect plan_after(request => change_port(edit request, "Singapore", port => port.depth = 11))
    == slow_and_direct
}

test "small tanks make her fill up, and then stop at a dear port" {
  expect plan_after(request => request.ships[0].fuel_capacity = 600)
    == "Santos 10.00 +262, Durban 10.00 +306, Singapore 10.00 +209, Qingdao 10.00 +0"
}

test "when every plan loses money, she doesn't dawdle to spread the loss" {
  expect plan_after(request => {
    request.cargo.freight_per_tonne = 0
    change_port(edit request, "Singapore", port => port.fuel_price = 600)
  }) == slow_and_direct
}

test "an unsuitable ship is told what stopped her best attempt" {
  expect estimate_after(request => request.distances = []) fails Unsuitable {
    reason: :no_route,
    ..,
  }

  expect estimate_after(
    request => request.ships[0].open_at = february("07T00:01")
  ) fails Unsuitable { reason: :misses_window, .. }
  expect estimate_after(request => request.ships[0].fuel_capacity = 502) fails Unsuitable {
    reason: :short_of_fuel,
    ..,
  }

  expect estimate_after(request => request.cargo.min_tonnes = 60_000) fails Unsuitable {
    reason: :too_heavy,
    ..,
  }

  expect estimate_after(request => request.ports[2].depth = 11) fails Unsuitable {
    reason: :too_deep,
    port: "Qingdao",
  }
}
