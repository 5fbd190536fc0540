// Helpers that ask the search about a request's first ship.
import ./estimate { Estimate }
import ./inquiry { Inquiry, Request }
import ./search { best_estimate, Plans }
import ./unsuitable { Obstacle, Unsuitable }

pub fn estimate_for(request: Request, plans_per_turn: Plans = 5_000) -> Estimate {
  best_estimate(Frozen.of(Inquiry.new(request)), request.ships[0], plans_per_turn)
    else panic("nothing cancels it")
}

pub fn why_unsuitable(request: Request) -> Unsuitable? {
  _ = estimate_for(request) catch Unsuitable(e) { return e }
  none
}

// Her cargo, the ports where she stops for fuel, her profit and her daily earnings.
pub fn key_figures(estimate: Estimate) -> Text {
  stops = estimate.calls.filter(call => call.purpose is :fuel).map(call => call.port)
  accounts = estimate.accounts
  "{estimate.cargo_tonnes} t by [{stops.join(" ")}]: {accounts.profit}, {accounts.daily_earnings}"
}

// Greater is better. Ships with a plan go by its merit, above the rest, who go by how far they got.
pub fn standing_of(request: Request) -> (Int, Int) {
  estimate = estimate_for(request) catch Unsuitable(e) { return (Int(e.reason), 0) }
  (Obstacle.all.size, estimate.accounts.merit().units)
}
