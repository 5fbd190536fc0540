// The two servers that the tests in scenes/ run, on a simulated network and clock. Both are the
// real main, but the slow one has an estimator that takes time.
import cores
import server/scenarios

pub fn with_server(scenario: fn()) {
  scenarios.run(main, settings: ["--listen", "127.0.0.1:8090"], scenario)
}

// In this server, a ship's name ends with the number of seconds that her estimate takes. Then it
// panics if her name begins with `!`, and gives up if it begins with `?`.
pub fn with_slow_server(scenario: fn()) {
  scenarios.run(slow_main, settings: ["--listen", "127.0.0.1:8090"], scenario)
}

fn slow_main() -> u8 {
  serve(slow_estimator) catch e { panic("bad options: {e}") }
  0
}

fn slow_estimator(inquiry: Frozen<Inquiry>, ship: Ship) -> Outcome? {
  seconds = ship.name.trim_prefix("Ship")[1..].to_int() else panic("the name ends with a number")
  if tasks.sleep(Duration.from_seconds(seconds)) is not :woke {
    Log.line("stopped {ship.name}")
    return none
  }

  if ship.name.starts_with("!") { return cores.compute(() => buggy_outcome()) }
  if ship.name.starts_with("?") { return none }
  Log.line("worked for {seconds} s")
  estimating.outcome_for(inquiry, ship)
}

fn buggy_outcome() -> Outcome { panic("a bug in the search") }
