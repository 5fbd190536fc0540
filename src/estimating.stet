// Runs a batch's estimates, one for each ship, and settles each ship as hers finishes.
import tasks { Notify }
import ./batch { Batch, Outcome }
import ./inquiry { Inquiry }
import ./search { best_estimate }
import ./ship { Ship }

// More would only hold more routes in memory, and take more turns from other brokers' ships.
const max_at_once = 8

// One connection's running batch. Whoever changes it has to wake that batch's `changed`.
pub shared port Running = Batch { has_ship, is_waiting, settle, cancel_all, has_news, next_news }

// The real estimator. It returns none if its task is canceled.
pub fn outcome_for(inquiry: Frozen<Inquiry>, ship: Ship) -> Outcome? {
  estimate = best_estimate(inquiry, ship) catch e { return :unsuitable(e) }
  :estimated(try estimate)
}

pub fn estimate_all(
  inquiry: Frozen<Inquiry>,
  changed: Notify,
  estimator: concurrent fn(Frozen<Inquiry>, Ship) -> Outcome?,
) {
  tasks.each_index(inquiry.ships.size, max_tasks: max_at_once, i => {
    ship = inquiry.ships[i]

    // Canceling a ship stops her estimate, which makes way for the next one.
    outcome = tasks.cancel_when(
      () => contained(inquiry, ship, estimator),
      () => {
        _ = changed.wait_until(forever, () => not Running.is_waiting(ship.name))
      },
    )

    // However her estimate ended, the batch mustn't be left waiting for her.
    if Running.settle(ship.name, outcome) { changed.wake_all() }
  })
}

// A panic or a limit ends just this ship's estimate, and not the connection.
fn contained(
  inquiry: Frozen<Inquiry>,
  ship: Ship,
  estimator: concurrent fn(Frozen<Inquiry>, Ship) -> Outcome?,
) -> Outcome {
  outcome = tasks.isolated(() => estimator(inquiry, ship)) catch tasks.StopReport(report) {
    match report.reason {
      :panic | :memory | :cpu => {
        Log.line("an estimate was stopped: {report}")
        return :broke_down
      }
      :shutdown => return :canceled
      :canceled => none
    }
  }

  // A shutdown cancels this task before it cancels her, and that's no breakdown.
  outcome else if tasks.is_canceled() { :canceled } else { :broke_down }
}
