// Runs a batch's estimates, one for each ship, and settles each ship as hers finishes.
import cores
import tasks { Notify }
import ./batch { Batch, Outcome }
import ./inquiry { Inquiry }
import ./search { best_estimate }
import ./ship { Ship }

// More would only queue for the cores, ahead of other brokers' ships.
const max_at_once = 8

// One connection's running batch. Whoever changes it has to wake that batch's `changed`.
pub shared port Running = Batch { has_ship, is_waiting, settle, cancel_all, has_news, next_news }

// The real estimator. It returns none if its task is canceled.
pub fn on_helper_thread(inquiry: Inquiry, ship: Ship) -> Outcome? {
  cores.compute(() => outcome_for(inquiry, ship))
}

pub fn outcome_for(inquiry: Inquiry, ship: Ship) -> Outcome {
  :estimated(best_estimate(inquiry, ship) catch e { return :unsuitable(e) })
}

pub fn estimate_all(
  inquiry: Inquiry,
  changed: Notify,
  estimator: concurrent fn(Inquiry, Ship) -> Outcome?,
) {
  tasks.each_index(inquiry.ships.size, max_tasks: max_at_once, i => {
    ship = inquiry.ships[i]

    // Canceling a ship stops her estimate, which makes way for the next one.
    outcome = tasks.cancel_when(
      () => estimator(inquiry, ship),
      () => {
        _ = changed.wait_until(forever, () => not Running.is_waiting(ship.name))
      },
    ) else return
    if Running.settle(ship.name, outcome) { changed.wake_all() }
  })
}
