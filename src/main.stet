// ships --listen HOST:PORT
//
// Ranks ships for a cargo. README.md describes the protocol.

import cli
import net
import tasks
import server/listener
import ./batch { Outcome }
import ./estimating
import ./inquiry { Inquiry }
import ./ship { Ship }
import ./talk

data Options is cli.Cli {
  listen: net.Address,  // where brokers connect
}

// The exit code is 2 for a bad option, and 1 for any other failure.
fn main() { serve(estimating.outcome_for) }

// Tests pass an estimator that takes simulated time, so that they can act while it works.
fn serve(estimator: concurrent fn(Frozen<Inquiry>, Ship) -> Outcome?) {
  Options { listen: address } = cli.read<Options>("ships")
  has_listened = listener.serve(
    address.host,
    address.port,
    talk.options,
    port => Console.line("listening on {address.line_with_port(port)}"),
    connection => talk.handle_connection(edit connection, estimator),
    talk.send_goodbye,
  )
  if not has_listened { tasks.quit(1) }
}
