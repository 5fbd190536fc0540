// What a broker and the server say to each other: one JSON object on each line.
import format { Flat }
import json { Json }
import ./batch { News, Report, Summary }
import ./estimate { Estimate }
import ./inquiry { Request }
import ./units { Name }
import ./unsuitable { Unsuitable }

pub const max_line_size = 1 << 20

pub type Command = estimate(Request) | cancel_ship(ShipChoice) | cancel_batch
pub Command is Json { tag = :member("type") }

pub type Message =
  | started(Started)
  | estimated(About<Estimate>)
  | unsuitable(About<Unsuitable>)
  | canceled(Cancellation)
  | closed(Summary)
  | refused(Refusal)

pub Message is Json { tag = :member("type") }

pub data Started { ships: Int }
pub data About<T> { ship: Name, details: Flat<T> }
pub data ShipChoice { ship: Name }
pub data Cancellation { ship: Name, reason: CancelReason? = none }
pub type CancelReason = | estimate_failed
pub data Refusal { reason: Text }

// Why a line isn't a command, in words for the broker.
pub data BadLine { reason: Text, is_json: Bool }

// Returns none for a blank line. Unknown fields are refused, so that a misspelled one can't
// silently change an estimate.
pub fn parse_command(line: [u8]) -> Command? fails BadLine {
  if line.all(byte => byte is ' ' | '\t' | '\r') { return none }

  // A field that's given twice is still JSON, so it's left for the decoding to refuse.
  any_json = json.Options { allow_duplicates: true, keep_deeper_raw: true }
  _ = json.parse_with(line, any_json) catch _ {
    fail BadLine { reason: "that line isn't JSON", is_json: false }
  }

  json.decode_strict<Command>(line) catch e {
    fail BadLine { reason: e.public_message(), is_json: true }
  }
}

pub fn refusal(reason: Str) -> Message { :refused(Refusal { reason }) }

pub fn message_for(take news: News) -> Message {
  claim result.as_news() == old news

  match take news {
    :report(Report { ship, outcome }) => match take outcome {
      :estimated(estimate) => :estimated(About { ship, details: Flat(estimate) })
      :unsuitable(why) => :unsuitable(About { ship, details: Flat(why) })
      :canceled => :canceled(Cancellation { ship })
      :broke_down => :canceled(Cancellation { ship, reason: :estimate_failed })
    }
    :closed(summary) => :closed(summary)
  }
}

// What a broker learns of her batch from this message.
spec fn Message.as_news(self) -> News? {
  match self {
    :estimated(about) =>
      :report(Report { ship: about.ship, outcome: :estimated(about.details.value) })
    :unsuitable(about) =>
      :report(Report { ship: about.ship, outcome: :unsuitable(about.details.value) })
    :canceled(Cancellation { ship, reason }) =>
      :report(Report { ship, outcome: if reason is none { :canceled } else { :broke_down } })
    :closed(summary) => :closed(summary)
    :started(_) | :refused(_) => none
  }
}

pub fn Message.line(self) -> Text { "{json.encode(self)}\n" }
