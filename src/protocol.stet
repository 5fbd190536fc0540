// What a broker and the server say to each other: one JSON object on each line.
import json { Json }

pub const max_line_size = 1 << 20

pub type Command = cancel_ship(ShipChoice) | cancel_batch
pub Command is Json { tag = :member("type") }

pub type Message = refused(Refusal)
pub Message is Json { tag = :member("type") }

pub data ShipChoice { ship: Text }
pub data Refusal { reason: Text }

// `not_json` suggests that the client speaks some other protocol. `invalid` is only a mistake.
pub type BadLine = not_json | invalid(Text)

// Unknown fields are refused, so that a misspelled one can't silently change an estimate.
pub fn parse_command(line: [u8]) -> Command fails BadLine {
  _ = json.parse(line) catch _ { fail BadLine.not_json }
  json.decode_strict<Command>(line) catch e { fail BadLine.invalid(e.public_message()) }
}

pub fn refusal(reason: Str) -> Message { :refused(Refusal { reason }) }

pub fn Message.line(self) -> Text { "{json.encode(self)}\n" }
