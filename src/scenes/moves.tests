// Draws a broker's moves at random, and compares what she hears with a plain model.
import server/scenarios
import ../main { with_slow_server }
import ../samples { aurora, example_with_durban }
import ../ship { Ship }
import ./broker { cancel_batch, cancel_ship, gist, heard_after, line_for, send }

// Ships in order of name, with how each one's estimate ends. That's halfway through a 10 s pause.
table Hull | ship: Str | seconds: Int | verdict: Str {
  broken   | "?15"     | 15           | "canceled"
  quick    | "A5"      | 5            | "estimated"
  slow     | "B35"     | 35           | "estimated"
  deep     | "D25"     | 25           | "unsuitable"
}

table Blank | text: Str {
  space     | " "
  tab       | "\t"
  carriage  | "\r"
}

// A line that isn't JSON.
type Slip = cut_off(ship: Hull?, kept: u8) | noise(List<u8>) | web_request

fn Slip.line(self) -> List<u8> {
  match self {
    :cut_off(hull, kept) => {
      cancel = hull.map(each => cancel_ship(each.ship)) else Text(cancel_batch)
      copy cancel.bytes[..1 + Int(kept) % (cancel.size - 1)]
    }
    :noise(bytes) => bytes.filter(byte => byte != '\n') + [u8('{')]
    :web_request => copy "POST / HTTP/1.1\r".bytes
  }
}

type Move = start | pause | cancel(Hull) | cancel_all | blank_line(List<Blank>) | mistype(Slip)
type Moves = List<Move> where it.size <= 12

// What a broker should hear, worked out from README.md.
data PlainBatch { waiting: List<Hull> = [], seconds: Int = 0, told: List<Text> = [] }

fn PlainBatch.answer(edit self, move: Move) -> List<Text> {
  if @waiting.is_empty() {
    if move is :pause | :blank_line(_) { return [] }
    if move is :mistype(_) { return ["refused: that line isn't JSON"] }
    if move is not :start { return ["refused: no batch is running"] }
    self = PlainBatch { waiting: copy Hull.all[..] }
    return ["started 4"]
  }

  if move is :pause { @seconds += 10 }
  ended = match move {
    :start => return ["refused: a batch is already running"]
    :pause => @waiting.filter(hull => hull.seconds < @seconds)
    :cancel(hull) if @waiting.has(hull) => @waiting.filter(each => each == hull)
    :cancel(hull) => return ["refused: {hull.ship} is already accounted for"]
    :cancel_all => copy @waiting
    :blank_line(_) => return []
    :mistype(_) => return ["refused: that line isn't JSON"]
  }

  news = ended.map(hull => "{if move is :pause { hull.verdict } else { "canceled" }} {hull.ship}")
  @told += news
  @waiting.retain(hull => not ended.has(hull))
  said = news.map(line => if move is :pause and line == "canceled {Hull.broken.ship}" {
    "{line}: estimate_failed"
  } else {
    line
  })

  if not @waiting.is_empty() { return said }
  said + ["closed {@listed("estimated")}/{@listed("unsuitable")}/{@listed("canceled")}"]
}

fn PlainBatch.listed(self, verdict: Str) -> Text {
  Hull.all.map(hull => hull.ship).filter(ship => @told.has("{verdict} {ship}")).join(",")
}

test "whenever a broker starts, cancels or mistypes, she hears what a plain model does" (
  moves: Moves,
) with scenarios {
  var request = example_with_durban()
  request.ships = Hull.all.map(hull => Ship {
    ..aurora(),
    name: hull.ship,
    summer_draft: if hull is :deep { 18 } else { 13 },
  })

  with_slow_server(() => {
    var model = PlainBatch {}
    for move in [Move.start] + moves + List.filled(4, Move.pause) {
      heard = match move {
        :start => gist(send("ann", line_for(request)))
        :pause => heard_after("ann", 10s)
        :cancel(hull) => gist(send("ann", cancel_ship(hull.ship)))
        :cancel_all => gist(send("ann", cancel_batch))
        :blank_line(blanks) =>
          gist(send("ann", blanks.map(blank => blank.text).join(""), timeout: 100ms))
        :mistype(slip) => gist(send("ann", slip.line()))
      }

      expect heard == model.answer(move)
    }
  })
}
