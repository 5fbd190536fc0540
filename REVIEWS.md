# Reviews

## 2027-01-09, at 4d240d6
Two small bugs, both in the port that `too_deep` names. No wrong estimate, reason or ranking was
found, and no panic or lost ship.

### What was tried
All on the built server.
- About 118,000 random ships, 3,860 of them full-size, with mixes of the cargo's terms and
  `fuel_first`, against a new model that tries every tonne of cargo and fuel. The best earnings or
  least loss, the number of stops and the reason agreed every time.
- Odd times, numbers and names, nulls, repeated fields, lines at and over 1 MiB, a line split across
  the end of a batch, two requests at once, a browser's request, and the server's own messages.
- 16 brokers at once, racing cancels against 960 batches. Both timeouts, a full server, and a
  shutdown and restart while busy.
- 1,783 forty-ship batches at rates of 300 to 20,000 tonnes a day, of which the slowest took 1.1 s.
  The largest request, with every term and `fuel_first`, took 86 s.

Each case below starts from examples/soybeans.json, without Borealis.

### Bugs
1. **The port that `too_deep` names depends on the order of a ship's speeds.**
   - Input: Santos has `depth` 12.5, Singapore has `depth` 10, and there's no distance from Santos to
     Qingdao. List Aurora's 12.5 knots before her 10.
   - Right answer: `too_deep` at Singapore, which is what she gets with 10 knots first. It's the same
     ship, and no rule gives the order of her speeds a meaning. At 10 knots she can leave Santos, so
     only Singapore stops her: with 20 m there, she's estimated at 50,097 tonnes.
   - The program said `too_deep` at Santos. With 30 m at Santos she's still too deep, at Singapore.
2. **Among routes with equally few stops, `too_deep` doesn't always go by the order of `ports`.**
   - Input: Santos has no `fuel_price`, Singapore has `depth` 10, and Aurora has 1,100 `fuel_aboard`.
     Put `{"name":"Recife","depth":6,"fuel_price":600,"fuel_stop_hours":12}` first in `ports`, 1,700
     miles from Dakar and 1,200 from Santos. She needs one stop, at Recife in ballast or at Singapore
     laden, and either would do if it were deep enough.
   - Right answer: `too_deep` at Recife, since NOTES.md says that "among those routes it goes by the
     order of `ports`".
   - The program said Singapore, whether Recife was first or last. Both ports do stop her, so this
     does little harm.

### For the owner to decide
These follow README.md or NOTES.md, but could hurt a broker.
- **`too_deep` can name a port that she could use, and not the one that she never could.** With
  Santos at 12.5 m and Qingdao at 11.35 m, it names Santos. She can leave Santos if she fuels at
  Singapore, but can never enter Qingdao, as she has to bring the 9 tonnes that she burns there.
- **`fuel_first` can lose a good ship.** With tanks of 914 tonnes, Aurora earns 22018.87 a day, but is
  `short_of_fuel` if Santos has `fuel_first`. She can't ask for the barge to come later.
- **Her deepest draft may not be shown.** Give Singapore `fuel_first` and 240 `fuel_stop_hours`, give
  her 10 `port_fuel_per_day`, and drop the direct distance. The call shows 12.87 m and 12.91 m, but
  its figures put her at 12.93 m after the delivery. That's still held to the port's depth.
- **One tonne under her reserve rules her out, even beside a fuel barge.** Open at Santos on
  February 10 with 99 tonnes, she's `short_of_fuel`. With 100 she earns 27090.33 a day.
- **A ship that needs a fourth fuel stop can be called `no_route`,** though the distances join the
  ports, as with five legs of 1,200 miles from Santos to Qingdao. Nothing tells the broker that the
  limit of 3 stops is why.
- **The worst terms are slow even for forty ships.** With five speeds, four fuel stops, rates near 220
  tonnes a day and nearly equal plans (test/run.py's `close_race`, on `knife_edge`'s terms), they took
  57 s. With ordinary distances and prices, those rates took under a second.
- **One caller can shut everyone else out.** With room for four connections, four that had sent only a
  blank line left the next broker with "the server is full". A blank line every few minutes keeps a
  connection open.

## 2027-01-09, a second look, at fd2ab57
One bug, which is of speed alone. No wrong estimate, reason or ranking was found, and no panic or
leak. The code hasn't changed since the review above, so its two bugs still stand.

### What was tried
All on the built server, and mostly where the review above didn't look.
- The tie rules, on about 377,000 small ships with free fuel, legs of 0 miles and 10,000-hour stays,
  against another model that tries everything. Of the 37,800 that had a plan, 6,100 had a tie in
  stops and 8,300 in stays. The earnings, both tie rules and the reasons agreed every time.
- 37,000 ships from all over the allowed ranges, up to a million tonnes. Splitting the range of cargo,
  fixing the cargo, shuffling the lists, and deeper ports with larger tanks each did what they should.
- Lines of 1 MiB meant to use up memory or time, between batches and during one: deep nesting,
  100,000 fields, a million digits and 39,000 ports.
- 480,000 batches on one connection, and 3,200 batches of 200 ships that were canceled or reset, in
  256 MB. Memory stayed level. In 330,000 races, `cancel_batch` was refused just when it lost.
- 340 batches of 200 ships at once, with a cancel, a small batch and a shutdown among them. A flood
  of blank lines, IPv6, a request sent over 10 minutes, slow readers, and 16-minute batches for a
  silent broker and for one who had closed her sending side.
- A search for ordinary requests that are slow, which found the bug.

### Bugs
1. **Forty ships on a short voyage with slow ports take minutes, where seconds would do.**
   - Input: start from examples/soybeans.json, without Borealis or Singapore.
     - The cargo has `min_tonnes` 30000, both rates at 1000, and 0 `load_hours` and `discharge_hours`.
     - Add ports F1 to F12. Port Fk has `depth` 20, `dues` 4000, `fuel_price` 500 + 10k and
       `fuel_stop_hours` 12.
     - The ports lie along one coast: Dakar at mile 0, Santos at 325, Qingdao at 650 and Fk at 50k.
       In place of the example's distances, give every pair the difference.
     - Send forty copies of Aurora, open at 2027-02-09T00:00:00Z, with twelve speeds. For k from 0 to
       11, she makes 10 + k/2 knots on 15 + 2k tonnes a day in ballast, and 20 + 2k laden.
   - Right answer: 59,666 tonnes and 16107.11 a day for each, within seconds. With `min_tonnes` 59000,
     the very same messages come in 7.5 s, and without rates the batch takes 3 s. A broker "has
     minutes", and these aren't README.md's worst terms, as the freight pays for the port fuel about
     ten times over.
   - The program gave that answer after 146 s, and after 429 s in a second run, when the machine was
     slower. It used more processor time than the largest request of 200 ships at rates of 8,000
     (564 s against 389 s). It takes many speeds and stops to get to minutes: with five speeds it took
     19 s, and with five speeds and four fuel stops, 0.6 s.

### For the owner to decide
- **A broker who hangs up can leave her batch running for a long time.** It stops only once a send
  fails, as NOTES.md says, and nothing is sent until a ship finishes. After an ordinary close, forty
  ships on the worst terms (test/run.py's `knife_edge`) were still being estimated 25 minutes later,
  on a server with one core. A broker who gives up and tries again competes with her own old batch.
- **One slip in typing a cancel loses the batch.** `{"type":"cancel_ship","ship":"Ship 3"`, without
  its last brace, canceled all forty ships and ended the connection. NOTES.md says so, but README.md
  says only that a command that can't be obeyed "changes nothing".
- **A broker who stops reading for over a minute can lose a large batch.** With 200 ships and port
  names of 100 bytes, or 425 KB of estimates, a pause of 90 s got her 57 lines and a reset, with no
  `closed`. A pause of 50 s did no harm, and nor did one of 200 s with 318 KB. This is the server
  library's limit on a stalled write, but neither README.md nor NOTES.md mentions it.
