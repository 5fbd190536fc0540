# Notes

## Open questions
None.

## Rules that must always hold
1. No estimate misses the loading window.
2. No estimate runs below the ship's fuel reserve, at sea or in port.
3. No estimate sits too deep for a port, carries more cargo and fuel than the ship can, overfills
   her tanks, or loads more than her holds take. That includes just after fuel comes aboard.
4. The itemized amounts are for the voyage that's shown, and add up to the profit, to the cent. Each
   stay's hours, fuel and handling cost are for the cargo that's shown.
5. A batch closes only after the broker has been told of every ship, once, as estimated, unsuitable
   or canceled. A blank line changes nothing. Once she has started a batch, a mistyped line cancels
   no ship.
6. A ship is shown at her best over every cargo that she could load, however many speeds and fuel
   stops the broker gives, and is called unsuitable only if no plan keeps rules 1 to 3. A plan has at
   most 3 fuel stops.
7. The ranking puts the highest daily earnings first among ships that lose nothing. A ship that
   loses money never ranks above one that loses less, or that loses nothing.
8. The port that `too_deep` names never depends on the order of a ship's speeds or of the distances.

## Other rules that a broker would notice
### The voyage
- A ship sails as soon as she's open. Loading may end after the window has closed.
- She keeps one of her listed speeds in ballast and one laden. Speeds in between aren't tried.
- Each leg and each stay rounds its own time up to a minute, and its own fuel up to a tonne.
- A ship that's open at the load port may still fetch fuel and come back. She may call at a fuel stop
  and buy nothing, if that's the best or only way that the distances allow.
- She can buy fuel where she's open and where she loads. The discharge port sells it as any port does
  if she's open there, or stops there in ballast. No fuel is bought for the next voyage.
- Her draft falls in a straight line from `summer_draft`, by `tonnes_per_cm`, down to
  `ballast_draft`. With the keel clearance it may equal a port's depth. Tides, water density and
  load line zones aren't modeled.
- Cargo may fill her holds exactly, and fuel takes no hold space.

### The money
- A ship that's open at the load port still pays its dues, as loading counts as another call.
- Commission is worked out before any handling cost, and half a cent of it rounds up.

### Choosing a plan
- Her best plan has the highest daily earnings. When every plan loses, the least whole loss wins,
  since loss per day would reward a ship for dawdling. Of equally good plans, the one with the fewest
  stops is chosen. Of those on one route at the same speeds, it's the one with the shortest stays.
- She loads less than she could if that earns more per day, or if a shorter stay saves her reserve.
  She may also fit only with more than `min_tonnes`, if the longer stay burns off enough fuel.
- An unsuitable ship's reason goes by her plans for every cargo that her holds take, and not just
  `min_tonnes`. She's `short_of_fuel` if her tanks can't hold a delivery that she needs, or if she's
  open with less than her reserve, even at a port that sells fuel.

### Batches and connections
- A batch works on 8 ships at a time, in the order given. Ships take turns of a few milliseconds,
  whatever the cargo's terms, so a small batch doesn't wait for other brokers' large ones to finish.
- If a cancel and an estimate race, the first stands, and a cancel that loses is refused.
- Names are ordered by their bytes, so "Ship 10" comes before "Ship 2", and "Zeta" before "aurora".
- A connection is closed after 10 minutes of silence between batches, or a minute's in mid-line. A
  blank line counts as a line, both for that and for the limit of 1 MiB.
- When a line that's too long, a stall in mid-line or a shutdown ends the connection, a running batch
  is canceled and closed first. A line that's cut off by a timeout, a reset or a shutdown isn't obeyed.
- A broker who has closed only her sending side is sent a space every 2 seconds until her batch
  closes, starting 2 seconds after she does so.
- The server takes one connection for each 64 MB that it may use, and tells the next that it's full.
  There's no quota, so one caller on a private network can take every connection.
- Nothing is saved, and a connection sees only its own batch.
