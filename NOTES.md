# Notes

## Open questions
None.

## Rules that must always hold
1. No estimate misses the loading window.
2. No estimate runs below the ship's fuel reserve, at sea or in port.
3. No estimate sits too deep for a port, carries more cargo and fuel than the ship can, overfills
   her tanks, or loads more than her holds take. That includes just after fuel comes aboard.
4. The itemized amounts are for the voyage that's shown, and add up to the profit, to the cent. Each
   stay's hours, fuel and handling cost are for the cargo that's shown.
5. A batch closes only after I've been told of every ship, once, as estimated, unsuitable or
   canceled. A blank line changes nothing. Once I've started a batch, a mistyped line cancels no
   ship.
6. A ship is shown at her best over every cargo that she could load, however many speeds and fuel
   stops I give, and is called unsuitable only if no plan keeps rules 1 to 3. A plan has at most 3
   fuel stops.
7. The ranking puts the highest daily earnings first among ships that lose nothing. A ship that
   loses money never ranks above one that loses less, or that loses nothing.
8. The port that `too_deep` names never depends on the order of a ship's speeds or of the distances.

## Other rules that a broker would notice
- Daily earnings count the time from when a ship is open until she has discharged. She sails at once.
- Her best plan has the highest daily earnings. When every plan loses, the least whole loss wins,
  since loss per day would reward a ship for dawdling.
- A ship that needs a fourth fuel stop is `short_of_fuel`, or `no_route` if the distances allow no
  other way.
- What the voyage burns of the fuel already aboard is charged at the broker's price for that ship.
  No fuel is bought for the next voyage.
- The window bounds her arrival, and not the end of loading. If she's early, she waits for it.
- She keeps one of her listed speeds in ballast and one laden. Speeds in between aren't tried.
- Each leg and each stay rounds its time up to a minute and its fuel up to a tonne.
- Cargo may fill her holds exactly, and fuel takes no hold space.
- With a rate, a stay is her own cargo at that rate, rounded up to a whole hour, plus the hours
  given. Without one, it's the hours given, whatever she carries.
- She may load less than she could, if that earns more per day or a shorter stay saves her reserve.
  She may also fit only with more than `min_tonnes`, if the longer stay burns off enough fuel.
- She takes fuel at the end of a stay, so the reserve has to hold until then. At a port with
  `fuel_first` she takes it all as she arrives, before any wait, and has to arrive with her reserve.
- Fuel that comes first has to fit before she burns any: in her tanks, or she's `short_of_fuel`, and
  within her deadweight and the port's depth, with the cargo that she arrived with. So `fuel_first`
  can cost her cargo, or rule out a plan that works without it.
- She can buy where she's open and where she loads, but not as she discharges, whatever `fuel_first`
  says. If she's open at the discharge port, or stops there in ballast, it sells as any port does.
- A ship that's open with less than her reserve is `short_of_fuel`, even if that port sells fuel.
- Her draft falls in a straight line from `summer_draft`, by `tonnes_per_cm`, down to
  `ballast_draft`. With the keel clearance it may equal a port's depth. Tides, water density and
  load line zones aren't modeled.
- She pays dues at every call except the one where she's open. If she's open at the load port,
  loading counts as another call, so she pays its dues.
- A passage doesn't arrive at a port twice, or stop for fuel where it began. A ship that's open at
  the load port may still fetch fuel and come back. She may call at a fuel stop and buy nothing, if
  that's the best or only way that the distances allow.
- Commission is on the whole freight, before any handling cost, and half a cent rounds up. Daily
  earnings round half to even.
- Of equally good plans, the one with the fewest stops is chosen. Of those on one route at the same
  speeds, it's the one with the shortest stays.
- A ship whose holds can't take `min_tonnes` is `too_bulky`, whatever else would stop her. Any other
  reason is what stopped the plan that got furthest, in README.md's order, at any cargo that her
  holds take.
- One mistake in a request, including an unknown field, refuses all of it. src/units.stet has each
  quantity's range.
- If a cancel and an estimate race, the first stands, and a cancel that loses is refused.
- A batch works on 8 ships at a time, in the order given. Ships take turns of a few milliseconds,
  whatever the cargo's terms, so a small batch doesn't wait for other brokers' large ones to finish.
- A blank line has the limits of any line. One of over 1 MiB ends the connection, and any other
  starts the 10 minutes of silence again.
- When a line that's too long or a shutdown ends the connection, a running batch is canceled and
  closed first.
- A broker who has closed only her sending side is sent a space every 2 seconds until her batch
  closes, starting 2 seconds after she does so.
- A line that's cut off by a timeout, a reset or a shutdown isn't obeyed.
- A connection is closed after 10 minutes of silence between batches, or a minute's in mid-line.
- The server takes one connection for each 64 MB that it may use, and tells the next that it's full.
- There's no sign-in or quota, so one caller on a private network can take every connection. Nothing
  is saved, and a connection sees only its own batch.
