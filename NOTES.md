# Notes

## Open questions
SPEC.md leaves these open. Each says what the program does until the owner decides.

- **Which plan is best when every plan loses money?** The one that loses least in all. Loss per day
  would reward a ship for dawdling. Ships are still ranked by daily earnings.
- **How is the fuel already aboard paid for?** What the voyage burns of it is charged at a price
  that the broker gives for each ship, so full tanks don't flatter a ship. No fuel is bought for the
  next voyage.
- **Does a ship have to finish loading within the window?** No. She has to arrive by the time it
  closes, and waits if she arrives before it opens.
- **Who may connect?** Anyone who can reach the port. Nothing is saved, and a connection sees only
  its own batch.

## Rules that must always hold
1. No estimate misses the loading window.
2. No estimate runs below the ship's fuel reserve, at sea or in port.
3. No estimate sits too deep for a port, or carries more cargo and fuel than the ship can.
4. The itemized amounts add up to the profit, to the cent.
5. A batch closes only after I've been told of every ship, once, as estimated, unsuitable or
   canceled.
6. A ship is shown at her best, and is called unsuitable only if no plan keeps rules 1 to 3.
7. The ranking puts the highest daily earnings first.
