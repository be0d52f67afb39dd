# Notes

## Open questions
- **What if a run crashes the checker every time?** The spec forbids both disqualifying it and
  giving it a prize unchecked. So its boards stay provisional, and it's tried again until someone
  mends the checker. There's no way to overrule a run by hand.
- **Which submission is the earlier one?** The one that the worker accepted first. A time from a
  player's device could be forged, so the worker reads none.
- **When does a board close?** When the game's server says so, in order with the submissions. The
  worker has no calendar and no time zone.

## Rules that always hold
1. Every prize goes to a run that a checker has verified.
2. The winners are the same as if every run had been checked.
3. A player appears once on a board, with their best run, and a tie goes to the earlier submission.
4. A checker that crashes never disqualifies anyone.
5. No check is spent on a run that isn't in a prize position, and a closed board is final as soon as
   the unchecked runs can't matter.
6. An accepted run is never lost, and a final board never changes, even if the worker is killed.
