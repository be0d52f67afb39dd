# Notes

## Open questions
- **What if a run crashes the checker every time?** The spec forbids both disqualifying it and
  giving it a prize unchecked. So its boards stay provisional, and it's tried again until someone
  mends the checker. There's no way to overrule a run by hand.
- **Which submission is the earlier one?** The one that the worker accepted first. A time from a
  player's device could be forged, so the worker reads none.
- **When does a board close?** When the game's server says so, in order with the submissions. The
  worker has no calendar and no time zone.

## Rules that always hold
1. Every prize goes to a run that a checker has verified.
2. The winners are the same as if every run had been checked.
3. A player appears once on a board, with their best run, and a tie goes to the earlier submission.
4. A checker that crashes never disqualifies anyone.
5. No check is spent on a run that isn't in a prize position, and a closed board is final as soon as
   the unchecked runs can't matter.
6. An accepted run is never lost, and a final board never changes, even if the worker is killed.

## Other rules
- A score is a whole number of 64 bits, and higher is better.
- Players, runs and boards are ids that are compared byte for byte. So `player` should be an account's
  id, and not a name that can be typed in two ways.
- Ids and replays are never altered, so one that has half a surrogate pair is refused. Send binary
  moves in an encoding such as Base64.
- A run that names an unknown board is refused whole. One that's late for some of its boards counts
  on the rest, and one that's late for all of them is refused.
- A run's id can't be used for a different submission, and a board can't be reopened or have its
  number of prizes changed.
- A board with fewer genuine players than prizes is final with fewer winners.
- A blank line gets no reply, but counts in the line numbers, which begin at 1 in each run of the
  worker. Unknown fields are ignored.
- Lines that arrive together share one update of the standings.
- Open boards' leaders are checked too, but closed boards go first, and then whichever run has waited
  longest. A helper stays idle rather than check a fallback ahead of time.
- A check goes on if its run is displaced, and the verdict is kept in case the run comes back. It's
  only stopped if the worker has nothing else to do and exits.
- After a crash, a run waits 1 s, and twice as long each time up to 5 minutes. After five crashes it
  no longer goes ahead of open boards. A restart forgets these counts.
- A checker that's missing, times out, prints over 1 MiB or leaves a process running has crashed.
- While nobody reads the output, running checks finish, but no new ones start.
- If the state folder is in use, the worker waits a few seconds for it before it exits with 1.
- After a crash, the worker needs room on the disk for a copy of the journal, or it exits with 1.
- A damaged journal stops the worker from starting.
