# Notes

## Open questions
- **Should a checker's 2 seconds run past `--timeout`?** They don't. If a checker exits just before
  its limit, and what it started is still running at the limit, the check has timed out. The worker
  only hears of the exit once all those processes have ended, so allowing more would also let a slow
  checker run over.
- **Which submission is the earlier one?** The one that the worker accepted first. A time from a
  player's device could be forged, so the worker reads none.
- **When does a board close?** When the game's server says so, in order with the submissions. The
  worker has no calendar and no time zone.
- **Should the worker try once more before it gives up?** A checker that's down for 15 s can crash
  five times on each run. If the input ends before they're all verified, the worker exits with 3 at
  once, even if the checker works again and is replaying one of them. A restart finishes the job.
  Waiting for one more try of each run would delay the exit by up to `--timeout` for each.
- **Should a journal that has lost its end be refused?** One that a bad copy has cut short looks like
  one whose last write a crash interrupted, so the worker starts without the missing records. A final
  board can then reopen and get other winners. Noting the journal's length in a second file would
  catch that, at the cost of more syncs for each save.

## Rules that always hold
1. Every prize, old or added, goes to a run that a checker has verified, and only a ruling or the
   checker's `invalid` ever disqualifies a run.
2. A board's winners are the same as if every run had been checked, leaving out just those that were
   excluded when it became final.
3. A player appears once on a board, with their best run, and a tie goes to the earlier submission.
4. A check that crashes or is stopped never disqualifies anyone.
5. No check is spent on a run that isn't in a prize position, and a closed board is final as soon as
   the unchecked runs can't matter.
6. An accepted run, ruling, lift or raise is never lost, even if the worker is killed.
7. A board is final from the line or verdict that makes it so, printed yet or not. It never changes
   after that, whatever is banned, struck, lifted or raised, and even if the worker is killed.
8. A run is excluded while any ban on its player or strike on it is in force. It then has no place on
   a board that isn't final, and isn't handed out for a check.
9. Prizes are never taken away. Adding some never costs anyone their place, or changes the order of
   those who have one.

## Other rules
- A score is a whole number of 64 bits, and higher is better.
- Players, runs, boards and rulings are ids that are compared byte for byte. So `player` should be an
  account's id, and not a name that can be typed in two ways.
- Ids and replays are never altered, so one that has half a surrogate pair is refused. Send binary
  moves in an encoding such as Base64.
- A run that names an unknown board is refused whole. One that's late for some of its boards counts
  on the rest, and one that's late for all of them is refused. `late_for` has each board once, where
  it's first named.
- A run's id can't be used for a different submission, and a board can't be reopened.
- An `open` or a `raise` with a total that the board has, or once had, is a repeat, even once the board
  is final. A total that a raise skipped over isn't one that it had.
- A final board takes a higher total only if the new places have to stay empty, because each of its
  players has a prize or only false runs. An excluded run still stands in the way, since its ruling
  may be lifted, or may have come after the board was final.
- A total in a refusal's reason has commas, as in "1,200 prizes".
- A board with fewer genuine players than prizes is final with fewer winners. So a ruling that
  excludes a closed board's last run makes it final with none, and a lift can't undo that.
- To replace a ruling, send the new one before the lift, or a board may become final between them.
- A ban or strike that's sent again gets the `late_for` of that moment, even if it has been lifted.
- A blank line gets no reply, but counts in the line numbers, which begin at 1 in each run of the
  worker. Unknown fields are ignored.
- A refusal isn't remembered. So a line that came before its board was opened can be accepted when
  it's sent again after a crash.
- Lines that arrive together share one update of the standings.
- Open boards' leaders are checked too, but closed boards go first, and then whichever run has waited
  longest. A helper stays idle rather than check a fallback ahead of time.
- A check goes ahead if its run is displaced or excluded after it's handed out, even by lines that
  were already waiting. The verdict is kept in case the run comes back. A check is only stopped by its
  time limit, by the worker's exit, which doesn't wait for a run that has no place, or because its run
  is excluded and another needs the helper.
- A stopped checker gets SIGTERM, and a second to end before it's killed. Its helper isn't free until
  then, and a lift in that time doesn't save the check. A check that had already ended keeps its result.
- A run that's held back after a crash isn't ready, so no check is stopped for it until its wait is over.
- After a crash, a run waits 1 s, and twice as long each time up to 5 minutes. After five crashes it
  no longer goes ahead of open boards. A restart forgets these counts, but a ruling or a lift doesn't.
- A run's fifth crash prints `stuck` even if the run was displaced or excluded during that check.
- A checker that can't be started, times out or prints over 1 MiB has crashed. It can't be started if
  it's inside the state folder, or if `--helpers` has used up the worker's open files.
- While nobody reads the output, running checks finish, but no new ones start.
- If the state folder is in use, the worker waits a few seconds for it before it exits with 1.
- After a crash, the worker needs room on the disk for a copy of the journal, or it exits with 1.
- A journal with a damaged record stops the worker from starting, unless the damage takes away the
  rest of the file too (see the open questions).
