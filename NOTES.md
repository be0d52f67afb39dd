# Notes

## Rules that always hold
1. Every prize, old or added, goes to a run that a checker has verified.
2. Only a ruling or the checker's `invalid` disqualifies a run. A check that crashes or is stopped
   never does.
3. A board's winners are the same as if every run had been checked, leaving out just those that were
   excluded when it became final.
4. A player appears once on a board, with their best run. A tie goes to the earlier submission, which
   is the one that the worker accepted first. It reads no time from a player, who could forge one.
5. A run is excluded while any ban on its player or strike on it is in force, and then has no place on
   a board that isn't final.
6. A run is only handed out for a check while it's in a prize position.
7. A closed board is final from the line or verdict after which its unchecked runs can't matter, printed
   yet or not. Its standings never change after that, whatever is banned, struck, lifted or raised.
8. An accepted line and a final board are never lost, even if the worker is killed.
9. Prizes are never taken away. Adding some never costs anyone their place, or changes the order of
   those who have one.

## Other rules
These are the ones that SPEC.md and README.md don't give.

### Lines
- A blank line gets no reply, but counts in the line numbers, which begin at 1 each time the worker
  starts. Unknown fields are ignored.
- A score is a whole number of 64 bits.
- Ids and replays are never altered. Ids are compared byte for byte, so `player` should be an account's
  id, and not a name that can be typed in two ways. An id or a replay that has half a surrogate pair is
  refused, so send binary moves in an encoding such as Base64.
- A refusal isn't remembered. So a line that came before its board was opened can be accepted when
  it's sent again after a crash.
- `late_for` has each of a run's boards once, where it's first named. A ban or strike that's sent again
  gets the `late_for` of that moment, even if it has been lifted.
- A total in a refusal's reason has commas, as in "1,200 prizes".

### Boards
- A board closes on its `close` line, in order with the submissions, and can't be reopened. The worker
  has no calendar and no time zone.
- A total that a board has had is still a repeat once the board is final. A total that a raise skipped
  over isn't one that it had.
- An excluded run keeps a final board from taking a higher total, as any run that isn't false does. Its
  ruling may be lifted, or may have come after the board was final.
- A board with fewer genuine players than prizes is final with fewer winners. So a ruling that
  excludes a closed board's last run makes it final with none, and a lift can't undo that.
- To replace a ruling, send the new one before the lift, or a board may become final between them.

### Checks
- Open boards' leaders are checked too, but closed boards go first, and then whichever run has waited
  longest.
- A check goes ahead if its run is displaced or excluded after it's handed out, even by lines that
  were already waiting. Its verdict is kept in case the run comes back, and its crash counts toward
  `stuck`. It's only cut short by its time limit, by the worker's exit, which doesn't wait for a run
  that has no place, or because its run is excluded and another needs the helper.
- A stopped checker gets SIGTERM, and a second to end before it's killed. Its helper isn't free until
  then, and a lift in that time doesn't save the check. A check that had already ended keeps its result.
- A checker that can't be started, times out or prints over 1 MiB has crashed. It can't be started if
  it's inside the state folder, or if `--helpers` has used up the worker's open files.
- After a crash, a run waits 1 s, and twice as long each time up to 5 minutes. No check is stopped for
  it while it waits. After five crashes it no longer goes ahead of open boards. A restart forgets these
  counts, but a ruling or a lift doesn't.
- Exit 3 comes at once, even if the checker works again and is replaying one of the stuck runs. So a
  checker that's down for 15 s can cause it, and a restart then finishes the job.
- While nobody reads the output, running checks finish, but no new ones start.

### The state folder
- If the folder is in use, the worker waits a few seconds for it before it exits with 1.
- After a crash, the worker needs room on the disk for a copy of the journal, or it exits with 1.
- A journal with a damaged record stops the worker from starting, unless the damage takes away the
  rest of the file too, which is the case that README.md warns of.
