# Scores Worth Checking

A worker that spends scarce replay checks only on the scores that could win a prize.

On each board it finds the runs that would win if every unchecked claim were true, and sends just
those to replay helpers, several at once. When one proves false, the player's next run or another
player's moves up and is checked in turn. It publishes standings all the while, and a closed board
is final as soon as everyone in a prize position is verified. Until then, you can add prizes, ban a
player or strike a run, and undo a ban or strike on appeal.

## Running it

    stet build
    tmp/main --state tmp/state --checker example/replay.py < example/feed.jsonl

Lan's 99 proves false, and her earlier 24 wins both boards on a tie. Only three of the four runs are
checked. `--helpers N` sets how many checks run at once (2), and `--timeout` limits each (10m).

The worker keeps everything in the `--state` folder, so it's safe to kill at any time. When it starts
again it prints every board, final ones included, so pay a board's prizes once, by its name. It runs
for as long as its input is open, and then until the prize positions are checked.

**Take care when you copy or restore the folder.** A journal that a bad copy has cut short looks like
one that a crash interrupted, so the worker starts without the missing runs, verdicts, rulings and
raises. That can reopen a final board, and give it other winners. Stop the worker first, and compare
the copy with the original.

| Exit code | Meaning |
|-|-|
| 0 | Every run in a prize position is verified |
| 1 | The input, the output or the state folder failed, or another worker has the folder |
| 2 | The command line is wrong |
| 3 | The input has ended, and each run left to check has crashed the checker five times. The log has a line for each |

### Input
Standard input has one JSON object on each line.

    {"type":"open","board":"daily","prizes":1}
    {"type":"submit","run":"r1","player":"Lan","score":24,"boards":["daily"],"replay":"888"}
    {"type":"close","board":"daily"}

`run` is a unique id. `replay` is passed to the checker, and can be the moves or where to find them.

### Output
Each line gets a reply on standard output. `accepted` means that it's on disk. After a crash, send
the lines that got no reply again, in order. One that had been saved is accepted without counting
twice. A board's standings are printed when they change, and its `stage` is `open`, `closed` or
`final`.

    {"type":"accepted","line":2}
    {"type":"accepted","line":7,"late_for":["daily"]}
    {"type":"refused","line":8,"reason":"there's no board named dialy"}
    {"type":"standings","board":"daily","stage":"final","places":[{"player":"Lan","score":24,"run":"r1","verified":true}]}

### Adding prizes

    {"type":"raise","board":"weekly","prizes":5}

`prizes` is the board's new total. The next players move into the new places, and are checked like
any others. If there are too few, the places stay empty. A closed board can be raised too, and still
takes no new runs. A `raise` or an `open` with a total that the board has, or once had, is accepted
and changes nothing. Any other lower total is refused.

**A final board can't gain winners,** since its prizes may have been paid. A new total is refused
there, unless each of its players has a prize already or only false runs. A board whose leaders are
verified is final the moment it closes, so if a sponsor may still add prizes, send `raise` first.

### Bans and strikes

    {"type":"ban","ruling":"c1","player":"Minh"}
    {"type":"strike","ruling":"c2","run":"r7"}
    {"type":"lift","ruling":"c1"}
    {"type":"ask","player":"Minh"}

`ruling` is a unique id that you choose. A ban excludes all of a player's runs, even later ones, and
a strike excludes one accepted run. An excluded run has no place on a board that isn't final, and
isn't handed out for a check. A lift ends one ruling for good, and the runs that no other ruling
excludes come back, with their verdicts and their order in a tie.

When a run is ready for a check and no helper is free, the worker stops the check of an excluded run,
with all that it started, and uses that helper. It stops no more than it needs. A stopped check isn't a
crash and gives no verdict, so after a lift the run is checked afresh when it has a place.

A board is final from the line or verdict that makes it so, even before that's printed, and no later
ruling or lift changes it. The reply to a ban or strike lists in `late_for` the final boards where
that player or run holds a prize.

**Send your rulings before you close a board.** After the close, the order of two bans can pick the
winner, even if they're sent together. Say that a closed board has one prize, Lan has 10, Bot1's 50 is
verified and Bot2's 60 is unchecked. Banning Bot2 makes the board final with Bot1 as its winner, so a
ban of Bot1 on the next line is too late. In the other order, Lan wins. The same goes for strikes.

`ask` changes nothing. Its reply has the player's runs in order of submission, and the rulings in
force, oldest first. `verdict` is `valid`, `invalid` or `unchecked`.

    {"type":"player","line":9,"player":"Minh","bans":["c1"],"runs":[{"run":"r7","score":99,"verdict":"unchecked","strikes":["c2"]}]}

### The checker
It's started for each check, and reads `{"run":…,"player":…,"score":…,"replay":…}` from standard
input. It prints `valid` or `invalid`, and exits with 0. Anything else is a crash, which is logged,
and the run keeps its place and is tried again later. So a checker has to answer `invalid` for moves
that it can't parse, or they'll hold up their boards. On a run's fifth crash since it started, the
worker prints this once, so that you can look into the run and perhaps strike it.

    {"type":"stuck","run":"r7","player":"Minh"}

Once the checker exits, whatever it started has **2 seconds** to end, and anything that those processes
print counts as the checker's output. If one is still running then, it's stopped. That's a crash, and
the log says that the checker "left a process running". `--timeout` covers this wait too.

### Size
Every run stays in memory and in the journal. On a four-core machine, a million runs by 100,000
players, on three boards each, took about 10 s to take in, 7 s to restart, 630 MB of memory and 65 MB
of disk. If each run is by a different player, it takes twice the memory. Start a new state folder
between seasons.

At that size, a thousand bans, strikes, lifts and asks took about 0.1 s, even with a bot's 900,000
runs at the top of the boards. Asking about that bot took 0.5 s, since the reply lists every run.

A thousand raises took under 0.1 s. But each verdict on a place prints the whole board again, so
checking 2,000 added places printed 265 MB, and with 100,000 places each update took 0.2 s.

A ruling or a lift costs about the same however many came before it. Submitting a bot's 50,000 runs to
three boards, closing them and then striking each run took about 0.2 s, and a restart 0.1 s. So did
banning 50,000 accounts. On a closed board each ruling looks at the prize positions, so with 1,000
prizes on each board those strikes took 3 s. Send lines without waiting for each reply, and they'll
share a save and an update.

## What's proved
No proof rules out a panic, or running out of memory.

The worker has three parts: one reads the input, the helpers run the checker, and one keeps the boards
and prints. **Passing lines, runs and verdicts between them, in order and with none lost, is only
tested.** So the rules below begin once a line or a verdict has reached the boards.

**Ranking**
- Until a board is final, its standings have each player at most once, with their best run that
  hasn't proved false and isn't excluded, in order of score and then of submission. Nobody who should
  have a place is left out.
- A board is final exactly when it's closed and all its places are verified. Its winners are the same
  as if every run had been checked, leaving out those that are excluded at that moment.
- No later line or verdict changes a final board's standings, even a ban, strike, lift or raise.
- A genuine run in a closed board's prize position wins, unless the rulings change. So its check is
  needed.
- A board never drops a run, and no verdict is replaced.

**Prizes**
- A raise leaves everyone who has a place in that place, and the other boards' standings as they were.
  The rules above cover added places too, so a final board's winners are all verified.
- A board's total never falls, and only changes by a raise of that board, to the total that it gives.

**Rulings**
- A run is excluded exactly while a ban on its player or a strike on it is in force.
- A ruling comes into force only by its own line, and ends only by its own lift, which is for good.

**Input**
- Lines are taken in order, and each one that isn't blank gets one reply.
- A well-formed `ask` gets a reply, and changes nothing. That the reply has the right runs and rulings
  is only tested.
- Any other line is accepted exactly when it's well-formed, and does one of these:
  - opens a new board, or closes a known one
  - submits a new run to known boards, of which at least one is open
  - bans a player or strikes a known run under a new id, or lifts a known ruling
  - raises a known board to a higher total. If the board is final, each of its players has to have a
    prize already, or only false runs
  - repeats an accepted line, or is an `open` or a `raise` with a total that the board has had
- A refusal or a repeat changes no board and no ruling.
- An accepted line does what it says. A new run is entered on each open board that it names, and on
  no other, and a board closes when it's told to, and not otherwise.

These are only tested: splitting the input into lines, that a failed read isn't taken for the end of
the input, a refusal's reason, and the `late_for` list. So is which lines are refused for having half a
surrogate pair (a broken `\u` escape).

**Output**
- Before the worker waits or exits with 0 or 3, it prints each board whose standings have changed, as
  JSON with the board's name, stage and places.
- Nothing is printed until the changes behind it have been appended to the journal. If a save or a
  print fails, the worker stops with an error.

The JSON's field names and line endings are only tested.

**Checks**
- The runs waiting for a check are exactly those that are in a prize position and have no verdict.
  Only such a run is handed to a helper.
- Before it waits, the worker hands out runs until no helper is free, or each run left is being
  checked or held back. It never has more runs out than there are helpers, or one run out twice.
- Exit code 0 means that every run in a prize position is verified, unless you only asked for `--help`.
- The checker is sent the run that its helper was given, and the verdict is recorded for that run. It
  counts on all of the run's boards.
- A check only yields a verdict if the checker exited with 0 and printed that word. A crashed check
  records none, and no line of input can give one.
- To free a helper, the worker only asks to stop a check whose run is excluded at that moment. A check
  that's stopped gives no verdict, and doesn't count as a crash.
- A run is announced as `stuck` when its count of crashes reaches five, and at no other time.

These are only tested: that a run is only held back after a crash, and for how long, that a check
begins at once, and that a run's count of crashes lasts from one check to the next. So is that just as
many checks are stopped as are needed, and that a request to stop reaches its own check and no other.

**Restarts**
- Each record in the journal has all the changes since the one before. Replaying it restores exactly
  the boards, runs, verdicts and rulings that were saved, with the same order in a tie.

That a restart replays every record, in order, is only tested. So is that it prints every board again,
which is how you hear of one that became final just before a crash.

## What's only tested
- The whole program, against a plain model that checks every run. Generated stories have three
  boards, raises while they're open, crashing checkers, lines that are sent again, and kills and power
  cuts in the middle of a save. They compare each reply and the winners, and see that each check was
  needed within 100 ms of when it began. A script compares the winners of a million runs through the
  built program.
- Rulings and raises, against a second plain model, in any order with submissions, closes, verdicts,
  asks and restarts. A script times a thousand of each among a million runs, and compares the winners.
- That a wave of rulings, and a restart after it, take time in proportion to its size. A script tries
  strikes, bans and lifts in several orders.
- What becomes of the processes that a checker starts, when it exits or is stopped. Scripts try real ones.
- The order of checks, retries, time limits, and that the worker ever finishes or gives up.
- That nothing accepted or final is lost, under simulated kills, power cuts and failing or full disks.
  A script kills the built worker 300 times as it starts its checkers, and restarts it at once.

## What's checked as it runs
The worker stops with a panic if a verdict comes for a run that it never accepted, or if the helpers'
queue has no room for a run.

The checker's verdicts are trusted.
