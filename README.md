# Scores Worth Checking

This program finds the prize winners of a game's leaderboards, when players send in more scores than
you can verify. Verifying a score means replaying the player's recorded moves, which is slow. So the
program only verifies the scores that could win a prize, and the winners are still the same as if it
had verified them all.

This page uses a few words in a fixed sense.
- A **board** is a leaderboard, such as today's or one region's, with a number of prizes.
- A **run** is one game that a player has submitted, with the score that they claim for it. It can count
  on several boards. Its **replay** is the recorded moves, or says where to find them.
- The **checker** is a program that you supply. It replays one run, which is a **check**, and gives the
  **verdict** that the score is valid or invalid. A run is then **verified** or **false**.
- The **worker** is this program. It has a fixed number of **helpers**, each of which runs one check at
  a time.
- A board's **standings** are the runs in its prize positions, or **places**. The highest score comes
  first, and each player has at most one place.

The worker fills each board's places as if every unchecked run were genuine, and checks just those
runs. When one proves false, the player's next run or another player's moves up, and is checked in
turn. The worker prints the standings all the while. A board is **open** to new runs until you
**close** it, and is then **final** as soon as every run in its places is verified. Until a board is
final, you can add prizes, ban a player or strike out a run, and undo a ban or strike on appeal.

## An example
The checker in example/replay.py is for a toy game, in which each move is a digit and the score is
their sum. It needs Python 3. From the top of this project, build the worker:

    stet build

Then send it a board with one prize, and three runs:

    tmp/main --state tmp/example --checker example/replay.py <<'END'
    {"type":"open","board":"daily","prizes":1}
    {"type":"submit","run":"r1","player":"Lan","score":24,"boards":["daily"],"replay":"888"}
    {"type":"submit","run":"r2","player":"Lan","score":99,"boards":["daily"],"replay":"999"}
    {"type":"submit","run":"r3","player":"Minh","score":12,"boards":["daily"],"replay":"444"}
    {"type":"close","board":"daily"}
    END

It logs on standard error that it has made a new journal, and prints this on standard output:

    {"type":"accepted","line":1}
    {"type":"accepted","line":2}
    {"type":"accepted","line":3}
    {"type":"accepted","line":4}
    {"type":"accepted","line":5}
    {"type":"standings","board":"daily","stage":"closed","places":[{"player":"Lan","score":99,"run":"r2","verified":false}]}
    {"type":"standings","board":"daily","stage":"closed","places":[{"player":"Lan","score":24,"run":"r1","verified":false}]}
    {"type":"standings","board":"daily","stage":"final","places":[{"player":"Lan","score":24,"run":"r1","verified":true}]}

Lan's 99 leads until it proves false. Her 24 then takes its place, is verified and wins. Minh's run is
never checked. The worker remembers all this, so remove tmp/example before you try it again. There's a
longer input, with two boards and a tie, in example/feed.jsonl.

## Running it

| Option | Meaning |
|-|-|
| `--state FOLDER` | This is where the worker keeps its **journal**, a record of all that it has accepted and found |
| `--checker PROGRAM` | This is your checker |
| `--helpers N` | This many checks can run at once. The default is 2 |
| `--timeout DURATION` | Each check may take this long. The default is `10m` |

The worker runs for as long as its input is open, and then until the prize positions are checked. It's
safe to kill at any time. When it starts again it prints every board, final ones included, so pay a
board's prizes once, by its name.

**Take care when you copy or restore the state folder.** A journal that a bad copy has cut short looks
like one that a crash interrupted, so the worker starts without the lines and verdicts that are
missing. That can reopen a final board, and give it other winners. Stop the worker first, and compare
the copy with the original.

| Exit code | Meaning |
|-|-|
| 0 | Every run in a prize position is verified |
| 1 | The input, the output or the state folder failed, or another worker has the folder |
| 2 | The command line is wrong |
| 3 | The input has ended, and each run left to check has crashed the checker five times. The log has a line for each |

### Input
Standard input has one JSON object on each line.

    {"type":"open","board":"daily","prizes":1}
    {"type":"submit","run":"r1","player":"Lan","score":24,"boards":["daily"],"replay":"888"}
    {"type":"close","board":"daily"}

`run` is a unique id, which can't be used for a different submission. A new run is refused if it names a
board that was never opened, or names none that's still open. Otherwise it counts on those that are
open, and its reply lists the others in `late_for`.

### Output
Each line gets a reply on standard output. `accepted` means that it's on disk. After a crash, send
the lines that got no reply again, in order. One that had been saved is accepted without counting
twice. A board's standings are printed when they change, and its `stage` is `open`, `closed` or
`final`.

    {"type":"accepted","line":2}
    {"type":"accepted","line":7,"late_for":["daily"]}
    {"type":"refused","line":8,"reason":"there's no board named dialy"}
    {"type":"standings","board":"daily","stage":"final","places":[{"player":"Lan","score":24,"run":"r1","verified":true}]}

### Adding prizes

    {"type":"raise","board":"weekly","prizes":5}

`prizes` is the board's new total. The next players move into the new places, and are checked like
any others. If there are too few, the places stay empty. A closed board can be raised too, and still
takes no new runs. A `raise` or an `open` with a total that the board has, or once had, is accepted
and changes nothing. Any other lower total is refused.

**A final board can't gain winners,** since its prizes may have been paid. A new total is refused
there, unless each of its players has a prize already or only false runs. A board whose leaders are
verified is final the moment it closes, so if a sponsor may still add prizes, send `raise` first.

### Bans and strikes

    {"type":"ban","ruling":"c1","player":"Minh"}
    {"type":"strike","ruling":"c2","run":"r7"}
    {"type":"lift","ruling":"c1"}
    {"type":"ask","player":"Minh"}

A ban or a strike is a **ruling**, and you choose a unique id for each. A ban **excludes** all of a
player's runs, even later ones, and a strike excludes one accepted run. An excluded run has no place on
a board that isn't final, and isn't handed out for a check. A lift ends one ruling for good, and the
runs that no other ruling excludes come back, with their verdicts and their order in a tie.

When a run is ready for a check and no helper is free, the worker stops the check of an excluded run,
with all that it started, and uses that helper. It stops no more than it needs. A stopped check isn't a
crash and gives no verdict, so after a lift the run is checked afresh when it has a place.

A board is final from the line or verdict that makes it so, even before that's printed, and no later
ruling or lift changes it. The reply to a ban or strike lists in `late_for` the final boards where
that player or run holds a prize.

**Send your rulings before you close a board.** After the close, the order of two bans can pick the
winner, even if they're sent together. Say that a closed board has one prize, Lan has 10, Bot1's 50 is
verified and Bot2's 60 is unchecked. Banning Bot2 makes the board final with Bot1 as its winner, so a
ban of Bot1 on the next line is too late. In the other order, Lan wins. The same goes for strikes.

`ask` changes nothing. Its reply has the player's runs in order of submission, and the rulings in
force, oldest first. `verdict` is `valid`, `invalid` or `unchecked`.

    {"type":"player","line":9,"player":"Minh","bans":["c1"],"runs":[{"run":"r7","score":99,"verdict":"unchecked","strikes":["c2"]}]}

### The checker
The checker is started for each check. It reads `{"run":…,"player":…,"score":…,"replay":…}` from
standard input. It prints `valid` or `invalid`, and exits with 0. Anything else is a crash, which is
logged, and the run keeps its place and is tried again later. So a checker has to answer `invalid` for
moves that it can't parse, or they'll hold up their boards. On a run's fifth crash since it started,
the worker prints this once, so that you can look into the run and perhaps strike it.

    {"type":"stuck","run":"r7","player":"Minh"}

Once the checker exits, whatever it started has **2 seconds** to end, and anything that those processes
print counts as the checker's output. If one is still running then, it's stopped. That's a crash, and
the log says that the checker "left a process running". `--timeout` covers this wait too, so a check
times out if those processes are still running at its limit.

### Size
Every run stays in memory and in the journal, so start a new state folder between seasons. These
figures are from a four-core machine.
- A million runs by 100,000 players, on three boards each, need about 630 MB of memory and 65 MB of
  disk. They take about 10 s to take in, and a restart takes 7 s. Allow twice the memory if each run is
  by a different player, and about 900 MB if half of the runs are struck.
- Rulings, lifts and raises cost little, however many came before. A wave of 50,000 rulings takes under
  a second. But on a closed board each ruling looks at the places, so with 1,000 prizes on each of three
  boards that wave takes 3 s.
- The reply to an `ask` lists all of the player's runs, which takes 0.5 s if there are 900,000.
- A board with many prizes prints a lot, because each verdict on a place prints the whole board again.
  Checking 2,000 places prints about 265 MB, and with 100,000 places each update takes 0.2 s.

Send lines without waiting for each reply, since lines that arrive together share one save and one
update of the standings.

## What's proved
`stet prove` proves the rules in this section for every input. They begin once a line or a verdict has
reached the boards, and they trust the checker's verdicts. No proof rules out a panic, or running out
of memory. The worker checks two things as it runs, and stops with a panic if a verdict comes for a run
that it never accepted, or if the helpers' queue has no room for a run.

**Ranking**
- Until a board is final, its standings have each player at most once, with their best run that
  hasn't proved false and isn't excluded, in order of score and then of submission. Nobody who should
  have a place is left out.
- A board is final exactly when it's closed and all its places are verified. Its winners are the same
  as if every run had been checked, leaving out those that are excluded at that moment.
- No later line or verdict changes a final board's standings, even a ban, strike, lift or raise.
- A genuine run in a closed board's prize position wins, unless the rulings change. So its check is
  needed.
- A board never drops a run, and no verdict is replaced.

**Prizes**
- A raise leaves everyone who has a place in that place, and the other boards' standings as they were.
  The rules above cover added places too, so a final board's winners are all verified.
- A board's total never falls, and only changes by a raise of that board, to the total that it gives.

**Rulings**
- A run is excluded exactly while a ban on its player or a strike on it is in force.
- A ruling comes into force only by its own line, and ends only by its own lift, which is for good.

**Input**
- Lines are taken in order, and each one that isn't blank gets one reply.
- A well-formed `ask` gets a reply, and changes nothing.
- Any other line is accepted exactly when it's well-formed, and does one of these:
  - opens a new board, or closes a known one
  - submits a new run to known boards, of which at least one is open
  - bans a player or strikes a known run under a new id, or lifts a known ruling
  - raises a known board to a higher total. If the board is final, each of its players has to have a
    prize already, or only false runs
  - repeats an accepted line, or is an `open` or a `raise` with a total that the board has had
- A refusal or a repeat changes no board and no ruling.
- An accepted line does what it says. A new run is entered on each open board that it names, and on
  no other, and a board closes when it's told to, and not otherwise.

**Output**
- Before the worker waits or exits with 0 or 3, it prints each board whose standings have changed, as
  JSON with the board's name, stage and places.
- Nothing is printed until the changes behind it have been appended to the journal. If a save or a
  print fails, the worker stops with an error.

**Checks**
- The runs waiting for a check are exactly those that are in a prize position and have no verdict.
  Only such a run is handed to a helper.
- Before it waits, the worker hands out runs until no helper is free, or each run left is being
  checked or held back. It never has more runs out than there are helpers, or one run out twice.
- Exit code 0 means that every run in a prize position is verified, unless you only asked for `--help`.
- The checker is sent the run that its helper was given, and the verdict is recorded for that run. It
  counts on all of the run's boards.
- A check only yields a verdict if the checker exited with 0 and printed that word. A crashed check
  records none, and no line of input can give one.
- To free a helper, the worker only asks to stop a check whose run is excluded at that moment. A check
  that's stopped gives no verdict, and doesn't count as a crash.
- A run is announced as `stuck` when its count of crashes reaches five, and at no other time.

**Restarts**
- Each record in the journal has all the changes since the one before. Replaying it restores exactly
  the boards, runs, verdicts and rulings that were saved, with the same order in a tie.

## What's only tested
`stet test --scripts` runs the tests. These things aren't proved, and rest on tests alone.
- **Between the parts.** One part of the worker reads the input, the helpers run the checker, and one
  part keeps the boards and prints. It's only tested that lines, runs and verdicts pass between them in
  order, with none lost.
- **Input.** The tests cover splitting the input into lines, that a failed read isn't taken for the end
  of the input, and which lines are refused for having half a surrogate pair (a broken `\u` escape).
- **Output.** They cover a refusal's reason, the `late_for` list, the runs and rulings in the reply to
  an `ask`, and the JSON's field names and line endings.
- **Checks.** They cover the order of checks, that each begins at once, and their time limits. They
  cover that a run is only held back after a crash, and for how long, and that its count of crashes
  lasts from one check to the next. They also cover that the worker ever finishes or gives up.
- **Stopped checks.** They cover that just as many checks are stopped as are needed, that a request to
  stop reaches its own check and no other, and what becomes of the processes that a checker starts.
- **Restarts.** They cover that a restart replays every record in order, and prints every board again,
  which is how you hear of one that became final just before a crash. They also cover that nothing
  accepted or final is lost through kills, power cuts and failing or full disks.
- **Speed.** They cover a million runs, and that a wave of rulings, and a restart after it, take time
  in proportion to its size.

Two plain models, which share no code with the worker, are compared with it on generated input. One
checks every run, and predicts the replies and winners of the whole program through crashing checkers,
kills and power cuts. That test also sees that each check was needed within 100 ms of when it began.
The other follows rulings and raises, in any order with the other lines, verdicts and restarts.

The tests of the whole program, in src/main.tests and src/scenes/, run it on a simulated machine. The
models and other helpers are in src/testing/. The scripts in test/ run the built worker with real
checkers, real kills and the largest inputs.
