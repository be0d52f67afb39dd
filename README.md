# Scores Worth Checking

A worker that spends scarce replay checks only on the scores that could win a prize.

On each board it finds the runs that would win if every unchecked claim were true, and sends just
those to replay helpers, several at once. When one proves false, the player's next run or another
player's moves up and is checked in turn. It publishes standings all the while, and a closed board
is final as soon as everyone in a prize position is verified.

## Running it

    stet build
    tmp/main --state tmp/state --checker example/replay.py < example/feed.jsonl

Lan's 99 proves false, and her earlier 24 wins both boards on a tie. Only three of the four runs are
checked. `--helpers N` sets how many checks run at once (2), and `--timeout` limits each (10m).

The worker keeps everything in the `--state` folder, so it's safe to kill at any time. When it starts
again it prints every board, final ones included, so pay a board's prizes once, by its name. It runs
for as long as its input is open, and then until the prize positions are checked.

| Exit code | Meaning |
|-|-|
| 0 | Every run in a prize position is verified |
| 1 | The input, the output or the state folder failed, or another worker has the folder |
| 2 | The command line is wrong |
| 3 | The input has ended, and each run left to check has crashed the checker five times |

### Input
Standard input has one JSON object on each line.

    {"type":"open","board":"daily","prizes":1}
    {"type":"submit","run":"r1","player":"Lan","score":24,"boards":["daily"],"replay":"888"}
    {"type":"close","board":"daily"}

`run` is a unique id. `replay` is passed to the checker, and can be the moves or where to find them.

### Output
Each line gets a reply on standard output. `accepted` means that it's on disk. After a crash, send
the lines that got no reply again, in order. One that had been saved is accepted without counting
twice. A board's standings are printed when they change, and its `stage` is `open`, `closed` or
`final`.

    {"type":"accepted","line":2}
    {"type":"accepted","line":7,"late_for":["daily"]}
    {"type":"refused","line":8,"reason":"there's no board named dialy"}
    {"type":"standings","board":"daily","stage":"final","places":[{"player":"Lan","score":24,"run":"r1","verified":true}]}

### The checker
It's started for each check, and reads `{"run":…,"player":…,"score":…,"replay":…}` from standard
input. It prints `valid` or `invalid`, and exits with 0. Anything else is a crash, which is logged,
and the run keeps its place and is tried again later. So a checker has to answer `invalid` for moves
that it can't parse, or they'll hold up their boards.

### Size
Every run stays in memory and in the journal. On a four-core machine, a million runs on three boards
each took about 10 s to take in, 6 s to restart, 530 MB of memory and 65 MB of disk. Start a new
state folder between seasons.

Each update of a board passes over the lesser and false runs that rank above its last prize, or over
all its runs if it has fewer players than prizes. With a million of those, an update took 28 ms and
not 0.3 ms. So send lines without waiting for each reply, and they'll share an update.

## What's proved
Each proof is about the calls that return, so none rules out a panic or running out of memory.

**Ranking**
- A board's standings have each player at most once, with their best run that hasn't proved false,
  in order of score and then of submission. Nobody who should have a place is left out.
- A board is final exactly when it's closed and all its places are verified. Its winners are then
  the only ones possible, whatever checking the other runs would find.
- A run in a closed board's prize position wins if it's genuine, so its check can't be skipped.
- No run leaves a board, no verdict is replaced, and no later change alters a final board's winners.

**Input**
- Each line that isn't blank gets one reply. It's accepted exactly when it's a well-formed request
  that opens a new board, closes a known one, submits a new run to known boards of which one is open,
  or repeats a request that was accepted. A refusal or a repeat changes no board.
- An accepted line does what it says. A new run is entered on each open board that it names, and on
  no other, and a board closes when it's told to, and not otherwise.
- Lines that arrive together are taken in order. Once the worker hears of a failed read, it stops
  with an error.

The proofs also let a line with half a surrogate pair be refused. That it's refused just when an id or
a replay has one is only tested. So are splitting the input into lines and passing those through the
queue, a refusal's reason and the `late_for` list.

**Output**
- Whenever the worker waits for news or finishes, it has printed every board's present standings.
  Each such line is JSON for the board's name, stage and places.
- Nothing is printed until the changes behind it have been appended to the journal. If a save or a
  print fails, the worker stops with an error.

The JSON's field names and line endings are only tested.

**Checks**
- The runs offered for a check are exactly those that are in a prize position and have no verdict.
  A run is one of those at the moment that it's handed out.
- Before it waits, the worker hands out runs until no helper is free, or each run left is being
  checked or held back after a crash. It never has more runs out than there are helpers, or one run
  out twice.
- Once the worker has started, exit code 0 means that every run in a prize position is verified.
- The checker is sent the run that its helper took from the queue, and its verdict is recorded under
  that run's id, unless that has one already. An id means the same run on every board.
- A check only yields a verdict if the checker exited with 0 and printed that word. A crashed check
  records none, and no line of input can give one.

Passing runs and verdicts through the queues is only tested, as is that a check begins at once.

**Restarts**
- Each record in the journal has all the changes since the one before. Replaying it on the contest as
  it then was gives exactly the contest that was saved, with the same order in a tie.
- The worker starts from the contest that opening the journal gave it.

That opening it replays every record, in order, is only tested.

## What's only tested
- The whole program, against a plain model that checks every run. Generated stories have three
  boards, crashing checkers, lines that are sent again, and kills and power cuts in the middle of a
  save. They compare each reply and the winners, and see that each check was needed within 100 ms of
  when it began. A script compares the winners of a million runs through the built program.
- The order of checks, retries, time limits, and that the worker ever finishes or gives up.
- That nothing accepted or final is lost, under simulated kills, power cuts and failing or full disks.
  A script kills the built worker 300 times as it starts its checkers, and restarts it at once.

## What's checked as it runs
The worker stops with a panic if a verdict comes for a run that it never accepted, or if the helpers'
queue has no room for a run.

The checker's verdicts are trusted.
