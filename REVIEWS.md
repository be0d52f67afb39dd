# Reviews

## 2027-01-09, at b1b1770
One bug, in speed. I found no wrong winner, no panic, and no lost data beyond the known gaps below.

### Bug: a wave of strikes or bans on closed boards takes minutes, and so does each later restart
A bot claims the top score 50,000 times. The boards close, and the organizer strikes its runs in the
order that `ask` lists them. Save this as wave.py:

    import json, sys
    B = ["daily", "regional", "weekly"]
    def say(**line): print(json.dumps(line))
    def close():
        for b in B: say(type="close", board=b)
    for b in B: say(type="open", board=b, prizes=3)
    for i in range(50_000):
        say(type="submit", run=f"r{i}", player="bot", score=999, boards=B, replay="1")
    say(type="submit", run="lan", player="Lan", score=8, boards=B, replay="8")
    if sys.argv[1] == "after": close()
    for i in range(50_000): say(type="strike", ruling=f"c{i}", run=f"r{i}")
    if sys.argv[1] == "before": close()

Then run:

    python3 wave.py after > tmp/wave.jsonl
    time tmp/main --state tmp/wave --checker example/replay.py < tmp/wave.jsonl > /dev/null
    time tmp/main --state tmp/wave --checker example/replay.py < /dev/null

**Right answer:** Lan wins in a few seconds. That's a twentieth of the runs that README.md sizes the
worker for, and it says that lines sent without waiting share an update. With `before`, which only
moves the three `close` lines to the end, it takes 1.3 s, and a restart takes 0.1 s.

**What it did:** Lan won, but it took **3 min 22 s**. The restart took **1 min 25 s**, although all
three boards were final by then.

Banning 50,000 bot accounts after the close, from the top of the board down, does the same: 2 min
41 s, and 1 min 9 s to restart. In random order those bans take 2 s. Three times as many bans took
eleven times as long.

### For the owner to decide
README.md or NOTES.md names each of these. I tried them, and they could hurt a user.
1. **A late sponsor is usually refused.** Open a board with one prize, submit Lan's 30 and Minh's 20,
   and wait until Lan is verified. Then `close` and `raise` to 2, even in one write, gets "the board is
   final, so it can't have more winners". The same lines give Minh a prize if they arrive before Lan's
   verdict, as in the ticket's cases. Leaders are checked while a board is open, so the refusal is the
   usual outcome, though the ticket says that a raise "has to work after a board has closed too".
   It's also refused if the only runner-up is banned, when the new place would just stay empty.
2. **A journal that's cut short changes a final board's winner.** Hoa had won. After a cut and a new
   `close`, the board was final again with Lan, and the exit code was 0. A cut inside a record logs
   one line, and a cut between two records logs nothing.
3. **Sending lines again can carry out one that was refused.** Send `lift c1` and then `ban c1`, lose
   the replies, and send both again as README.md says. The ban is lifted for good, and the player is
   back. Likewise a `close` that came before its `open` makes the new board final with no winners.
4. **A mistaken ban can't always be undone.** Banning a closed board's only player before their check
   makes it final with no winners, even if the lift is the very next line.
5. **A checker that's down for 18 s ends the worker with 3,** if the input has ended. A restart
   finished the job.
6. **One name in two spellings wins two prizes,** such as "Huế" with composed and combining accents.
   That matters if the game sends names as `player`, as README.md's examples do.
7. **Each false score costs a check, with no limit for a player.** One bot's 50,000 took 50,000 checks
   before the board could be final, which is days with a slow checker unless someone bans it.
8. **A large total floods the output.** Checking 2,000 added places printed 244 MB.

### What else I tried
- 2,000 random stories of 80 steps through the built program, with every kind of line, ties, repeats
  and kills. Each line's acceptance, `late_for`, `ask` and the standings matched a model of my own.
- Scores and totals at the ends of 64 bits, fractions and exponents, repeated keys, bad UTF-8, half
  surrogates, control characters, deep nesting, a replay of 1.1 GB, and the worker piped into itself.
- A bit flipped in each byte of a journal, and a cut at each byte. The folder removed, replaced or
  written over while in use, reached through a link, and opened by a second worker. A folder that the
  build before `raise` wrote. Closed standard streams, a full output, and SIGTERM.
- Checkers that crash, hang or are slow among good ones, and a leader displaced during its check.
- 3,000 boards with 200,000 runs, which took about 5 ms for each check.

## 2027-01-09, second review, at 230b47a
The code is the same as above, so that bug and those gaps still stand. I found one more slow case,
and no wrong winner, panic or lost data.

### Bug: sending a wave of strikes again takes minutes, though it changes nothing
This uses wave.py from above with `before`, which is the order that's fast the first time.

    python3 wave.py before > tmp/wave.jsonl
    time tmp/main --state tmp/twice --checker example/replay.py < tmp/wave.jsonl > /dev/null
    time tmp/main --state tmp/twice --checker example/replay.py < tmp/wave.jsonl > /dev/null

**Right answer:** the second run is no slower than the first. Every line is a repeat, and all three
boards are final. The game's server sends lines again after a crash, as README.md tells it to.

**What it did:** the first run took 1.2 s, and the second took **1 min 38 s**. It accepted every line,
and the winners were right. A restart with no input took under 0.1 s. So did sending the whole file
again after one new `ban` of the bot.

Lifts can be slow too. Following that file with a lift of each strike, newest first, while Lan's run
had no verdict, took 1 min 3 s. A cure for the first review's bug should be tried on both inputs.

### For the owner to decide
README.md or NOTES.md names each of these too, and the first review didn't list them.
1. **An ordinary, working checker can have all its verdicts thrown away.** This one prints its verdict
   and exits with 0, which is all that README.md asks:

       #!/usr/bin/env python3
       import json, multiprocessing, sys
       if __name__ == "__main__":
           run = json.load(sys.stdin)
           with multiprocessing.get_context("spawn").Pool(2) as pool:
               total = sum(pool.map(int, run["replay"]))
           print("valid" if total == run["score"] else "invalid")

   On example/feed.jsonl, no board became final, Đức's genuine run was announced as `stuck`, and the
   worker exited with 3. The log only says "its output may be truncated". With "fork" it works.
   A bash checker that keeps a log by `exec > >(tee -a log)` fails at random: of 200 genuine runs, 147
   got stuck. With only its errors logged, by `exec 2> >(cat >> log)`, 80 did. NOTES.md says that a
   checker that "leaves a process running" has crashed, but these processes end by themselves along
   with the checker. And README.md suggests striking a stuck run, which here would be an honest one.
2. **Two bans in one write can give the prize to one of the banned players.** On a board with one
   prize, Lan has 10, and Bot1's 50 is verified. Bot2 submits 60, and the board closes. While that's
   being checked, ban Bot2 and then Bot1, in one write. The board is final with Bot1, and the second
   reply has `late_for`. With the bans the other way round, Lan wins. Going down from the top is the
   natural order, and nothing warns against it.
3. **One player can hold every helper, and a ban doesn't free them.** A bot submits a run that hangs the
   checker, and a moment later a higher one. Both helpers are now taken. Ban the bot, and close another
   board that has only Lan's run. With `--timeout 1m`, her check, that board's `final` and the worker's
   exit all waited the whole minute. The default is ten, and a bot that isn't banned can do it again.
4. **Too many helpers make genuine runs look stuck.** With a limit of 1,024 open files, `--helpers 2000`
   and a checker that takes 3 s, 960 of 2,000 genuine runs were announced as `stuck`, and the worker
   exited with 3. `--helpers 500` logged 639 crashes, but finished.

### What else I tried
- Checkers that ignore SIGTERM, don't read their input, or have odd names. The worker started with
  SIGCHLD ignored or all signals blocked, sent SIGINT or SIGHUP, and paused for longer than `--timeout`.
  Its own file replaced, and its child killed, during a run. Huge and tiny time limits.
- Input and output on non-blocking pipes and on a socket, with a slow reader. Odd content in unknown
  fields, escaped keys, and carriage returns. A board that's named twice is in `late_for` twice.
- A journal of 4.5 GB, which restarted in 3 s. One that reached the limit on a file's size, after which
  the lines were sent again. Blocks of up to 5 MB zeroed or dropped in the middle, which were refused.
  Each of its two files damaged or removed, after restarts and kills. Zeros over its end act like a cut.
- Other files named like the journal's, one state folder inside another, and folders written by three
  older builds, two of them from before rulings.
- 100,000 bans with 5,670 open boards (14 s), and 50,000 bans and lifts of one player (4 s). With 100,000
  banned or struck runs at the top, a line that waits for its reply takes 10 ms instead of 0.1 ms.
