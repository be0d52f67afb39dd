# Reviews

## 2027-01-09, at b1b1770
One bug, in speed. I found no wrong winner, no panic, and no lost data beyond the known gaps below.

### Bug: a wave of strikes or bans on closed boards takes minutes, and so does each later restart
A bot claims the top score 50,000 times. The boards close, and the organizer strikes its runs in the
order that `ask` lists them. Save this as wave.py:

    import json, sys
    B = ["daily", "regional", "weekly"]
    def say(**line): print(json.dumps(line))
    def close():
        for b in B: say(type="close", board=b)
    for b in B: say(type="open", board=b, prizes=3)
    for i in range(50_000):
        say(type="submit", run=f"r{i}", player="bot", score=999, boards=B, replay="1")
    say(type="submit", run="lan", player="Lan", score=8, boards=B, replay="8")
    if sys.argv[1] == "after": close()
    for i in range(50_000): say(type="strike", ruling=f"c{i}", run=f"r{i}")
    if sys.argv[1] == "before": close()

Then run:

    python3 wave.py after > tmp/wave.jsonl
    time tmp/main --state tmp/wave --checker example/replay.py < tmp/wave.jsonl > /dev/null
    time tmp/main --state tmp/wave --checker example/replay.py < /dev/null

**Right answer:** Lan wins in a few seconds. That's a twentieth of the runs that README.md sizes the
worker for, and it says that lines sent without waiting share an update. With `before`, which only
moves the three `close` lines to the end, it takes 1.3 s, and a restart takes 0.1 s.

**What it did:** Lan won, but it took **3 min 22 s**. The restart took **1 min 25 s**, although all
three boards were final by then.

Banning 50,000 bot accounts after the close, from the top of the board down, does the same: 2 min
41 s, and 1 min 9 s to restart. In random order those bans take 2 s. Three times as many bans took
eleven times as long.

### For the owner to decide
README.md or NOTES.md names each of these. I tried them, and they could hurt a user.
1. **A late sponsor is usually refused.** Open a board with one prize, submit Lan's 30 and Minh's 20,
   and wait until Lan is verified. Then `close` and `raise` to 2, even in one write, gets "the board is
   final, so it can't have more winners". The same lines give Minh a prize if they arrive before Lan's
   verdict, as in the ticket's cases. Leaders are checked while a board is open, so the refusal is the
   usual outcome, though the ticket says that a raise "has to work after a board has closed too".
   It's also refused if the only runner-up is banned, when the new place would just stay empty.
2. **A journal that's cut short changes a final board's winner.** Hoa had won. After a cut and a new
   `close`, the board was final again with Lan, and the exit code was 0. A cut inside a record logs
   one line, and a cut between two records logs nothing.
3. **Sending lines again can carry out one that was refused.** Send `lift c1` and then `ban c1`, lose
   the replies, and send both again as README.md says. The ban is lifted for good, and the player is
   back. Likewise a `close` that came before its `open` makes the new board final with no winners.
4. **A mistaken ban can't always be undone.** Banning a closed board's only player before their check
   makes it final with no winners, even if the lift is the very next line.
5. **A checker that's down for 18 s ends the worker with 3,** if the input has ended. A restart
   finished the job.
6. **One name in two spellings wins two prizes,** such as "Huế" with composed and combining accents.
   That matters if the game sends names as `player`, as README.md's examples do.
7. **Each false score costs a check, with no limit for a player.** One bot's 50,000 took 50,000 checks
   before the board could be final, which is days with a slow checker unless someone bans it.
8. **A large total floods the output.** Checking 2,000 added places printed 244 MB.

### What else I tried
- 2,000 random stories of 80 steps through the built program, with every kind of line, ties, repeats
  and kills. Each line's acceptance, `late_for`, `ask` and the standings matched a model of my own.
- Scores and totals at the ends of 64 bits, fractions and exponents, repeated keys, bad UTF-8, half
  surrogates, control characters, deep nesting, a replay of 1.1 GB, and the worker piped into itself.
- A bit flipped in each byte of a journal, and a cut at each byte. The folder removed, replaced or
  written over while in use, reached through a link, and opened by a second worker. A folder that the
  build before `raise` wrote. Closed standard streams, a full output, and SIGTERM.
- Checkers that crash, hang or are slow among good ones, and a leader displaced during its check.
- 3,000 boards with 200,000 runs, which took about 5 ms for each check.
