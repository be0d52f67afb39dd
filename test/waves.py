#!/usr/bin/env python3
"""Times waves of rulings against a bot that has the top of three boards, and restarts after them.

The bot's checks never end, and Lan's waits until every line has its reply. So until then the boards
stay provisional, and each ruling has to work out again whether they're final.
"""
import itertools
import os
import random
import tempfile

from harness import (
    ban, close, is_standings, lift, open_board, start, strike, submit, winners, write_checker,
    write_feed,
)

boards = ["daily", "regional", "weekly"]
checker = write_checker("""
case "$run" in *Lan*) ;; *) exec sleep 600 ;; esac
until [ -e answered ]; do sleep 0.05; done
echo valid""")


def entries(size, accounts):
    """Opens the boards, and submits the bot's runs and then Lan's."""
    runs = [(f"r{n}", f"bot{n % accounts}", 999) for n in range(size)] + [("lan", "Lan", 8)]
    return [open_board(board, 3) for board in boards] + [
        submit(run, player, score, boards) for run, player, score in runs
    ]


def strikes(numbers, prefix="c"):
    return [strike(f"{prefix}{n}", f"r{n}") for n in numbers]


def bans(numbers, accounts, prefix="c"):
    return [ban(f"{prefix}{n}", f"bot{n % accounts}") for n in numbers]


def lifts(numbers, prefix="c"):
    return [lift(f"{prefix}{n}") for n in numbers]


closes = [close(board) for board in boards]


def work(folder, lines):
    """Runs a worker, which has to accept each line and let Lan win. Returns its seconds of CPU."""
    worker = start(checker, write_feed(lines, f"{folder}/feed"), cwd=folder)
    accepted, standings = 0, []
    for reply in worker.stdout:
        if is_standings(reply):
            standings.append(reply)
        else:
            accepted += 1
            assert reply == b'{"type":"accepted","line":%d}\n' % accepted, reply
            if accepted == len(lines):
                open(f"{folder}/answered", "w").close()

    _, status, usage = os.wait4(worker.pid, 0)
    assert status == 0 and accepted == len(lines)
    assert winners(standings) == {board: ["lan"] for board in boards}
    return usage.ru_utime + usage.ru_stime


def time_wave(lines):
    """Returns the seconds for the lines, for a restart, and for sending them all again."""
    with tempfile.TemporaryDirectory(dir=".") as folder:
        return [work(folder, lines), work(folder, []), work(folder, lines)]


size = 50_000
down = range(size)
waves = {
    "strikes after the close": entries(size, 1) + closes + strikes(down),
    "bans after the close": entries(size, size) + closes + bans(down, size),
    "strikes before the close": entries(size, 1) + strikes(down) + closes,
    "lifts after the close":
        entries(size, 1) + strikes(down) + closes + lifts(reversed(down)) + bans([0], 1, "last"),
}
for name, lines in waves.items():
    seconds = time_wave(lines)
    print(name, *(f"{each:.2f} s" for each in seconds), flush=True)
    assert max(seconds) < 5, name


def long_wave(size, kind, has_many_accounts, order):
    """Rules on each run, lifts and renews the best one's ruling over and over, and lifts and renews all."""
    accounts = size if has_many_accounts else 1
    numbers = list(range(size))
    if order == "up":
        numbers.reverse()
    elif order == "shuffled":
        random.Random(1).shuffle(numbers)

    def rule(numbers, prefix):
        return strikes(numbers, prefix) if kind == "strikes" else bans(numbers, accounts, prefix)

    lines = entries(size, accounts) + closes + rule(numbers, "c") + lifts([0])
    for turn in range(size // 4):
        lines += rule([0], f"turn{turn}-") + lifts([0], f"turn{turn}-")
    return lines + lifts(numbers) + rule(numbers, "again")


# Whatever the wave, a line costs no more for all those before it. If it did, four times the wave
# would take sixteen times as long.
for case in itertools.product(["strikes", "bans"], [False, True], ["down", "up", "shuffled"]):
    small, large = (time_wave(long_wave(size, *case)) for size in [10_000, 40_000])
    print(*case, *(f"{a:.2f} to {b:.2f} s" for a, b in zip(small, large)), flush=True)
    assert all(b < 8 * a + 0.5 for a, b in zip(small, large)), case
