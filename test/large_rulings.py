#!/usr/bin/env python3
"""Times a thousand bans, strikes, lifts and asks among a million runs by 100,000 players, and then
a thousand raises.

A bot has the best half of the runs. One run's check never ends, so the closed boards stay
provisional, and each ruling or raise has to work out again whether they're final.
"""
import atexit
import json
import random
import subprocess
import time

from harness import (
    ask, ban, close, is_standings, lift, open_board, raise_prizes, start, strike, submit, winners,
    write_checker, write_feed,
)

random.seed(1)
prizes = {"daily": 10, "weekly": 1000, "season": 100}
runs = [("slow", 10**9)]
runs += [(f"p{number % 99_998}", random.randrange(200_000)) for number in range(499_999)]
runs += [("bot", 200_000 + random.randrange(200_000)) for _ in range(500_000)]
ranked = sorted(range(len(runs)), key=lambda number: -runs[number][1])

feed = write_feed(
    [open_board(name, count) for name, count in prizes.items()]
    + [submit(f"r{n}", player, score, list(prizes)) for n, (player, score) in enumerate(runs)]
    + [close("daily"), close("weekly")]
)

worker = start(write_checker('case "$run" in *slow*) sleep 600 ;; esac\necho valid'))
atexit.register(worker.kill)
feeder = subprocess.Popen(["cat", feed], stdout=worker.stdin)
standings = []


def read_replies(count):
    replies = []
    while len(replies) < count:
        line = worker.stdout.readline()
        assert line, "the worker has stopped"
        (standings if is_standings(line) else replies).append(line)
    return replies


def send(lines):
    worker.stdin.write(b"".join(lines))
    worker.stdin.flush()
    return read_replies(len(lines))


def send_in_time(name, lines):
    """Returns the type of each reply."""
    began = time.monotonic()
    replies = send(lines)
    seconds = time.monotonic() - began
    print(f"{len(lines)} {name} took {seconds:.2f} s")
    assert seconds < 5
    return [json.loads(reply)["type"] for reply in replies]


read_replies(len(runs) + len(prizes) + 2)
assert feeder.wait() == 0

# The bot's best runs are struck one by one, and then it's banned while others are ruled on.
leaders = list(dict.fromkeys(runs[number][0] for number in ranked))[2:301]
rulings = [strike(f"s{n}", f"r{n}") for n in ranked[1:301]] + [ban("bot", "bot")]
rulings += [ban(player, player) for player in leaders]
rulings += [lift(player) for player in leaders[:200]]
rulings += [ask(player) for player in leaders[:200]]
assert send_in_time("rulings and asks", rulings) == ["accepted"] * 800 + ["player"] * 200

raises = [raise_prizes("daily", total) for total in range(11, 1011)]
assert send_in_time("raises", raises) == ["accepted"] * 1000
prizes["daily"] = 1010

[answer] = send([ask("bot")])
assert [run["run"] for run in json.loads(answer)["runs"]] == [f"r{n}" for n in range(500_000, 10**6)]

send([strike("slow", "r0"), close("season")])
worker.stdin.close()
standings += worker.stdout
assert worker.wait() == 0 and all(map(is_standings, standings))

excluded = {"slow", "bot", *leaders[200:]}
best_by_player = {}
for number in ranked:
    if runs[number][0] not in excluded:
        best_by_player.setdefault(runs[number][0], f"r{number}")

best_runs = list(best_by_player.values())
assert winners(standings) == {name: best_runs[:count] for name, count in prizes.items()}
