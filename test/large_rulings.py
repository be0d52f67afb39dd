#!/usr/bin/env python3
"""Times a thousand bans, strikes, lifts and asks among a million runs by 100,000 players, and then
a thousand raises.

A bot has the best half of the runs. One run's check never ends, so the closed boards stay
provisional, and each ruling or raise has to work out again whether they're final.
"""
import atexit
import json
import os
import random
import subprocess
import time

random.seed(1)
prizes = {"daily": 10, "weekly": 1000, "season": 100}
runs = [("slow", 10**9)]
runs += [(f"p{number % 99_998}", random.randrange(200_000)) for number in range(499_999)]
runs += [("bot", 200_000 + random.randrange(200_000)) for _ in range(500_000)]
ranked = sorted(range(len(runs)), key=lambda number: -runs[number][1])


def lines(requests):
    return "".join(json.dumps(request) + "\n" for request in requests).encode()


with open("feed", "wb") as feed:
    feed.write(lines({"type": "open", "board": name, "prizes": n} for name, n in prizes.items()))
    feed.write(lines(
        {"type": "submit", "run": f"r{number}", "player": player, "score": score,
         "boards": list(prizes), "replay": ""}
        for number, (player, score) in enumerate(runs)
    ))
    feed.write(lines({"type": "close", "board": name} for name in ["daily", "weekly"]))

with open("checker", "w") as checker:
    checker.write("""#!/bin/sh
read -r run
case "$run" in *slow*) sleep 600 ;; esac
echo valid
""")
os.chmod("checker", 0o755)

command = [os.environ["PROGRAM"], "--state", "state", "--checker", "./checker"]
worker = subprocess.Popen(command, stdin=subprocess.PIPE, stdout=subprocess.PIPE)
atexit.register(worker.kill)
feeder = subprocess.Popen(["cat", "feed"], stdout=worker.stdin)
last_standings = {}


def read_replies(count):
    replies = []
    while len(replies) < count:
        line = worker.stdout.readline()
        assert line, "the worker has stopped"
        if line.startswith(b'{"type":"standings"'):
            last_standings[line.split(b'"')[7].decode()] = line
        else:
            replies.append(line)
    return replies


def send(requests):
    worker.stdin.write(lines(requests))
    worker.stdin.flush()
    return read_replies(len(requests))


read_replies(len(runs) + len(prizes) + 2)
assert feeder.wait() == 0

# The bot's best runs are struck one by one, and then it's banned while others are ruled on.
rulings = [{"type": "strike", "ruling": f"s{n}", "run": f"r{n}"} for n in ranked[1:301]]
rulings += [{"type": "ban", "ruling": "bot", "player": "bot"}]
leaders = list(dict.fromkeys(runs[number][0] for number in ranked))[2:301]
rulings += [{"type": "ban", "ruling": player, "player": player} for player in leaders]
rulings += [{"type": "lift", "ruling": player} for player in leaders[:200]]
rulings += [{"type": "ask", "player": player} for player in leaders[:200]]

start = time.monotonic()
replies = send(rulings)
seconds = time.monotonic() - start
print(f"{len(rulings)} lines took {seconds:.2f} s")
assert [json.loads(reply)["type"] for reply in replies] == ["accepted"] * 800 + ["player"] * 200
assert seconds < 5

start = time.monotonic()
replies = send([{"type": "raise", "board": "daily", "prizes": total} for total in range(11, 1011)])
seconds = time.monotonic() - start
print(f"{len(replies)} raises took {seconds:.2f} s")
assert [json.loads(reply)["type"] for reply in replies] == ["accepted"] * 1000
assert seconds < 5
prizes["daily"] = 1010

[answer] = send([{"type": "ask", "player": "bot"}])
assert [run["run"] for run in json.loads(answer)["runs"]] == [f"r{n}" for n in range(500_000, 10**6)]

send([{"type": "strike", "ruling": "slow", "run": "r0"}, {"type": "close", "board": "season"}])
worker.stdin.close()
for line in worker.stdout:
    last_standings[json.loads(line)["board"]] = line
assert worker.wait() == 0

excluded = {"slow", "bot", *leaders[200:]}
best_by_player = {}
for number in ranked:
    if runs[number][0] not in excluded:
        best_by_player.setdefault(runs[number][0], f"r{number}")

for name, count in prizes.items():
    standings = json.loads(last_standings[name])
    assert standings["stage"] == "final"
    assert [place["run"] for place in standings["places"]] == list(best_by_player.values())[:count]
