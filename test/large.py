#!/usr/bin/env python3
"""Sends a million runs to 36 boards, and compares the winners with checking every run."""
import json
import os
import random
import subprocess

random.seed(1)
regions = [f"region-{n}" for n in range(34)]
prizes = {"daily": 10, "weekly": 100} | {region: 10 for region in regions}
genuine_runs = {board: [] for board in prizes}

with open("feed", "w") as feed:
    for board, count in prizes.items():
        print(json.dumps({"type": "open", "board": board, "prizes": count}), file=feed)
    for number in range(1_000_000):
        player, score = random.randrange(100_000), random.randrange(200_000)
        boards = ["daily", "weekly", regions[player % len(regions)]]
        replay = random.choice(["genuine", "false"])
        run = {"run": f"r{number}", "player": f"p{player}", "score": score, "replay": replay}
        print(json.dumps({"type": "submit", "boards": boards} | run), file=feed)
        if replay == "genuine":
            for board in boards:
                genuine_runs[board].append((-score, number, player))
    for board in prizes:
        print(json.dumps({"type": "close", "board": board}), file=feed)

expected = {}
for board, runs in genuine_runs.items():
    best_by_player = {}
    for _, number, player in sorted(runs):
        best_by_player.setdefault(player, f"r{number}")
    expected[board] = list(best_by_player.values())[: prizes[board]]

with open("checker", "w") as checker:
    checker.write("""#!/bin/sh
read -r run
echo "$run" >> checked
case "$run" in *genuine*) echo valid ;; *) echo invalid ;; esac
""")
os.chmod("checker", 0o755)


def winners_after(input_path):
    command = [os.environ["PROGRAM"], "--state", "state", "--checker", "./checker", "--helpers", "4"]
    with open(input_path) as requests:
        output = subprocess.run(command, stdin=requests, stdout=subprocess.PIPE, check=True).stdout
    finals = [json.loads(line) for line in output.splitlines() if b'"final"' in line]
    return {final["board"]: [place["run"] for place in final["places"]] for final in finals}


assert winners_after("feed") == expected
assert winners_after(os.devnull) == expected, "a restart changed the winners"

# How many early leaders get checked depends on how fast the checker is, but it's a small share.
with open("checked") as checked:
    checks = len(checked.readlines())
print(f"{checks} checks")
assert checks < 20_000
