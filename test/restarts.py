#!/usr/bin/env python3
"""Kills the worker again and again as it starts its checkers. Each restart has to go on from there."""
import json
import os
import random
import subprocess
import time

random.seed(1)
players = [f"p{number}" for number in range(50)]
requests = [{"type": "open", "board": "daily", "prizes": len(players)}]
for player in players:
    run = {"run": player, "player": player, "score": 1, "replay": ""}
    requests.append({"type": "submit", "boards": ["daily"]} | run)
requests.append({"type": "close", "board": "daily"})

with open("feed", "w") as feed:
    feed.writelines(json.dumps(request) + "\n" for request in requests)

for name, script in {"slow": "exec sleep 60", "quick": "echo valid"}.items():
    with open(name, "w") as checker:
        checker.write(f"#!/bin/sh\n{script}\n")
    os.chmod(name, 0o755)


def start(checker, input_path):
    command = [os.environ["PROGRAM"], "--state", "state", "--checker", checker, "--helpers", "50"]
    with open(input_path) as lines:
        return subprocess.Popen(command, stdin=lines, stdout=subprocess.PIPE)


for attempt in range(300):
    with start("./slow", "feed" if attempt == 0 else os.devnull) as worker:
        has_published = any(b'"closed"' in line for line in worker.stdout)
        time.sleep(random.uniform(0, 0.005))
        worker.kill()
    assert has_published, f"start {attempt + 1} exited with {worker.returncode}"

with start("./quick", os.devnull) as worker:
    last = json.loads(worker.stdout.readlines()[-1])
assert worker.returncode == 0 and last["stage"] == "final"
assert [place["player"] for place in last["places"]] == players
