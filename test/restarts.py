#!/usr/bin/env python3
"""Kills the worker again and again as it starts its checkers. Each restart has to go on from there."""
import os
import random
import time

from harness import close, last_standings, open_board, run, start, submit, write_checker, write_feed

random.seed(1)
players = [f"p{number}" for number in range(50)]
runs = [submit(player, player, 1, ["daily"]) for player in players]
feed = write_feed([open_board("daily", len(players)), *runs, close("daily")])
slow = write_checker("exec sleep 60", "slow")

for attempt in range(300):
    with start(slow, feed if attempt == 0 else os.devnull, helpers=50) as worker:
        has_published = any(b'"closed"' in line for line in worker.stdout)
        time.sleep(random.uniform(0, 0.005))
        worker.kill()
    assert has_published, f"start {attempt + 1} exited with {worker.returncode}"

output, _ = run(write_checker("echo valid", "quick"), helpers=50)
daily = last_standings(output)["daily"]
assert daily["stage"] == "final" and [place["player"] for place in daily["places"]] == players
