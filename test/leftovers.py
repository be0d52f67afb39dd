#!/usr/bin/env python3
"""Tries checkers whose own processes outlast them, which the simulated machine can't have."""
import json
import os
import subprocess
import tempfile
import time


def work(script, replays):
    """Runs a worker on a closed board with a prize for each replay. Returns its winners and log."""
    folder = tempfile.mkdtemp(dir=".")
    with open(f"{folder}/checker", "w") as checker:
        checker.write(f"#!/bin/bash\nread -r run\n{script}\n")

    requests = [{"type": "open", "board": "daily", "prizes": len(replays)}]
    for number, replay in enumerate(replays):
        run = {"run": f"r{number}", "player": f"p{number}", "score": 1, "replay": replay}
        requests.append({"type": "submit", "boards": ["daily"]} | run)
    requests.append({"type": "close", "board": "daily"})

    os.chmod(f"{folder}/checker", 0o755)
    command = [os.environ["PROGRAM"], "--state", "state", "--checker", "./checker"]
    feed = "".join(json.dumps(request) + "\n" for request in requests)
    worker = subprocess.run(command, cwd=folder, input=feed, capture_output=True, text=True)
    assert worker.returncode == 0, (script, worker.stderr[-500:])
    last = json.loads(worker.stdout.splitlines()[-1])
    assert last["stage"] == "final"
    return [place["run"] for place in last["places"]], worker.stderr


# If each of these checks waited for the whole 2 s, they'd take 200 s.
start = time.monotonic()
winners, log = work("exec 2> >(cat >> log)\necho valid", ["genuine"] * 200)
assert len(winners) == 200 and "no verdict" not in log, log[-500:]
assert time.monotonic() - start < 60

verdict = 'case "$run" in *genuine*) echo valid ;; *) echo invalid ;; esac'
winners, log = work(f"exec > >(sleep 0.3; tee -a log)\n{verdict}", ["forged", "genuine"])
assert winners == ["r1"] and "no verdict" not in log, log
