#!/usr/bin/env python3
"""Tries checkers whose own processes outlast them, which the simulated machine can't have."""
import itertools
import tempfile
import time
from concurrent.futures import ThreadPoolExecutor

import harness
from harness import close, open_board, submit, write_checker, write_feed


def work(script, replays):
    """Runs a worker on a closed board with a prize for each replay. Returns its winners and log."""
    folder = tempfile.mkdtemp(dir=".")
    checker = write_checker(script, f"{folder}/checker", shell="bash")
    runs = [submit(f"r{n}", f"p{n}", 1, ["daily"], replay) for n, replay in enumerate(replays)]
    feed = write_feed([open_board("daily", len(runs)), *runs, close("daily")], f"{folder}/feed")
    output, log = harness.run(checker, feed, cwd=folder)
    return harness.winners(output)["daily"], log


# If each of these checks waited for the whole 2 s, they'd take 200 s.
start = time.monotonic()
winners, log = work("exec 2> >(cat >> log)\necho valid", ["genuine"] * 200)
assert len(winners) == 200 and "no verdict" not in log, log[-500:]
assert time.monotonic() - start < 60

verdict = 'case "$run" in *genuine*) echo valid ;; *) echo invalid ;; esac'
winners, log = work(f"exec > >(sleep 0.3; tee -a log)\n{verdict}", ["forged", "genuine"])
assert winners == ["r1"] and "no verdict" not in log, log


def expect_verdict_to_count(launcher, seconds, printing):
    """The process ends in time, so the verdict counts, whichever of the two prints it."""
    script = printing.format(start=f"{launcher} bash -c", wait=f"sleep {seconds}", verdict=verdict)
    winners, log = work(f"export run\n{script}", ["forged", "genuine"])
    assert winners == ["r1"] and "no verdict" not in log, (script, log)


def expect_crash(launcher, output, ending):
    """On the first try the process runs on. It has to be gone by the second, and cost nothing."""
    script = f"""
        if [ -e pid ]; then
            [ -e /proc/$(cat pid) ] && echo invalid || echo valid
        else
            {launcher} bash -c 'echo $$ > pid; trap "" TERM; exec sleep 60' {output} &
            echo invalid
            {ending}
        fi"""
    winners, log = work(script, ["genuine"])
    [crash] = [line for line in log.splitlines() if "no verdict" in line]
    assert winners == ["r0"] and "left a process running" in crash, (script, log)


launchers = ["", "setsid --fork"]  # The second leaves the checker's group, and is an orphan.
printings = [
    "{start} '{wait}; {verdict}' &",
    "{start} '{wait}' & {verdict}",
    "{start} '{wait}' > /dev/null 2>&1 & {verdict}",
]
endings = ["exit 0", "exit 1", "kill -KILL $$"]
with ThreadPoolExecutor(4) as pool:
    for expect, choices in [
        (expect_verdict_to_count, [launchers, [0, 1], printings]),
        (expect_crash, [launchers, ["", "> /dev/null 2>&1"], endings]),
    ]:
        list(pool.map(lambda case: expect(*case), itertools.product(*choices)))
