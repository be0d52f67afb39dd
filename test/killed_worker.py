#!/usr/bin/env python3
"""Killing the worker ends what its checker started, and the next worker finishes the job."""
import re

from harness import (
    example_checker, example_feed, expect_example_winners, read_file, run, start, wait_until,
    write_checker,
)

hanging = write_checker("sleep 60 &\necho $! > sleeper\nwait")
with start(hanging, example_feed, helpers=1) as worker:
    try:
        wait_until(lambda: read_file("sleeper"))
    finally:
        worker.kill()

status = f"/proc/{int(read_file('sleeper'))}/status"
wait_until(lambda: not re.search(r"^State:.[^Z]", read_file(status), re.MULTILINE))

output, _ = run(example_checker)
expect_example_winners(output)
