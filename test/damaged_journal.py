#!/usr/bin/env python3
"""A damaged journal is refused, rather than read as a shorter one."""
from harness import example_checker, example_feed, run

run(example_checker, example_feed)
with open("state/journal.0", "r+b") as journal:
    journal.seek(200)
    journal.write(b"XXXXXXXX")

output, log = run(example_checker, exit_code=1)
assert output == [] and "damaged" in log, (output, log)
