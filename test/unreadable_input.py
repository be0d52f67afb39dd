#!/usr/bin/env python3
"""Input that can't be read, here a folder, isn't taken for input that has ended."""
from harness import example_checker, run

_, log = run(example_checker, feed=".", exit_code=1)
assert "standard input" in log, log
