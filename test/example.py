#!/usr/bin/env python3
"""Runs the feed and the checker in example/."""
from harness import example_checker, example_feed, expect_example_winners, run

output, _ = run(example_checker, example_feed)
expect_example_winners(output)
