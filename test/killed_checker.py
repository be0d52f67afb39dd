#!/usr/bin/env python3
"""A checker is killed by a signal on its first three calls, just after it says "invalid"."""
from harness import example_checker, example_feed, expect_example_winners, run, write_checker

flaky = write_checker(f"""
echo >> calls
if [ $(wc -l < calls) -le 3 ]; then echo invalid; kill -KILL $$; fi
printf '%s\\n' "$run" | "{example_checker}"
""")

output, log = run(flaky, example_feed, helpers=1)
expect_example_winners(output)
assert log.count("no verdict on run") == 3, log
