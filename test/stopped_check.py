#!/usr/bin/env python3
"""A banned bot's check is stopped with all that it started, even if that ignores SIGTERM or has
left its group. What it prints as it's stopped is no verdict.
"""
import atexit

from harness import ask, ban, open_board, read_file, start, submit, wait_until, write_checker

stubborn = write_checker("""
case "$run" in *Lan*) [ -e "/proc/$(cat orphan)" ] || echo valid; exit ;; esac
trap 'echo invalid; exit 0' TERM
setsid --fork sh -c 'trap "" TERM; echo $$ > orphan; exec sleep 60'
sleep 60 &
wait""")

with open("output", "w") as output, open("log", "w") as log:
    worker = start(stubborn, helpers=1, stdout=output, stderr=log, bufsize=0)
atexit.register(worker.kill)

send = worker.stdin.write
send(open_board("daily", 1) + submit("r1", "Bot", 9, ["daily"]) + submit("r2", "Lan", 5, ["daily"]))
wait_until(lambda: read_file("orphan"))
send(ban("c1", "Bot"))
wait_until(lambda: '"run":"r2","verified":true' in read_file("output"))
send(ask("Bot"))
worker.stdin.close()

assert worker.wait() == 0
assert '"run":"r1","score":9,"verdict":"unchecked"' in read_file("output")
assert "no verdict on run" not in read_file("log")
