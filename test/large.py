#!/usr/bin/env python3
"""Sends a million runs to 36 boards, and compares the winners with checking every run."""
import random

from harness import close, open_board, run, submit, winners, write_checker, write_feed

random.seed(1)
regions = [f"region-{n}" for n in range(34)]
prizes = {"daily": 10, "weekly": 100} | {region: 10 for region in regions}
genuine_runs = {board: [] for board in prizes}

lines = [open_board(board, count) for board, count in prizes.items()]
for number in range(1_000_000):
    player, score = random.randrange(100_000), random.randrange(200_000)
    boards = ["daily", "weekly", regions[player % len(regions)]]
    replay = random.choice(["genuine", "false"])
    lines.append(submit(f"r{number}", f"p{player}", score, boards, replay))
    if replay == "genuine":
        for board in boards:
            genuine_runs[board].append((-score, number, player))
feed = write_feed(lines + [close(board) for board in prizes])

expected = {}
for board, runs in genuine_runs.items():
    best_by_player = {}
    for _, number, player in sorted(runs):
        best_by_player.setdefault(player, f"r{number}")
    expected[board] = list(best_by_player.values())[: prizes[board]]

checker = write_checker("""
echo "$run" >> checked
case "$run" in *genuine*) echo valid ;; *) echo invalid ;; esac""")

output, _ = run(checker, feed, helpers=4)
assert winners(output) == expected
output, _ = run(checker, helpers=4)
assert winners(output) == expected, "a restart changed the winners"

# How many early leaders get checked depends on how fast the checker is, but it's a small share.
with open("checked") as checked:
    checks = len(checked.readlines())
print(f"{checks} checks")
assert checks < 20_000
