#!/usr/bin/env python3
"""A checker for a toy game, in which each move is a digit and the score is their sum."""
import json
import sys
import time

run = json.load(sys.stdin)
time.sleep(0.5)  # A real replay is slow.

# Moves that make no sense are a verdict on the run. Raising an error here would be a crash instead.
moves = run["replay"]
is_genuine = all(move in "0123456789" for move in moves) and sum(map(int, moves)) == run["score"]
print("valid" if is_genuine else "invalid")
