#!/usr/bin/env python3
"""After a million trials, no one spare wall raises the built program's score."""
import os
import subprocess

from report_check import checked_score
from sample_levels import level


def run(puzzle, *options):
    command = [os.environ["PROGRAM"], *map(str, options)]
    return subprocess.check_output(command, input=puzzle, encoding="utf-8")


# Annealing alone scores 253 here, and one more stone at 14,7 makes that 255.
puzzle = level(27, 19, 2, 999, {"stone": "#"}, seed=4)
assert checked_score(puzzle, run(puzzle, "--trials", 1_000_000)) >= 255
