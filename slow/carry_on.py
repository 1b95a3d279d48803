#!/usr/bin/env python3
"""Compares ten runs in a row, each from the last one's report, with the best of ten fresh runs.

It prints README.md's table, in about six minutes: `PROGRAM=tmp/main slow/carry_on.py`.
"""
import os
import re
import subprocess
import sys
import tempfile
from pathlib import Path

sys.dont_write_bytecode = True
sys.path.append(str(Path(__file__).parent.parent / "test"))
from sample_levels import level


def run(puzzle, seed, *options, trials=1_000_000):
    command = [os.environ["PROGRAM"], "--trials", str(trials), "--seed", str(seed), *options]
    return subprocess.check_output(command, input=puzzle.encode())


def score(report):
    return int(re.search(rb"Score: (\d+)", report)[1])


def in_a_row(puzzle, seeds):
    report = run(puzzle, seeds[0])
    with tempfile.NamedTemporaryFile() as maze:
        for seed in seeds[1:]:
            Path(maze.name).write_bytes(report)
            report = run(puzzle, seed, "--from", maze.name)
    return score(report)


# The search wasn't tuned on these levels.
gains = []
for number in range(11, 21):
    puzzle = level(64, 64, 5, 80, seed=number)
    rows = []
    for seeds in range(1, 11), range(11, 21):
        fresh = max(score(run(puzzle, seed)) for seed in seeds)
        carried = in_a_row(puzzle, seeds)
        rows.append((fresh, carried, score(run(puzzle, seeds[0], trials=10_000_000))))
        gains.append(carried - fresh)
    print(f"| {number} |", " | ".join(f"{a}, {b}" for a, b in zip(*rows)), "|", flush=True)

wins, mean = sum(gain > 0 for gain in gains), sum(gains) / len(gains)
print(f"Ahead in {wins} of {len(gains)}, and by {mean:.0f} steps on average")
assert wins >= 0.75 * len(gains) and mean >= 50
