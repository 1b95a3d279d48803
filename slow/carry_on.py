#!/usr/bin/env python3
"""Compares ten runs in a row, each from the last one's report, with the best of ten fresh runs.

It prints README.md's table, in about six minutes: `PROGRAM=tmp/main slow/carry_on.py`.
"""
import sys
import tempfile
from pathlib import Path

sys.dont_write_bytecode = True
sys.path.append(str(Path(__file__).parent.parent / "test"))
from program import run, save
from report_check import printed_score
from sample_levels import level


def search(puzzle, seed, *options, trials=1_000_000):
    return run(puzzle, "--trials", trials, "--seed", seed, *options)


def in_a_row(puzzle, seeds):
    report = search(puzzle, seeds[0])
    with tempfile.NamedTemporaryFile() as maze:
        for seed in seeds[1:]:
            save(maze.name, report)
            report = search(puzzle, seed, "--from", maze.name)
    return printed_score(report)


# The search wasn't tuned on these levels.
gains = []
for number in range(11, 21):
    puzzle = level(64, 64, 5, 80, seed=number)
    rows = []
    for seeds in range(1, 11), range(11, 21):
        fresh = max(printed_score(search(puzzle, seed)) for seed in seeds)
        carried = in_a_row(puzzle, seeds)
        rows.append((fresh, carried, printed_score(search(puzzle, seeds[0], trials=10_000_000))))
        gains.append(carried - fresh)
    print(f"| {number} |", " | ".join(f"{a}, {b}" for a, b in zip(*rows)), "|", flush=True)

wins, mean = sum(gain > 0 for gain in gains), sum(gains) / len(gains)
print(f"Ahead in {wins} of {len(gains)}, and by {mean:.0f} steps on average")
assert wins >= 0.75 * len(gains) and mean >= 50
