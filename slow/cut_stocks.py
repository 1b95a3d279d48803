#!/usr/bin/env python3
"""Compares one default run of --walls 5 with every way to cut the stock down to five walls.

It takes about eight minutes: `PROGRAM=tmp/main slow/cut_stocks.py`.
"""
import itertools
import sys
from pathlib import Path

sys.dont_write_bytecode = True
sys.path.append(str(Path(__file__).parent.parent / "test"))
from program import run
from report_check import printed_score
from sample_levels import USUAL, level


def score(puzzle, *options):
    return printed_score(run(puzzle, *options))


def with_stock(puzzle, counts):
    for name, count in zip(USUAL, counts):
        puzzle = puzzle.replace(f"wall {name} 4", f"wall {name} {count}")
    return puzzle


stocks = [counts for counts in itertools.product(range(5), repeat=5) if sum(counts) == 5]

# The search wasn't tuned on these levels.
for number in range(11, 21):
    puzzle = level(20, 15, 4, 20, seed=number)
    best = max(score(with_stock(puzzle, counts), "--trials", 1_000_000) for counts in stocks)
    capped = score(puzzle, "--walls", 5)
    print(f"Level {number}: {capped}, and the best of {len(stocks)} stocks is {best}", flush=True)
    assert capped >= 0.95 * best
