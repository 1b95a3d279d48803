#!/usr/bin/env python3
"""On maps of up to 1000 by 1000, the built program's report is right and its score is good."""
from program import run
from report_check import checked_score
from sample_levels import level

SHAPES = {"stone": "#", "fence": "#####", "hook": "###\n#.."}


def check(width, height, rocks, walls, trials, least_score):
    puzzle = level(width, height, 4, walls, SHAPES, rocks, seed=width)
    best = checked_score(puzzle, run(puzzle, "--trials", trials))
    print(f"{width} by {height}: {best}")
    assert best >= least_score


# Each least score is a little under what the search finds, to notice if it gets much worse.
check(27, 19, rocks=0.1, walls=24, trials=2_000_000, least_score=320)
check(64, 64, rocks=0.1, walls=60, trials=200_000, least_score=750)
check(200, 200, rocks=0.1, walls=45, trials=10_000, least_score=670)

# With fewer rocks, the routes here spread too wide for three walls to cut.
check(1000, 1000, rocks=0.3, walls=3, trials=400, least_score=2150)
