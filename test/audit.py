#!/usr/bin/env python3
"""Runs the built program on maps of real sizes, and works out its report again from its walls."""
import os
import random
import subprocess

from report_check import checked_score

SHAPES = {"stone": ["#"], "fence": ["#####"], "hook": ["###", "#.."]}
ROUTE = "S12L"


def audit(width, height, rocks, stock, trials, least_score):
    rng = random.Random(width)
    squares = ["#" if rng.random() < rocks else "." for _ in range(width * height)]
    for mark, at in zip(ROUTE, rng.sample(range(len(squares)), len(ROUTE))):
        squares[at] = mark
    rows = ["".join(squares[y * width:(y + 1) * width]) for y in range(height)]
    sections = [["map", *rows], ["route " + " ".join(ROUTE)]]
    sections += [[f"wall {name} {stock}", *drawing] for name, drawing in SHAPES.items()]
    puzzle = "\n\n".join("\n".join(section) for section in sections)

    command = [os.environ["PROGRAM"], "--trials", str(trials)]
    report = subprocess.check_output(command, input=puzzle, encoding="utf-8")
    best = checked_score(puzzle, report)
    print(f"{width} by {height}: {best}")
    assert best >= least_score


# Each least score is a little under what the search finds, to notice if it gets much worse.
audit(27, 19, rocks=0.1, stock=8, trials=2_000_000, least_score=320)
audit(64, 64, rocks=0.1, stock=20, trials=200_000, least_score=750)
audit(200, 200, rocks=0.1, stock=15, trials=10_000, least_score=670)

# With fewer rocks, the routes here spread too wide for three walls to cut.
audit(1000, 1000, rocks=0.3, stock=1, trials=400, least_score=2150)
