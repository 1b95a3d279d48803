#!/usr/bin/env python3
"""Gives the built program its own reports back, to score and to search on from."""
import random

from program import run, save
from report_check import as_not_beaten, checked_score, walls_in
from sample_levels import ODD, level, strip, winding


def shuffled_list(report):
    rng = random.Random(1)
    walls = walls_in(report)
    rng.shuffle(walls)
    lines = ([wall.name, *rng.sample(wall.squares, len(wall.squares))] for wall in walls)
    return "\n".join(map(" ".join, lines))


def give_back(puzzle, trials):
    """Returns what a second search gains on the first."""
    report = run(puzzle, "--trials", trials)
    start = checked_score(puzzle, report)
    save("report", report)
    save("list", shuffled_list(report))
    unbeaten = as_not_beaten(report)
    for maze in "report", "list":
        assert run(puzzle, "--score", maze) == report
        assert run(puzzle, "--from", maze, "--trials", 0) == unbeaten

    second = run(puzzle, "--from", "report", "--trials", trials, "--seed", 2)
    assert run(puzzle, "--from", "list", "--trials", trials, "--seed", 2) == second
    gain = checked_score(puzzle, second, start) - start
    assert gain > 0 or second == unbeaten
    print(f"{start}, and then {gain} more")
    return gain


give_back(level(33, 24, 4, 30, shapes=ODD), 50_000)
give_back(level(24, 20, 12, 30, laps=3), 20_000)
give_back(level(300, 12, 4, 60), 10_000)
give_back(winding(45), 5_000)
give_back(strip(20), 0)  # Its report has no table.
give_back(level(320, 320, 3, 5, rocks=0.25), 300)  # Its distances take 32 bits.

puzzle = level(64, 64, 5, 80)
assert give_back(puzzle, 200_000) > 0

# Runs of a tenth as many trials can only beat the maze by building on it. About half of them do.
short_runs = [
    run(puzzle, "--from", "report", "--trials", 20_000, "--seed", seed) for seed in range(1, 11)
]
assert sum("(beaten by" in report for report in short_runs) >= 3
