#!/usr/bin/env python3
"""Runs the built program with --walls, on levels of real sizes."""
import re

from program import run, run_with_warnings, save
from report_check import checked_score
from sample_levels import ODD, level


def wall_count(report):
    return len(report.partition("(column,row)\n")[2].splitlines())


def capped_score(puzzle, cap, *options):
    """Saves the report as `maze`, once it has been checked."""
    report, warnings = run_with_warnings(puzzle, "--walls", cap, *options)
    assert wall_count(report) <= cap and warnings == ""
    save("maze", report)
    return checked_score(puzzle, re.sub("Start: .*\n", "", report))


def check(puzzle, stock, cap, trials):
    full = run(puzzle, "--trials", trials)
    assert run(puzzle, "--trials", trials, "--walls", stock) == full

    # The full maze is over the cap, and nothing within the cap is as good.
    save("full", full)
    kept, warnings = run_with_warnings(puzzle, "--trials", trials, "--walls", cap, "--from", "full")
    assert re.sub(r"Start: \d+ \(not beaten\)\n", "", kept) == full
    assert f"more walls than --walls {cap} allows" in warnings

    first = capped_score(puzzle, cap, "--trials", trials // 100)
    second = capped_score(puzzle, cap, "--trials", trials, "--from", "maze")
    print(f"{first}, and then {second}")
    assert second > first


# Each score is the best that any of the 121 ways to cut the stock down to five walls gave.
for seed, best_of_cut_stocks in (1, 141), (2, 163), (5, 145):
    assert capped_score(level(20, 15, 4, 20, seed=seed), 5) >= best_of_cut_stocks

check(level(33, 24, 4, 30, shapes=ODD), stock=30, cap=8, trials=50_000)
check(level(64, 64, 5, 80), stock=80, cap=20, trials=100_000)
check(level(300, 12, 4, 60), stock=60, cap=10, trials=10_000)  # It's too wide to pack.
