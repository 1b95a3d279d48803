#!/usr/bin/env python3
"""Runs the built program with --walls, on levels of real sizes."""
import os
import re
import subprocess
from pathlib import Path

from report_check import checked_score
from sample_levels import ODD, level


def run(puzzle, *options):
    command = [os.environ["PROGRAM"], *map(str, options)]
    return subprocess.run(command, input=puzzle, capture_output=True, encoding="utf-8", check=True)


def wall_count(report):
    return len(report.partition("(column,row)\n")[2].splitlines())


def capped_score(puzzle, cap, *options):
    """Saves the report as `maze`, once it has been checked."""
    result = run(puzzle, "--walls", cap, *options)
    assert wall_count(result.stdout) <= cap and result.stderr == ""
    Path("maze").write_text(result.stdout, encoding="utf-8")
    return checked_score(puzzle, re.sub("Start: .*\n", "", result.stdout))


def check(puzzle, stock, cap, trials):
    full = run(puzzle, "--trials", trials).stdout
    assert run(puzzle, "--trials", trials, "--walls", stock).stdout == full

    # The full maze is over the cap, and nothing within the cap is as good.
    Path("full").write_text(full, encoding="utf-8")
    kept = run(puzzle, "--trials", trials, "--walls", cap, "--from", "full")
    assert re.sub(r"Start: \d+ \(not beaten\)\n", "", kept.stdout) == full
    assert f"more walls than --walls {cap} allows" in kept.stderr

    first = capped_score(puzzle, cap, "--trials", trials // 100)
    second = capped_score(puzzle, cap, "--trials", trials, "--from", "maze")
    print(f"{first}, and then {second}")
    assert second > first


# Each score is the best that any of the 121 ways to cut the stock down to five walls gave.
for seed, best_of_cut_stocks in (1, 141), (2, 163), (5, 145):
    assert capped_score(level(20, 15, 4, 20, seed=seed), 5) >= best_of_cut_stocks

check(level(33, 24, 4, 30, shapes=ODD), stock=30, cap=8, trials=50_000)
check(level(64, 64, 5, 80), stock=80, cap=20, trials=100_000)
check(level(300, 12, 4, 60), stock=60, cap=10, trials=10_000)  # It's too wide to pack.
