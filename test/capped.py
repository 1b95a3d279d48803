#!/usr/bin/env python3
"""Runs the built program with --walls, on levels of real sizes."""
from program import run, run_with_warnings, save
from report_check import as_not_beaten, checked_score, walls_in
from sample_levels import ODD, level


def capped_score(puzzle, cap, *options, start=None):
    """Saves the report as `maze`, once it has been checked."""
    report, warnings = run_with_warnings(puzzle, "--walls", cap, *options)
    assert len(walls_in(report)) <= cap and warnings == ""
    save("maze", report)
    return checked_score(puzzle, report, start)


def check(puzzle, stock, cap, trials):
    full = run(puzzle, "--trials", trials)
    assert run(puzzle, "--trials", trials, "--walls", stock) == full

    # The full maze is over the cap, and nothing within the cap is as good.
    save("full", full)
    kept, warnings = run_with_warnings(puzzle, "--trials", trials, "--walls", cap, "--from", "full")
    assert kept == as_not_beaten(full)
    assert f"more walls than --walls {cap} allows" in warnings

    first = capped_score(puzzle, cap, "--trials", trials // 100)
    second = capped_score(puzzle, cap, "--trials", trials, "--from", "maze", start=first)
    print(f"{first}, and then {second}")
    assert second > first


# Polishing doesn't lose a given maze that's over the cap, though its idle stone goes.
BAYS = "map\nS.......L.\n#...#...#.\n\nroute S L\n\nwall stone 3\n#\n"
save("maze", "stone 10,2\nstone 7,1\nstone 3,1\n")
report, warnings = run_with_warnings(BAYS, "--from", "maze", "--walls", 1, "--trials", 1_000_000)
assert warnings.endswith("scores only 10\n")
assert report == """\
(S)─┐ ▒a▒ ┌─────┐ ▒b▒ ┌─(L) ·
███ └─────┘ ███ └─────┘ ███ ·

Score: 12 (8 with no walls)
Start: 12 (not beaten)
Legs: S to L is 12
Used: 2 of 3 stone

Wall  Shape  Adds  Squares (column,row)
a     stone     2  3,1
b     stone     2  7,1
"""

# Each score is the best that any of the 121 ways to cut the stock down to five walls gave.
for seed, best_of_cut_stocks in (1, 141), (2, 163), (5, 145):
    assert capped_score(level(20, 15, 4, 20, seed=seed), 5) >= best_of_cut_stocks

check(level(33, 24, 4, 30, shapes=ODD), stock=30, cap=8, trials=50_000)
check(level(64, 64, 5, 80), stock=80, cap=20, trials=100_000)
check(level(300, 12, 4, 60), stock=60, cap=10, trials=10_000)  # It's too wide to pack.
