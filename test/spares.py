#!/usr/bin/env python3
"""After a million trials, no one spare wall raises the built program's score."""
from string import ascii_lowercase

from program import run, save
from report_check import checked_score, find, printed_score, read_puzzle, score_with, walls_in
from sample_levels import ODD, level

# Annealing alone scores 253 here, and one more stone at 14,7 makes that 255.
puzzle = level(27, 19, 2, 999, {"stone": "#"}, seed=4)
assert checked_score(puzzle, run(puzzle, "--trials", 1_000_000)) >= 255

# Each of 27 bays gets a stone, and the last is lettered a again. The other three stay in stock.
puzzle = f"map\nS{'.' * 107}L\n#{'...#' * 27}\n\nroute S L\n\nwall stone 30\n#\n"
letters = ascii_lowercase + "a"
assert run(puzzle, "--trials", 1_000_000).splitlines() == [
    "(S)─┐ " + " ┌─────┐ ".join(f"▒{letter}▒" for letter in letters) + " ┌─(L)",
    "███" + " └─────┘ ███" * 27,
    "",
    "Score: 162 (108 with no walls)",
    "Legs: S to L is 162",
    "Used: 27 of 30 stone",
    "",
    "Wall  Shape  Adds  Squares (column,row)",
    *(f"{letter}     stone     2  {4 * bay + 3},1" for bay, letter in enumerate(letters)),
]


def can_be_beaten(puzzle, report, cap, start):
    """Tries each pose of each spare shape on every square."""
    best = checked_score(puzzle, report, start)
    rows, marks, stock = read_puzzle(puzzle)
    walls = walls_in(report)
    ground = find(rows, [".", *marks]).difference(*(wall.cells for wall in walls))
    stops = [find(rows, mark).pop() for mark in marks]
    spare_poses = {
        frozenset(pose)
        for name, (count, poses) in stock.items()
        for pose in poses
        if len(walls) < cap and sum(wall.name == name for wall in walls) < count
    }
    return any(
        score_with({corner + cell for cell in pose}, ground, stops) > best
        for pose in spare_poses
        for corner in find(rows, [".", "#", *marks])
    )


# Each level has more walls than a maze can use. The given maze is one that a short search found.
STOCKS = [{"stone": "#"}, {"stone": "#", "corner": "##\n#."}, {"plank": "##", "pair": ODD["pair"]}]
beaten = []
for number in range(18):
    puzzle = level(36, 30, 2 + number % 2, 900, STOCKS[number % 3], seed=number)
    given = run(puzzle, "--trials", 2000)
    save("maze", given)
    origin, start = (["--from", "maze"], printed_score(given)) if number % 4 == 3 else ([], None)
    cap = 250 if number % 5 == 4 else 900
    report = run(puzzle, "--trials", 1_000_000, "--walls", cap, *origin)
    if can_be_beaten(puzzle, report, cap, start):
        beaten.append(number)
assert not beaten, f"one spare wall beats the search on levels {beaten}"
