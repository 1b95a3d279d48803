#!/usr/bin/env python3
"""The built program scores at least as much as a player who just fills one gate."""
import random

from program import run, save
from report_check import checked_score, find, printed_score, score, score_with


def search(puzzle, *options, start=None):
    return checked_score(puzzle, run(puzzle, *options), start)


def save_stones(count):
    save("maze", "".join(f"stone 21,{row + 1}\n" for row in range(count)))


# A ridge runs down a field, with a gate of eight squares at the top and a gap of one at the bottom.
rows = ["." * 20 + ("#" if 8 <= y < 39 else ".") + "." * 19 for y in range(40)]
rows[0], rows[7] = "S" + rows[0][1:], rows[7][:-1] + "L"
FIELD = "\n".join(["map", *rows, "", "route S L"])
STONES = FIELD + "\n\nwall stone 8\n#"

save_stones(8)
assert search(STONES, "--score", "maze") == 110
for seed in 1, 2, 3:
    assert search(STONES, "--seed", seed) >= 110

save_stones(7)
assert search(STONES, "--from", "maze", start=46) >= 110
assert search(FIELD + "\n\nwall plank 4\n##") >= 110


def ridged_level(rng):
    """Returns a field's rows, which may be turned or flipped, and its ridge's gate's width."""
    width, height, gate = rng.randint(30, 40), rng.randint(50, 70), rng.choice([12, 15, 16, 18])
    top, ridge = rng.choice([0, 1, 3]), rng.randint(10, 20)
    squares = [["#" if rng.random() < 0.003 else "." for _ in range(width)] for _ in range(height)]
    for y, row in enumerate(squares):
        row[ridge] = "." if top <= y < top + gate or y == height - 1 else "#"
    squares[top][0], squares[top + gate - 1][-1] = "S", "L"
    squares = rng.choice([squares, squares[::-1]])
    return ["".join(row) for row in rng.choice([squares, zip(*squares)])], gate


def best_gate(rows, route, stock, cap):
    """Tries each stretch of each row and column. The stock has a count for each straight length."""
    ground = find(rows, ".SL")
    stops = [find(rows, mark).pop() for mark in route]
    best = score(ground, stops)
    for step in 1, 1j:
        for first in (cell for cell in ground if cell - step not in ground):
            gate = [first]
            while gate[-1] + step in ground:
                gate.append(gate[-1] + step)
            can_fill = any(
                len(gate) % length == 0 and len(gate) // length <= min(count, cap)
                for length, count in stock.items()
            )
            if can_fill:
                best = max(best, score_with(gate, ground, stops))
    return best


# A million trials are enough to show it. The given maze is one that a short search found.
missed = []
for number in range(24):
    rng = random.Random(number)
    rows, gate = ridged_level(rng)
    length = rng.choice([length for length in (1, 2, 3) if gate % length == 0])
    stock = {7: 1, length: gate // length + rng.choice([0, 0, 2])}
    route, cap = rng.choice(["SL", "LSL"]), rng.choice([gate // length, 99])
    shapes = [f"wall bar{length} {count}\n{'#' * length}" for length, count in stock.items()]
    puzzle = "\n\n".join(["\n".join(["map", *rows]), "route " + " ".join(route), *shapes])
    given = run(puzzle, "--trials", 2000)
    save("maze", given)
    origin, start = rng.choice([([], None), (["--from", "maze"], printed_score(given))])
    options = ["--trials", 1_000_000, "--walls", cap, "--seed", number, *origin]
    found = search(puzzle, *options, start=start)
    if found < best_gate(rows, route, stock, cap):
        missed.append(number)
assert not missed, f"one gate beats the search on levels {missed}"
