#!/usr/bin/env python3
"""Runs the built program on maps of real sizes, and works out its report again from its walls."""
import os
import random
import subprocess

SHAPES = {"stone": ["#"], "fence": ["#####"], "hook": ["###", "#.."]}
ROUTE = "S12L"


def distance(ground, start, goal):
    front, dry, steps = {start}, ground - {start}, 0
    while goal not in front:
        assert front, "a waypoint is cut off"
        front = {cell + step for cell in front for step in (1, -1, 1j, -1j)} & dry
        dry -= front
        steps += 1
    return steps


def score(ground, stops):
    return sum(distance(ground, start, goal) for start, goal in zip(stops, stops[1:]))


def from_corner(cells):
    corner = complex(min(cell.real for cell in cells), min(cell.imag for cell in cells))
    return {cell - corner for cell in cells}


def find(rows, symbols):
    """A square is the complex number column + row * i, counting from 1."""
    return {
        complex(x, y)
        for y, row in enumerate(rows, 1)
        for x, symbol in enumerate(row, 1)
        if symbol in symbols
    }


def poses(name):
    drawn = find(SHAPES[name], "#")
    sides = [drawn, {cell.conjugate() for cell in drawn}]
    return [from_corner([cell * turn for cell in side]) for side in sides for turn in (1, 1j, -1, -1j)]


def audit(width, height, rocks, stock, trials, least_score):
    rng = random.Random(width)
    squares = ["#" if rng.random() < rocks else "." for _ in range(width * height)]
    for mark, at in zip(ROUTE, rng.sample(range(len(squares)), len(ROUTE))):
        squares[at] = mark
    rows = ["".join(squares[y * width:(y + 1) * width]) for y in range(height)]
    sections = [["map", *rows], ["route " + " ".join(ROUTE)]]
    sections += [[f"wall {name} {stock}", *drawing] for name, drawing in SHAPES.items()]
    puzzle = "\n\n".join("\n".join(section) for section in sections)

    command = [os.environ["PROGRAM"], "--trials", str(trials)]
    report = subprocess.check_output(command, input=puzzle, encoding="utf-8")
    drawing, summary, table = (part.splitlines() for part in report.split("\n\n"))
    walls = [
        (name, int(adds), {complex(*map(int, cell.split(","))) for cell in cells})
        for _, name, adds, *cells in map(str.split, table[1:])
    ]

    stops = [find(rows, mark).pop() for mark in ROUTE]
    ground = bare = find(rows, "." + ROUTE)
    for name, _, cells in walls:
        assert from_corner(cells) in poses(name)
        assert cells <= ground and cells.isdisjoint(stops)
        assert sum(other == name for other, _, _ in walls) <= stock
        ground = ground - cells
    assert find([line[::3] for line in drawing], "▒") == bare - ground

    best = score(ground, stops)
    assert summary[0] == f"Score: {best} ({score(bare, stops)} with no walls)"
    for _, adds, cells in walls:
        assert 0 < adds == best - score(ground | cells, stops)
    print(f"{width} by {height}: {summary[0]}")
    assert best >= least_score


# Each least score is a little under what the search finds, to notice if it gets much worse.
audit(27, 19, rocks=0.1, stock=8, trials=2_000_000, least_score=320)
audit(64, 64, rocks=0.1, stock=20, trials=200_000, least_score=750)
audit(200, 200, rocks=0.1, stock=15, trials=10_000, least_score=670)

# With fewer rocks, the routes here spread too wide for three walls to cut.
audit(1000, 1000, rocks=0.3, stock=1, trials=400, least_score=2150)
