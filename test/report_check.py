"""Works out a report again from its puzzle and its walls, whichever maze the search found."""
from typing import NamedTuple


class CutOff(Exception):
    """There's no way to a waypoint."""


def distance(ground, start, goal):
    behind, front, steps = set(), {start}, 0
    while goal not in front:
        if not front:
            raise CutOff
        beside = {cell + step for cell in front for step in (1, -1, 1j, -1j)}
        behind, front = front, (beside & ground) - behind
        steps += 1
    return steps


def score(ground, stops):
    return sum(distance(ground, start, goal) for start, goal in zip(stops, stops[1:]))


def score_with(cells, ground, stops):
    """Returns the score once the cells are walled up, or 0 if that breaks a rule."""
    if not ground.issuperset(cells) or any(stop in cells for stop in stops):
        return 0
    try:
        return score(ground.difference(cells), stops)
    except CutOff:
        return 0


def from_corner(cells):
    corner = complex(min(cell.real for cell in cells), min(cell.imag for cell in cells))
    return {cell - corner for cell in cells}


def find(rows, symbols):
    """A square is the complex number column + row * i, counting from 1."""
    return {
        complex(x, y)
        for y, row in enumerate(rows, 1)
        for x, symbol in enumerate(row, 1)
        if symbol in symbols
    }


def poses(drawing):
    drawn = find(drawing, "#")
    sides = [drawn, {cell.conjugate() for cell in drawn}]
    return [from_corner([cell * turn for cell in side]) for side in sides for turn in (1, 1j, -1, -1j)]


def read_puzzle(puzzle):
    """The puzzle has its map first, then its route, and then its walls."""
    (_, *rows), (route,), *shapes = (part.splitlines() for part in puzzle.split("\n\n"))
    marks = route.split()[1:]
    stock = {}
    for heading, *drawing in shapes:
        _, name, count = heading.split()
        stock[name] = int(count), poses(drawing)
    return rows, marks, stock


class Wall(NamedTuple):
    letter: str
    name: str
    adds: int
    squares: list  # As they were printed, such as "6,4".

    @property
    def cells(self):
        return {complex(*map(int, square.split(","))) for square in self.squares}


def read_report(report):
    """Returns the lines of the drawing and of the summary, and the table's walls."""
    drawing, summary, *rest = (part.splitlines() for part in report.split("\n\n"))
    (table,) = rest or [[]]  # A maze with no walls has no table.
    rows = map(str.split, table[1:])
    walls = [Wall(letter, name, int(adds), squares) for letter, name, adds, *squares in rows]
    return drawing, summary, walls


def walls_in(report):
    return read_report(report)[2]


def printed_score(report):
    """Takes the report's word for it."""
    return int(read_report(report)[1][0].split()[1])


def start_line(start, best):
    return f"Start: {start} ({f'beaten by {best - start}' if best > start else 'not beaten'})"


def checked_score(puzzle, report, start=None):
    """`start` is the score of the maze that was given to --from, if there was one."""
    rows, marks, stock = read_puzzle(puzzle)
    drawing, summary, walls = read_report(report)
    names = [wall.name for wall in walls]

    stops = [find(rows, mark).pop() for mark in marks]
    ground = bare = find(rows, [".", *marks])
    for wall in walls:
        count, ways_to_lay = stock[wall.name]
        assert from_corner(wall.cells) in ways_to_lay
        assert wall.cells <= ground and wall.cells.isdisjoint(stops)
        assert names.count(wall.name) <= count
        letters = {drawing[int(cell.imag) - 1][3 * int(cell.real) - 2] for cell in wall.cells}
        assert letters == {wall.letter}
        ground = ground - wall.cells
    assert find([line[::3] for line in drawing], "▒") == bare - ground

    lengths = [distance(ground, here, goal) for here, goal in zip(stops, stops[1:])]
    best = sum(lengths)
    line = find([row[1::3] for row in drawing], "─│┌┐└┘├┤┬┴┼")
    assert line <= ground and score(line | set(stops), stops) == best
    assert start is None or best >= start

    legs = [f"{here} to {goal} is {steps}" for here, goal, steps in zip(marks, marks[1:], lengths)]
    used = [f"{names.count(name)} of {count} {name}" for name, (count, _) in stock.items()]
    assert summary == [
        f"Score: {best} ({score(bare, stops)} with no walls)",
        *([] if start is None else [start_line(start, best)]),
        "Legs: " + ", ".join(legs),
        "Used: " + ", ".join(used),
    ]

    for wall in walls:
        assert 0 < wall.adds == best - score(ground | wall.cells, stops)
    return best


def as_not_beaten(report):
    """Returns what --from prints when it keeps this report's maze."""
    start = printed_score(report)
    return report.replace("\nLegs:", f"\n{start_line(start, start)}\nLegs:")
