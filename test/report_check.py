"""Works out a report again from its puzzle and its walls, whichever maze the search found."""


class CutOff(Exception):
    """There's no way to a waypoint."""


def distance(ground, start, goal):
    behind, front, steps = set(), {start}, 0
    while goal not in front:
        if not front:
            raise CutOff
        beside = {cell + step for cell in front for step in (1, -1, 1j, -1j)}
        behind, front = front, (beside & ground) - behind
        steps += 1
    return steps


def score(ground, stops):
    return sum(distance(ground, start, goal) for start, goal in zip(stops, stops[1:]))


def score_with(cells, ground, stops):
    """Returns the score once the cells are walled up, or 0 if that breaks a rule."""
    if not ground.issuperset(cells) or any(stop in cells for stop in stops):
        return 0
    try:
        return score(ground.difference(cells), stops)
    except CutOff:
        return 0


def from_corner(cells):
    corner = complex(min(cell.real for cell in cells), min(cell.imag for cell in cells))
    return {cell - corner for cell in cells}


def find(rows, symbols):
    """A square is the complex number column + row * i, counting from 1."""
    return {
        complex(x, y)
        for y, row in enumerate(rows, 1)
        for x, symbol in enumerate(row, 1)
        if symbol in symbols
    }


def poses(drawing):
    drawn = find(drawing, "#")
    sides = [drawn, {cell.conjugate() for cell in drawn}]
    return [from_corner([cell * turn for cell in side]) for side in sides for turn in (1, 1j, -1, -1j)]


def read_puzzle(puzzle):
    """The puzzle has its map first, then its route, and then its walls."""
    (_, *rows), (route,), *shapes = (part.splitlines() for part in puzzle.split("\n\n"))
    marks = route.split()[1:]
    stock = {}
    for heading, *drawing in shapes:
        _, name, count = heading.split()
        stock[name] = int(count), poses(drawing)
    return rows, marks, stock


def read_walls(table):
    return [
        (name, int(adds), {complex(*map(int, cell.split(","))) for cell in cells})
        for _, name, adds, *cells in map(str.split, table[1:])
    ]


def checked_score(puzzle, report):
    rows, marks, stock = read_puzzle(puzzle)
    drawing, summary, *rest = (part.splitlines() for part in report.split("\n\n"))
    (table,) = rest or [[]]  # A maze with no walls has no table.
    walls = read_walls(table)

    stops = [find(rows, mark).pop() for mark in marks]
    ground = bare = find(rows, [".", *marks])
    for name, _, cells in walls:
        count, ways_to_lay = stock[name]
        assert from_corner(cells) in ways_to_lay
        assert cells <= ground and cells.isdisjoint(stops)
        assert sum(other == name for other, _, _ in walls) <= count
        ground = ground - cells
    assert find([line[::3] for line in drawing], "▒") == bare - ground

    for (letter, *_), (_, _, cells) in zip(table[1:], walls):
        assert {drawing[int(cell.imag) - 1][3 * int(cell.real) - 2] for cell in cells} == {letter}
    names = [name for name, _, _ in walls]
    used = [f"{names.count(name)} of {count} {name}" for name, (count, _) in stock.items()]
    assert summary[2] == "Used: " + ", ".join(used)

    lengths = [distance(ground, start, goal) for start, goal in zip(stops, stops[1:])]
    legs = [f"{start} to {goal} is {steps}" for start, goal, steps in zip(marks, marks[1:], lengths)]
    assert summary[1] == "Legs: " + ", ".join(legs)

    best = sum(lengths)
    line = find([row[1::3] for row in drawing], "─│┌┐└┘├┤┬┴┼")
    assert line <= ground and score(line | set(stops), stops) == best
    assert summary[0] == f"Score: {best} ({score(bare, stops)} with no walls)"
    for _, adds, cells in walls:
        assert 0 < adds == best - score(ground | cells, stops)
    return best
