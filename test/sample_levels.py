"""Makes puzzles for the scripts."""
import random

USUAL = {"stone": "#", "plank": "##", "corner": "##\n#.", "fence": "####", "tee": "###\n.#."}
ODD = {
    "pair": "#.#", "block": "##\n##", "cup": "#.#\n###", "ring": "###\n#.#\n###", "beam": "#########",
}


def level(width, height, waypoints, walls, shapes=USUAL, rocks=0.1, laps=1, seed=1):
    rng = random.Random(seed)
    squares = ["#" if rng.random() < rocks else "." for _ in range(width * height)]
    marks = ["S", *"123456789ABCDEFGHIJK"[:waypoints - 2], "L"]
    for mark, at in zip(marks, rng.sample(range(len(squares)), waypoints)):
        squares[at] = mark
    rows = ["".join(squares[y * width:(y + 1) * width]) for y in range(height)]
    stock = [f"wall {name} {walls // len(shapes)}\n{drawing}" for name, drawing in shapes.items()]
    return "\n\n".join(["map\n" + "\n".join(rows), "route " + " ".join(marks * laps), *stock])


def winding(side):
    """One corridor, two squares wide, that fills the map."""
    lap = ["." * side] * 2 + ["#" * (side - 2) + ".."] + ["." * side] * 2 + [".." + "#" * (side - 2)]
    rows = "\n".join((lap * side)[:side // 3 * 3 - 1])
    return f"map\nS{rows[1:-1]}L\n\nroute S L\n\nwall stone 40\n#"


def strip(squares):
    """The longest walk that so many open squares allow, give or take one place to go around."""
    width = squares - 3
    return f"map\nS{'.' * (width - 2)}L\n#...{'#' * (width - 4)}\n\nroute S L\n\nwall stone 1\n#"
