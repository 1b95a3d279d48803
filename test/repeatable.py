#!/usr/bin/env python3
"""A full default search gives the same maze twice, though its threads may finish in any order."""
from program import run, save

PUZZLE = "map\nS....\n.....\n.....\n.....\n....L\n\nroute S L\n\nwall fence 2\n####\n"

save("puzzle", PUZZLE)
from_a_file = run("", "puzzle")
assert "Score: 16 (8 with no walls)" in from_a_file.splitlines()
assert run(PUZZLE) == from_a_file
