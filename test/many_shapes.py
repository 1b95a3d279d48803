#!/usr/bin/env python3
"""A stock of very many shapes takes only a second or so to read."""
from program import run

FIELD = "map\nS....\n.....\n.....\n.....\n....L\n\nroute S L\n\nwall fence 2\n####\n"
CATALOG = "".join(f"\nwall shape{number} 1\n#\n" for number in range(300_000))

assert ", 0 of 1 shape299999\n" in run(FIELD + CATALOG, "--trials", 0, timeout=30)
