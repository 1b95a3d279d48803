#!/usr/bin/env python3
"""The built program scores at least as much as a player who just fills one gate."""
import os
import re
import subprocess
from pathlib import Path

from report_check import checked_score


def run(puzzle, *options):
    command = [os.environ["PROGRAM"], *map(str, options)]
    return subprocess.check_output(command, input=puzzle, encoding="utf-8")


def search(puzzle, *options):
    return checked_score(puzzle, re.sub("Start: .*\n", "", run(puzzle, *options)))


def save_stones(count):
    Path("maze").write_text("".join(f"stone 21,{row + 1}\n" for row in range(count)))


# A ridge runs down a field, with a gate of eight squares at the top and a gap of one at the bottom.
rows = ["." * 20 + ("#" if 8 <= y < 39 else ".") + "." * 19 for y in range(40)]
rows[0], rows[7] = "S" + rows[0][1:], rows[7][:-1] + "L"
FIELD = "\n".join(["map", *rows, "", "route S L"])
STONES = FIELD + "\n\nwall stone 8\n#"

save_stones(8)
assert search(STONES, "--score", "maze") == 110
for seed in 1, 2, 3:
    assert search(STONES, "--seed", seed) >= 110

save_stones(7)
assert search(STONES, "--from", "maze") >= 110
assert search(FIELD + "\n\nwall plank 4\n##") >= 110
