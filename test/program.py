"""Starts the built program, whose path is in $PROGRAM, for the scripts here and in slow/."""
import os
import subprocess
from pathlib import Path


def command(*options):
    return [os.environ["PROGRAM"], *map(str, options)]


def run_with_warnings(puzzle, *options, timeout=None):
    """Sends the puzzle to standard input. Returns the report and what went to standard error."""
    result = subprocess.run(
        command(*options), input=puzzle.encode(), capture_output=True, timeout=timeout
    )
    report, warnings = result.stdout.decode(), result.stderr.decode()
    assert result.returncode == 0, f"it exited with {result.returncode}: {warnings}"
    return report, warnings


def run(puzzle, *options, timeout=None):
    """Returns the report, whether or not it came with a warning."""
    return run_with_warnings(puzzle, *options, timeout=timeout)[0]


def save(name, text):
    Path(name).write_text(text, encoding="utf-8")
