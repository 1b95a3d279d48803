#!/usr/bin/env python3
"""Closes the terminal that a search is running in, while its report goes to a file."""
import fcntl
import os
import signal
import subprocess
import termios
from pathlib import Path

from program import command, run, save
from report_check import checked_score
from sample_levels import level

PUZZLE = level(20, 15, 4, 20)
save("puzzle", PUZZLE)


def hang_up(trials, action):
    """Returns the exit code and the report. `action` is what the program inherits for SIGHUP."""

    def take_terminal():
        signal.signal(signal.SIGHUP, action)
        fcntl.ioctl(0, termios.TIOCSCTTY, 0)

    window, terminal = os.openpty()
    with open("report", "w") as report:
        program = subprocess.Popen(
            command("puzzle", "--trials", trials),
            stdin=terminal,
            stdout=report,
            stderr=terminal,
            start_new_session=True,
            preexec_fn=take_terminal,
        )
    os.close(terminal)
    os.read(window, 1)  # The first progress line shows that the search has begun.
    os.close(window)
    return program.wait(), Path("report").read_text(encoding="utf-8")


code, report = hang_up(500_000_000, signal.SIG_DFL)
assert code == -signal.SIGHUP and report != ""
checked_score(PUZZLE, report)

# Under nohup, the search runs to its end.
assert hang_up(10_000_000, signal.SIG_IGN) == (0, run(PUZZLE))
