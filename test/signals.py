#!/usr/bin/env python3
"""Once the puzzle has been read, a signal to stop doesn't lose the maze, whenever it comes."""
import fcntl
import os
import re
import signal
import termios
import time
from pathlib import Path
from signal import SIGHUP, SIGINT, SIGTERM
from subprocess import PIPE, Popen

from program import command, run, save
from report_check import checked_score
from sample_levels import level

STOP_SIGNALS = [SIGINT, SIGTERM, SIGHUP]

# A corridor with bays, above so much rock that the puzzle and its report overfill a pipe.
ROWS = ["S" + "." * 80 + "L", "#" + "...#" * 20 + "#"] + [""] * 1200
MAP = "\n".join(row.ljust(1200, "#") for row in ROWS)
QUARRY = f"map\n{MAP}\n\nroute S L\n\nwall stone 20\n#"


def start(puzzle, *options):
    def as_at_a_terminal():
        """Whatever runs the tests may have left a signal ignored."""
        for sign in STOP_SIGNALS:
            signal.signal(sign, signal.SIG_DFL)

    pipes = {"stdin": PIPE, "stdout": PIPE, "stderr": PIPE}
    program = Popen(command(*options), **pipes, encoding="utf-8", preexec_fn=as_at_a_terminal)
    program.stdin.write(puzzle)
    program.stdin.close()
    return program


def ctrl_c_ends_a_search_that_would_take_days():
    program = start("map\nS.L\n...\n...\n\nroute S L\n\nwall bar 1\n##\n", "-n", 10**12)
    time.sleep(3)
    program.send_signal(SIGINT)
    assert program.wait(30) == -SIGINT
    assert "Score: 6 (2 with no walls)" in program.stdout.read().splitlines()
    assert re.fullmatch(r"detour: stopped after [0-9,]+ trials\n", program.stderr.read())


def signals_keep_a_given_score():
    """The maze comes through a named pipe, so a signal can come before it as well as after."""
    puzzle = level(64, 64, 5, 80)
    given = run(puzzle, "--trials", 200_000)
    given_score = checked_score(puzzle, given)
    os.mkfifo("pipe")
    for sign in STOP_SIGNALS:
        for comes_first in True, False:
            program = start(puzzle, "--from", "pipe", "--trials", 1_000_000_000)
            with open("pipe", "w", encoding="utf-8") as pipe:
                if comes_first:
                    program.send_signal(sign)
                    time.sleep(0.5)
                pipe.write(given)
            if not comes_first:
                time.sleep(0.1)
                program.send_signal(sign)
            checked_score(puzzle, program.stdout.read(), start=given_score)
            assert program.wait() == -sign


def start_printing():
    """Returns a program that's stuck partway through its report, and the part that's been read."""
    program = start(QUARRY, "--trials", 300)
    return program, program.stdout.read(1)


def signals_let_the_report_finish():
    for sign in STOP_SIGNALS:
        program, report = start_printing()
        program.send_signal(sign)
        checked_score(QUARRY, report + program.stdout.read())
        assert program.wait() == -sign


def a_second_hangup_lets_the_report_finish():
    """A terminal that closes may send SIGHUP more than once."""
    program, report = start_printing()
    for _ in range(2):
        program.send_signal(SIGHUP)
        time.sleep(0.5)
    checked_score(QUARRY, report + program.stdout.read())
    assert program.wait() == -SIGHUP


def a_second_ctrl_c_quits_though_nobody_is_reading():
    program, _ = start_printing()
    for _ in range(2):
        program.send_signal(SIGINT)
        time.sleep(2)
    assert program.wait(30) == -SIGINT


def hang_up(puzzle, trials, action):
    """Closes a search's terminal, and returns its exit code and the report that it sent to a file.
    `action` is what the program inherits for SIGHUP."""

    def take_terminal():
        signal.signal(SIGHUP, action)
        fcntl.ioctl(0, termios.TIOCSCTTY, 0)

    save("puzzle", puzzle)
    window, terminal = os.openpty()
    with open("report", "w") as report:
        program = Popen(
            command("puzzle", "--trials", trials),
            stdin=terminal,
            stdout=report,
            stderr=terminal,
            start_new_session=True,
            preexec_fn=take_terminal,
        )
    os.close(terminal)
    os.read(window, 1)  # The first progress line shows that the search has begun.
    os.close(window)
    return program.wait(), Path("report").read_text(encoding="utf-8")


def a_closed_terminal_leaves_a_report():
    puzzle = level(20, 15, 4, 20)
    code, report = hang_up(puzzle, 500_000_000, signal.SIG_DFL)
    assert code == -SIGHUP and report != ""
    checked_score(puzzle, report)


def under_nohup_the_search_runs_to_its_end():
    puzzle = level(20, 15, 4, 20)
    assert hang_up(puzzle, 10_000_000, signal.SIG_IGN) == (0, run(puzzle))


ctrl_c_ends_a_search_that_would_take_days()
signals_keep_a_given_score()
signals_let_the_report_finish()
a_second_hangup_lets_the_report_finish()
a_second_ctrl_c_quits_though_nobody_is_reading()
a_closed_terminal_leaves_a_report()
under_nohup_the_search_runs_to_its_end()
