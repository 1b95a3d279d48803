#!/usr/bin/env python3
"""Once the puzzle has been read, a signal to stop doesn't lose the maze."""
import signal
import subprocess
import time

from program import command
from report_check import checked_score
from stop_signals import STOP_SIGNALS, as_at_a_terminal

# A corridor with bays, above so much rock that the puzzle and its report overfill a pipe.
ROWS = ["S" + "." * 80 + "L", "#" + "...#" * 20 + "#"] + [""] * 1200
MAP = "\n".join(row.ljust(1200, "#") for row in ROWS)
PUZZLE = f"map\n{MAP}\n\nroute S L\n\nwall stone 20\n#"


def start():
    program = subprocess.Popen(
        command("--trials", 300),
        stdin=subprocess.PIPE,
        stdout=subprocess.PIPE,
        encoding="utf-8",
        preexec_fn=as_at_a_terminal,
    )
    program.stdin.write(PUZZLE)
    program.stdin.close()
    return program


def stop_while_printing(sign):
    program = start()
    report = program.stdout.read(1)
    program.send_signal(sign)
    checked_score(PUZZLE, report + program.stdout.read())
    assert program.wait() == -sign


for sign in STOP_SIGNALS:
    stop_while_printing(sign)

# A terminal that closes may send SIGHUP more than once.
hung_up = start()
report = hung_up.stdout.read(1)
for _ in range(2):
    hung_up.send_signal(signal.SIGHUP)
    time.sleep(0.5)
checked_score(PUZZLE, report + hung_up.stdout.read())
assert hung_up.wait() == -signal.SIGHUP

# A second Ctrl-C quits at once, even though nobody is reading the report.
stuck = start()
stuck.stdout.read(1)
for _ in range(2):
    stuck.send_signal(signal.SIGINT)
    time.sleep(2)
assert stuck.wait(30) == -signal.SIGINT
