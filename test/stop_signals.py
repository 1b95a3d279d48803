"""The signals that ask a search to stop. None of them may lose its maze, whenever it comes."""
import signal

STOP_SIGNALS = [signal.SIGINT, signal.SIGTERM, signal.SIGHUP]


def as_at_a_terminal():
    """Whatever runs the tests may have left a signal ignored."""
    for sign in STOP_SIGNALS:
        signal.signal(sign, signal.SIG_DFL)
