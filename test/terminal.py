#!/usr/bin/env python3
"""Runs the built program on a terminal, which packed bytes would garble."""
import os
import pty
import subprocess
import tty
from pathlib import Path

PROGRAM = os.environ["PROGRAM"]
LIST = b"label,latitude,longitude\nDepot,52.52001,13.40495\n"
REFUSAL = b"routepack: a packed route isn't text, so name a file with -o\n"
END = b"end of the run"


def run_on_terminal(arguments):
    """Returns a run's exit code, its message, and what the terminal showed."""
    screen, terminal = pty.openpty()
    tty.setraw(terminal)
    line = f'"$PROGRAM" {arguments}'
    done = subprocess.run(line, shell=True, stdin=terminal, stdout=terminal, stderr=subprocess.PIPE)
    os.write(terminal, END)
    shown = b""
    while not shown.endswith(END):
        shown += os.read(screen, 1000)
    os.close(terminal)
    os.close(screen)
    return done.returncode, done.stderr, shown.removesuffix(END)


def expect(arguments, expected):
    outcome = run_on_terminal(arguments)
    assert outcome == expected, (arguments, outcome)


Path("stops.csv").write_bytes(LIST)
expect("pack stops.csv -o /dev/stdout", (2, REFUSAL, b""))
