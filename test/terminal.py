#!/usr/bin/env python3
"""Runs the built program on a terminal, which packed bytes would garble."""
import os
import pty
import tty
from pathlib import Path

from program import LIST, run_line

BINARY_OUTPUTS = {
    "pack stops.csv": "a packed route",
    "diff route.psr route.psr": "an update",
    "apply route.psr same.psu": "a packed route",
}
END = b"end of the run"


def run_on_terminal(arguments):
    """Returns a run's exit code, its message, and what the terminal showed."""
    screen, terminal = pty.openpty()
    tty.setraw(terminal)
    done = run_line(f"routepack {arguments}", stdin=terminal, stdout=terminal)
    os.write(terminal, END)
    shown = b""
    while not shown.endswith(END):
        shown += os.read(screen, 1000)
    os.close(terminal)
    os.close(screen)
    return done.returncode, done.stderr, shown.removesuffix(END)


def expect(arguments, expected):
    outcome = run_on_terminal(arguments)
    assert outcome == expected, (arguments, outcome)


Path("stops.csv").write_bytes(LIST)

# Being on a terminal doesn't stop a route from going elsewhere.
for output in ("-o route.psr", "-o /dev/null", "> copy.psr", "-o /dev/stdout > copy.psr"):
    expect(f"pack stops.csv {output}", (0, b"", b""))
expect("diff route.psr route.psr > same.psu", (0, b"", b""))
expect("apply route.psr same.psu > copy.psr", (0, b"", b""))

# Whatever the terminal is called, it gets a list and never a packed route or an update.
os.symlink("/dev/stdout", "link")
names = ("-", "/dev/stdout", "/dev/fd/1", "/dev/./stdout", "link", "$(tty)", "/dev/stderr 2>&1")
for output in ("", *(f"-o {name}" for name in names)):
    for command, kind in BINARY_OUTPUTS.items():
        message = f"routepack: {kind} isn't text, so name a file with -o\n".encode()
        refusal = (2, b"", message) if output.endswith("2>&1") else (2, message, b"")
        expect(f"{command} {output}", refusal)
    expect(f"unpack route.psr {output}", (0, b"", LIST))
