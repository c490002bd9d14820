#!/usr/bin/env python3
"""Runs the built program on a system that won't let it read symbolic links.

There it can't find out what its standard input is. strace stands in for such a system.
"""
import os
import subprocess
import sys
import tempfile
from pathlib import Path

PROGRAM = os.environ["PROGRAM"]
WITHOUT_LINKS = "strace -o /dev/null -e inject=readlinkat:error=ENOENT"
LIST = b"label,latitude,longitude\nDepot,52.52001,13.40495\n"
REFUSAL = b"routepack: can't tell whether the output would replace the input, so name the input file\n"

if subprocess.run(f"{WITHOUT_LINKS} true", shell=True, capture_output=True).returncode != 0:
    Path(os.environ["SKIP_FILE"]).write_text("strace can't run here")
    sys.exit()


def run_with_files(line, files):
    """Returns how a shell's line ended, and the files in its folder, which had `files`."""
    with tempfile.TemporaryDirectory(dir=".") as folder:
        for name, contents in files.items():
            Path(folder, name).write_bytes(contents)
        line = line.replace("routepack", f'{WITHOUT_LINKS} "$PROGRAM"')
        done = subprocess.run(line, shell=True, cwd=folder, capture_output=True)
        return done.returncode, done.stderr, {file.name: file.read_bytes() for file in Path(folder).iterdir()}


outcome = run_with_files("routepack pack -o stops.csv < stops.csv", {"stops.csv": LIST})
assert outcome == (2, REFUSAL, {"stops.csv": LIST}), outcome
