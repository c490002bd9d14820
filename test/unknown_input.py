#!/usr/bin/env python3
"""Runs the built program on a system that won't let it read symbolic links.

There it can't find out what its standard input is, so it replaces no file unless its input is
named. strace stands in for such a system.
"""
import itertools
import os
import sys
from pathlib import Path

from program import LIST, output_of, run_line, run_with_files

WITHOUT_LINKS = "strace -o /dev/null -e inject=readlinkat:error=ENOENT"
PACKED = output_of("pack", input=LIST)
REFUSAL = b"routepack: can't tell whether the output would replace the input, so name the input file\n"

if run_line(f"{WITHOUT_LINKS} true").returncode != 0:
    Path(os.environ["SKIP_FILE"]).write_text("strace can't run here")
    sys.exit()

# These are shell lines, in which {} is the command and its output.
UNNAMED_INPUTS = ["routepack {} < in", "routepack {} - < in", "routepack {} <> in", "cat in | routepack {}"]

failures = []
for command, data, converted in (("pack", LIST, PACKED), ("unpack", PACKED, LIST)):
    before = {"in": data, "old": b"yesterday's route", "empty": b""}
    refused = 2, REFUSAL, before
    outcomes = {
        "-o in": refused,
        '-o "$PWD/in"': refused,
        "-o old": refused,
        "-o empty": refused,
        "-o new": (0, b"", before | {"new": converted}),
        "-o /dev/null": (0, b"", before),
        "> old": (0, b"", before | {"old": converted}),
        "-o - > new": (0, b"", before | {"new": converted}),
    }
    runs = {
        source.format(f"{command} {target}"): outcomes[target]
        for source, target in itertools.product(UNNAMED_INPUTS, outcomes)
    }

    # Naming the input helps, as the message says.
    runs[f"routepack {command} in -o old"] = 0, b"", before | {"old": converted}
    runs[f"routepack {command} in -o in"] = 2, b"routepack: the output would replace the input\n", before
    for line, expected in runs.items():
        outcome = run_with_files(line.replace("routepack", f"{WITHOUT_LINKS} routepack"), before)
        if outcome != expected:
            failures.append(f"{line}: {outcome}")

assert not failures, "\n".join([*failures, f"{len(failures)} runs went wrong"])
