#!/usr/bin/env python3
"""Tries each way to give the built program its input, with each way to give it its output.

A run never changes the file that it reads, however the two are spelled. It refuses only that, so
every pair also has to work when the output is another file.
"""
import itertools
import os
import socket
import subprocess
import tempfile
from pathlib import Path

PROGRAM = os.environ["PROGRAM"]
LIST = b"label,latitude,longitude\nDepot,52.52001,13.40495\n"
PACKED = subprocess.run([PROGRAM, "pack"], input=LIST, capture_output=True, check=True).stdout
Path("route.psr").write_bytes(PACKED)
UPDATE = subprocess.check_output([PROGRAM, "diff", "route.psr", "route.psr"])
Path("same.psu").write_bytes(UPDATE)

# These are pieces of a shell's command line, in which {} is the file's name.
NAMED_INPUTS = ["{}", "./{}", "{}.soft", "{}.hard", "/dev/stdin < {}", "/dev/fd/3 3< {}"]
INPUTS = NAMED_INPUTS + ["< {}", "- < {}", "< {}.hard", "<> {}"]
OUTPUTS = ["-o {}", "-o ./{}", "-o {}.soft", ">> {}", "1<> {}", ">> {}.hard", "-o - >> {}"]
OUTPUTS += ["-o /dev/stdout >> {}"]


def run_with_files(arguments, data):
    """Returns how a run ended, and what's then in `in`, which had `data`, and in `out`."""
    with tempfile.TemporaryDirectory(dir=".") as folder:
        files = Path(folder, "in"), Path(folder, "out")
        for file, contents in zip(files, (data, b"")):
            file.write_bytes(contents)
            os.symlink(file.name, f"{file}.soft")
            # Saving a file that has a hard link prints a warning, so make just those that are used.
            if f"{file.name}.hard" in arguments:
                os.link(file, f"{file}.hard")
        line = f'"$PROGRAM" {arguments}'
        done = subprocess.run(line, shell=True, cwd=folder, capture_output=True)
        return done.returncode, done.stderr, *(file.read_bytes() for file in files)


failures = []
for command, sources, data, converted in (
    ("pack {}", INPUTS, LIST, PACKED),
    ("unpack {}", INPUTS, PACKED, LIST),
    ("diff {} ../route.psr", NAMED_INPUTS, PACKED, UPDATE),
    ("diff ../route.psr {}", NAMED_INPUTS, PACKED, UPDATE),
    ("apply {} ../same.psu", NAMED_INPUTS, PACKED, PACKED),
    ("apply ../route.psr ../same.psu {} ../same.psu", NAMED_INPUTS, UPDATE, PACKED),
):
    outcomes = {
        "in": (2, b"routepack: the output would replace the input\n", data, b""),
        "out": (0, b"", data, converted),
    }
    for source, target, name in itertools.product(sources, OUTPUTS, outcomes):
        arguments = f"{command.format(source.format('in'))} {target.format(name)}"
        outcome = run_with_files(arguments, data)
        if outcome != outcomes[name]:
            failures.append(f"{arguments}: {outcome}")

assert not failures, "\n".join([*failures, f"{len(failures)} runs went wrong"])

# A socket or a terminal may be both streams, since what's written there replaces nothing.
ours, theirs = socket.socketpair()
ours.sendall(PACKED)
ours.shutdown(socket.SHUT_WR)
subprocess.run([PROGRAM, "unpack"], stdin=theirs, stdout=theirs, check=True)
assert ours.recv(1000) == LIST
