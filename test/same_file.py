#!/usr/bin/env python3
"""Tries each way to give the built program its input, with each way to give it its output.

A run never changes the file that it reads, however the two are spelled. It refuses only that, so
every pair also has to work when the output is another file.
"""
import itertools
import socket
from pathlib import Path

from program import LIST, output_of, run_with_files

PACKED = output_of("pack", input=LIST)
Path("route.psr").write_bytes(PACKED)
UPDATE = output_of("diff", "route.psr", "route.psr")
Path("same.psu").write_bytes(UPDATE)

# These are pieces of a shell's command line, in which {} is the file's name.
NAMED_INPUTS = ["{}", "./{}", "{}.soft", "{}.hard", "/dev/stdin < {}", "/dev/fd/3 3< {}"]
INPUTS = NAMED_INPUTS + ["< {}", "- < {}", "< {}.hard", "<> {}"]
OUTPUTS = ["-o {}", "-o ./{}", "-o {}.soft", ">> {}", "1<> {}", ">> {}.hard", "-o - >> {}"]
OUTPUTS += ["-o /dev/stdout >> {}"]


def run_with_links(arguments, data):
    """Returns how a run ended, and what's then in `in`, which had `data`, and in `out`."""
    links = {f"{name}.soft": f"ln -s {name}" for name in ("in", "out")}
    links |= {f"{name}.hard": f"ln {name}" for name in ("in", "out")}

    # Saving a file that has a hard link prints a warning, so make just the links that are used.
    setup = "".join(f"{command} {link} && " for link, command in links.items() if link in arguments)
    code, message, files = run_with_files(f"{setup}routepack {arguments}", {"in": data, "out": b""})
    return code, message, files["in"], files["out"]


failures = []
for command, sources, data, converted in (
    ("pack {}", INPUTS, LIST, PACKED),
    ("unpack {}", INPUTS, PACKED, LIST),
    ("diff {} ../route.psr", NAMED_INPUTS, PACKED, UPDATE),
    ("diff ../route.psr {}", NAMED_INPUTS, PACKED, UPDATE),
    ("apply {} ../same.psu", NAMED_INPUTS, PACKED, PACKED),
    ("apply ../route.psr ../same.psu {} ../same.psu", NAMED_INPUTS, UPDATE, PACKED),
):
    outcomes = {
        "in": (2, b"routepack: the output would replace the input\n", data, b""),
        "out": (0, b"", data, converted),
    }
    for source, target, name in itertools.product(sources, OUTPUTS, outcomes):
        arguments = f"{command.format(source.format('in'))} {target.format(name)}"
        outcome = run_with_links(arguments, data)
        if outcome != outcomes[name]:
            failures.append(f"{arguments}: {outcome}")

assert not failures, "\n".join([*failures, f"{len(failures)} runs went wrong"])

# A socket or a terminal may be both streams, since what's written there replaces nothing.
ours, theirs = socket.socketpair()
ours.sendall(PACKED)
ours.shutdown(socket.SHUT_WR)
output_of("unpack", stdin=theirs, stdout=theirs)
assert ours.recv(1000) == LIST
