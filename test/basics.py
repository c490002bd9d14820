#!/usr/bin/env python3
"""Checks the built program's output and exit codes, with files, pipes and redirects."""
from pathlib import Path

from program import run_line


def expect_exit(code, line):
    done = run_line(line)
    assert done.returncode == code, done
    return done


STOPS = b"label,latitude,longitude\nDepot,52.520008,13.404954\nQuay,-33.85678,151.2153\n"
ROUNDED = b"label,latitude,longitude\nDepot,52.520,13.405\nQuay,-33.857,151.215\n"
Path("stops.csv").write_bytes(STOPS)
expect_exit(0, "routepack pack stops.csv --precision 3 --out route.psr")
assert expect_exit(0, "routepack unpack route.psr").stdout == ROUNDED
packed = Path("route.psr").read_bytes()

# Both commands work in a pipe.
assert expect_exit(0, "routepack unpack < route.psr | routepack pack -p 3").stdout == packed

# A list that comes on standard input isn't replaced by its packed file.
Path("only-copy.csv").write_bytes(STOPS)
expect_exit(2, "routepack pack -o only-copy.csv < only-copy.csv")
assert Path("only-copy.csv").read_bytes() == STOPS

# Another file is replaced as usual, from a redirect or a pipe.
expect_exit(0, "routepack pack -p 3 -o only-copy.csv < stops.csv")
expect_exit(0, "routepack unpack only-copy.csv | routepack pack -p 3 -o only-copy.csv")
assert Path("only-copy.csv").read_bytes() == packed

Path("cut.psr").write_bytes(packed[:20])
assert b"cut short" in expect_exit(1, "routepack unpack cut.psr -o cut.csv").stderr
assert not Path("cut.csv").exists()

assert b"no such file or folder" in expect_exit(2, "routepack unpack missing").stderr
assert b"usage" in expect_exit(0, "routepack --help").stdout
