#!/usr/bin/env python3
"""Has the built program's output fail partway, and checks that it never reports success then.

A list that's cut at the end of a line still reads as a list, so the exit code is all that tells a
script that part of the route is missing.
"""
import os
import resource
import signal
import subprocess
from pathlib import Path

from program import PROGRAM, output_of, run

LOST_OUTPUT = 3


def run_with_room(room, arguments, stdout):
    """Runs the program as if the disk filled up once a file had `room` bytes."""

    def limit_files():
        resource.setrlimit(resource.RLIMIT_FSIZE, (room, room))

    return run(*arguments, stdout=stdout, preexec_fn=limit_files)


def expect_lost_output(done):
    assert done.returncode == LOST_OUTPUT, done
    assert done.stderr.startswith(b"routepack: couldn't write the output: "), done


def check_standard_output(arguments, whole, room):
    with open("printed", "wb") as printed:
        done = run_with_room(room, arguments, printed)
    assert Path("printed").read_bytes() == whole[:room], (arguments, room)
    if room < len(whole):
        expect_lost_output(done)
    else:
        assert (done.returncode, done.stderr) == (0, b""), done


def check_saved_file(arguments, whole, room):
    Path("saved").write_bytes(b"yesterday's route")
    names = set(os.listdir())
    done = run_with_room(room, [*arguments, "-o", "saved"], subprocess.PIPE)
    assert done.stdout == b"" and set(os.listdir()) == names, done
    if room < len(whole):
        expect_lost_output(done)
        assert Path("saved").read_bytes() == b"yesterday's route", (arguments, room)
    else:
        assert (done.returncode, Path("saved").read_bytes()) == (0, whole), done


def check_reader_that_leaves(arguments, whole):
    with subprocess.Popen([PROGRAM, *arguments], stdout=subprocess.PIPE) as process:
        assert process.stdout.read(100) == whole[:100]
        process.stdout.close()
        assert process.wait() == -signal.SIGPIPE, process


# The short route fits in the program's buffer, so only the last flush can fail. The long one is
# larger than that buffer, and than a pipe's.
for count in (3, 200_000):
    stops = "".join(f"Stop {i},52.{i % 100_000:05},13.40000\n" for i in range(count))
    text = f"label,latitude,longitude\n{stops}".encode()
    Path("stops.csv").write_bytes(text)
    output_of("pack", "stops.csv", "-o", "route.psr")
    packed = Path("route.psr").read_bytes()
    without_last_stop = text.rindex(b"\nStop") + 1
    output_of("pack", "stops.csv", "-p", "0", "-o", "coarse.psr")
    output_of("diff", "coarse.psr", "route.psr", "-o", "fine.psu")

    for arguments, whole in (
        (["pack", "stops.csv"], packed),
        (["unpack", "route.psr"], text),
        (["diff", "coarse.psr", "route.psr"], Path("fine.psu").read_bytes()),
        (["apply", "coarse.psr", "fine.psu"], packed),
    ):
        size = len(whole)
        for room in (0, 1, size // 2, 65_536, without_last_stop, size - 1, size):
            check_standard_output(arguments, whole, room)
            check_saved_file(arguments, whole, room)
        if count > 3:
            check_reader_that_leaves(arguments, whole)
