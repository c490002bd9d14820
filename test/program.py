"""Runs the built program for the scripts in this folder. It isn't a script itself."""
import os
import subprocess
import tempfile
from pathlib import Path

PROGRAM = os.environ["PROGRAM"]

# This list is already at 5 places, so it comes back from a packed file as it is.
LIST = b"label,latitude,longitude\nDepot,52.52001,13.40495\n"

# A caller's options replace these. All are subprocess.run's.
DEFAULTS = {"stdout": subprocess.PIPE, "stderr": subprocess.PIPE, "timeout": 60}


def run(*arguments, **options):
    return subprocess.run([PROGRAM, *arguments], **DEFAULTS | options)


def output_of(*arguments, **options):
    """Returns the output of a run that has to succeed, with no message."""
    done = run(*arguments, **options)
    assert (done.returncode, done.stderr) == (0, b""), (arguments, done.returncode, done.stderr)
    return done.stdout


def run_line(line, **options):
    """Runs a shell's line, in which routepack stands for the program."""
    return subprocess.run(line.replace("routepack", '"$PROGRAM"'), shell=True, **DEFAULTS | options)


def run_with_files(line, files):
    """Runs a shell's line in a new folder with these files, which map names to contents.

    Returns its exit code, its message, and the files that are there afterward.
    """
    with tempfile.TemporaryDirectory(dir=".") as folder:
        for name, contents in files.items():
            Path(folder, name).write_bytes(contents)
        done = run_line(line, cwd=folder)
        files = {file.name: file.read_bytes() for file in Path(folder).iterdir()}
        return done.returncode, done.stderr, files
