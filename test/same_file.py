#!/usr/bin/env python3
# However the input and the output are given to the built program, $PROGRAM, the original survives.
# This needs real redirections, which the simulated machine doesn't have.
import itertools
import os
import pathlib
import socket
import subprocess

from support import HOLLOWED, PAGE

COMMAND = '"$PROGRAM" -r 1 -p blank'

WAYS_IN = [
    "{run} {file}",
    "{run} < {file}",
    "{run} - < {file}",
    "{run} /dev/stdin < {file}",
    "{run} <> {file}",
    "(read first_line; {run}) < {file}",
]
WAYS_OUT = ["--out {file}", ">> {file}", "1<> {file}", "--out - >> {file}"]
NAMES = ["job", "./job", "soft_link", "hard_link"]


def run(way_in, source, way_out, target):
    """Returns the exit code and the report, once it has seen that the job's file is unchanged."""
    for name in ["job", "soft_link", "hard_link", "other"]:
        pathlib.Path(name).unlink(missing_ok=True)
    job = pathlib.Path("job")
    job.write_bytes(b"\n" + PAGE)
    os.symlink("job", "soft_link")
    os.link("job", "hard_link")

    command = way_in.format(run=f"{COMMAND} {way_out.format(file=target)}", file=source)
    outcome = subprocess.run(command, shell=True, capture_output=True, text=True, timeout=60)
    assert job.read_bytes() == b"\n" + PAGE, f"the original was changed by {command}"
    return outcome.returncode, outcome.stderr


def check_files():
    for way_in, source, way_out in itertools.product(WAYS_IN, NAMES, WAYS_OUT):
        for target in NAMES:
            code, report = run(way_in, source, way_out, target)
            assert code == 2 and "is the input file" in report, (way_in, way_out, report)

        code, report = run(way_in, source, way_out, "other")
        assert code == 0 and pathlib.Path("other").read_bytes() == HOLLOWED, report


def check_socket():
    """A print server may give its filter one socket as both input and output."""
    ours, theirs = socket.socketpair()
    ours.sendall(PAGE)
    ours.shutdown(socket.SHUT_WR)
    subprocess.run(COMMAND, shell=True, stdin=theirs, stdout=theirs, check=True, timeout=60)
    theirs.close()
    assert ours.makefile("rb").read() == HOLLOWED


check_files()
check_socket()
