#!/usr/bin/env python3
# Tries the built program, $PROGRAM, on outputs that can't be all or nothing. This needs real pipes,
# terminals and devices, which the simulated machine doesn't have.
import os
import pathlib
import subprocess

COMMAND = 'exec "$PROGRAM" -r 1 -p blank'

PAGE = b"P4\n8 3\n\x7f\x7f\x7f"
HOLLOWED = b"P4\n8 3\n\x7fA\x7f"
BLANK = b"P4\n8 3\n\0\0\0"


def line(number):
    return b"page %d: saved 5 of 21 black dots (23.8%%)\n" % number


def run(arguments, job):
    shell = ["bash", "-c", f"{COMMAND} {arguments}"]
    return subprocess.run(shell, input=job, capture_output=True, timeout=60)


def check_pages_come_before_their_lines():
    """With the pages and the report in one stream, their order shows."""
    both = HOLLOWED + line(1) + HOLLOWED + line(2)
    total = b"total for 2 pages: saved 10 of 42 black dots (23.8%)\n"
    junk = b"hollow: page 3: this isn't a binary PBM page, which starts with P4\n"
    cut = b"hollow: page %d: the input ends before the page does\n"
    left_out = b"page 1 (left out): saved 0 of 0 black dots\n"

    pathlib.Path("job.pbm").write_bytes(PAGE * 2 + b"junk\n")
    for arguments, job, code, expected in [
        ("job.pbm", b"", 1, both + junk),
        ("", PAGE * 2, 0, both + total),
        ("", PAGE + b"P4\n8 7\n" + b"\x7f" * 4, 1, HOLLOWED + line(1) + b"P4\n8 7\n\x7fAA" + cut % 2),
        ("--skip-blank", BLANK + PAGE + BLANK[:-1], 1, left_out + HOLLOWED + line(2) + cut % 3),
    ]:
        outcome = run(f"--out /dev/stderr {arguments}", job)
        assert (outcome.returncode, outcome.stdout, outcome.stderr) == (code, b"", expected), outcome


check_pages_come_before_their_lines()
