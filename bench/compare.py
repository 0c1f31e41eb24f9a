#!/usr/bin/env python3
# Times builds in turn on a job, read from a file and through pipes, and prints the median of five.
#
# Usage: compare.py JOB PROGRAM...
import os
import statistics
import subprocess
import sys
import time

COMMANDS = ['"$PROGRAM" "$JOB"', '"$PROGRAM" "$JOB" | cat', 'cat "$JOB" | "$PROGRAM" | cat']


def seconds(command, job, program):
    variables = {**os.environ, "JOB": job, "PROGRAM": program}
    nowhere = subprocess.DEVNULL
    start = time.monotonic()
    subprocess.run(command, shell=True, env=variables, stdout=nowhere, stderr=nowhere, check=True)
    return time.monotonic() - start


job, *programs = sys.argv[1:]
for command in COMMANDS:
    rounds = [[seconds(command, job, program) for program in programs] for _ in range(5)]
    print(command)
    for program, times in zip(programs, zip(*rounds)):
        print(f"  {statistics.median(times):7.3f} s  {program}")
