#!/usr/bin/env python3
# Tries the built program, $PROGRAM, on jobs of many large pages.
import os
import pathlib
import subprocess
import time

PROGRAM = os.environ["PROGRAM"]
FOUR_CORES = {**os.environ, "STET_CORES": "4"}

HEADER = b"P4\n4960 7016\n"
PAGE_SIZE = len(HEADER) + 620 * 7016
BANNER = b"\xff" * 620 * 50


def write_job(path, pages):
    """Each A4 page has a banner. The white below it is a hole in the file, and takes no room."""
    with open(path, "wb") as job:
        for number in range(pages):
            job.seek(number * PAGE_SIZE)
            job.write(HEADER + BANNER)
        job.truncate(pages * PAGE_SIZE)


def full_pipe():
    """Returns a reader, and a descriptor on which a write waits until something is read."""
    reader, writer = os.pipe()
    os.set_blocking(writer, False)
    try:
        while True:
            os.write(writer, b"\n")
    except BlockingIOError:
        os.set_blocking(writer, True)
    return open(reader), writer


def check_shrinking_file():
    """The job waits at its first line of the report, and meanwhile its file is cut."""
    write_job("job.pbm", 8)
    whole = subprocess.run([PROGRAM, "job.pbm"], capture_output=True, check=True).stdout
    out = pathlib.Path("out.pbm")
    for size in [4 * PAGE_SIZE, 8 * PAGE_SIZE - 1]:
        write_job("job.pbm", 8)
        report, stderr = full_pipe()
        with out.open("wb") as stdout:
            command = [PROGRAM, "job.pbm"]
            process = subprocess.Popen(command, stdout=stdout, stderr=stderr, env=FOUR_CORES)
        os.close(stderr)

        deadline = time.monotonic() + 60
        while out.stat().st_size == 0:
            assert time.monotonic() < deadline, "nothing was printed"
            time.sleep(0.01)
        os.truncate("job.pbm", size)

        *pages, last = report.read().strip().splitlines()
        assert process.wait() == 2, f"a job that was cut to {size} bytes ended with: {last}"
        assert last == 'hollow: "job.pbm": it\'s busy', last

        printed = out.read_bytes()
        assert len(printed) <= size and whole.startswith(printed), "stale rows were printed"
        assert len(pages) == len(printed) // PAGE_SIZE, pages


check_shrinking_file()
