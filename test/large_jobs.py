#!/usr/bin/env python3
# Tries the built program, $PROGRAM, on jobs of many large pages.
import os
import pathlib
import subprocess
import time

from support import HAS_STATUS, MAX_PEAK_KB, PROGRAM, peak_kb, status

FOUR_CORES = {**os.environ, "STET_CORES": "4"}

HEADER = b"P4\n4960 7016\n"
PAGE_SIZE = len(HEADER) + 620 * 7016
BANNER = b"\xff" * 620 * 50
TINY_PAGE = b"P4\n24 24\n" + b"\xff" * 3 * 24

# The lines of this many pages don't fit in a pipe.
EXTRA_PAGES = 30_000


def write_job(path, pages):
    """Each A4 page has a banner. The white below it is a hole in the file, and takes no room."""
    with open(path, "wb") as job:
        for number in range(pages):
            job.seek(number * PAGE_SIZE)
            job.write(HEADER + BANNER)
        job.truncate(pages * PAGE_SIZE)


def full_pipe():
    """Returns a reader, and a descriptor on which a write waits until something is read."""
    reader, writer = os.pipe()
    os.set_blocking(writer, False)
    try:
        while True:
            os.write(writer, b"\n")
    except BlockingIOError:
        os.set_blocking(writer, True)
    return open(reader), writer


def wait_until(condition, message):
    deadline = time.monotonic() + 60
    while not condition():
        assert time.monotonic() < deadline, message
        time.sleep(0.01)


def start_paused(command, stdout=None):
    """Returns the process and its report. It waits at its first line until the report is read."""
    report, stderr = full_pipe()
    shell = ["bash", "-c", f"exec {command}"]
    process = subprocess.Popen(shell, stdout=stdout, stderr=stderr, env=FOUR_CORES)
    os.close(stderr)
    return process, report


def check_changed_file(command, change):
    """Calls `change` while the job is paused. Returns how much it printed, and its last line."""
    write_job("job.pbm", 8)
    os.utime("job.pbm", (0, 0))  # So the change shows, however coarse the disk's clock is.
    whole = subprocess.run([PROGRAM, "job.pbm"], capture_output=True, check=True).stdout
    out = pathlib.Path("out.pbm")
    with out.open("wb") as stdout:
        process, report = start_paused(command, stdout)

    wait_until(lambda: out.stat().st_size > 0, "nothing was printed")
    change()

    *pages, last = report.read().strip().splitlines()
    assert process.wait() == 2, f"{command} missed the change, and ended with: {last}"
    assert last.endswith("it has changed since it was read"), last

    printed = out.read_bytes()
    assert whole.startswith(printed), f"{command} printed rows that weren't the job's"
    assert len(pages) == len(printed) // PAGE_SIZE, pages
    return len(printed), last


def check_shrinking_file(size):
    printed, last = check_changed_file('"$PROGRAM" job.pbm', lambda: os.truncate("job.pbm", size))
    assert printed <= size, "stale rows were printed"
    assert last == 'hollow: "job.pbm": it has changed since it was read', last


def write_other_job():
    with open("job.pbm", "r+b") as job:
        job.write((HEADER + b"\x0f" * 620 * 7016) * 8)


def measure(command, pages, is_shared=False):
    """Runs job.pbm, which has that many pages, and checks its memory after the last of them.
    Returns that peak in KB, that page's line, and the total."""
    with open("job.pbm", "ab") as job:
        job.write(TINY_PAGE * EXTRA_PAGES)  # These keep it running while it's measured.

    process, report = start_paused(command)
    if is_shared:
        wait_until(lambda: status(process, "Threads") >= 4, "the pages weren't shared")

    page_line = next((line for line in report if line.startswith(f"page {pages}: ")), None)
    assert page_line, f"{command} lost page {pages}"
    peak = peak_kb(process)

    total = report.read().splitlines()[-1]
    assert process.wait() == 0 and total.startswith(f"total for {pages + EXTRA_PAGES:,} "), total
    assert peak < MAX_PEAK_KB, f"{command} used {peak} KB"
    return peak, page_line, total


def check_memory(command, large_pages, is_shared=False):
    """A long job takes no more memory than a short one."""
    write_job("job.pbm", 8)
    short, _, _ = measure(command, 8, is_shared)

    tiny_pages = 200_000
    write_job("job.pbm", large_pages)
    with open("job.pbm", "ab") as job:
        job.write(TINY_PAGE * tiny_pages)
    long, _, _ = measure(command, large_pages + tiny_pages, is_shared)

    # With several cores, the runtime starts more threads in some runs than in others.
    noise = 3_000 if is_shared else 1_000
    assert long < short + noise, f"{command} went from {short} KB to {long} KB"


def check_long_white_top(command):
    """A page of 1 GB has its only black dot at the very end, and isn't kept in memory till then."""
    header, size = b"P4\n8000 1000000\n", 1_000_000_000
    with open("job.pbm", "wb") as job:
        job.write(header)
        job.seek(size - 1, os.SEEK_CUR)
        job.write(b"\x01")

    _, page_line, total = measure(command, 1)
    assert page_line.startswith("page 1: saved 0 of 1 "), page_line
    assert total.startswith(f"total for {1 + EXTRA_PAGES:,} pages (0 left out)"), total


check_shrinking_file(4 * PAGE_SIZE)
check_shrinking_file(8 * PAGE_SIZE - 1)
check_changed_file('"$PROGRAM" job.pbm', write_other_job)
check_changed_file('env STET_CORES=1 "$PROGRAM" < job.pbm', write_other_job)
check_changed_file('"$PROGRAM" <> job.pbm', write_other_job)  # This one has to be read in order.
if HAS_STATUS:
    check_memory('"$PROGRAM" job.pbm > /dev/null', 600, is_shared=True)  # That's two batches.
    check_memory('"$PROGRAM" job.pbm > >(cat > /dev/null)', 200)
    check_memory('"$PROGRAM" < <(cat job.pbm) > /dev/null', 200)
    check_memory('"$PROGRAM" job.pbm --out out.pbm', 40)

    MARKS = "--keep 1-/3:9,9,2147483647,2147483647 --keep-pages 2-2147483647/2,2147483647"
    check_memory(f'"$PROGRAM" {MARKS} job.pbm > /dev/null', 600, is_shared=True)

    check_long_white_top('"$PROGRAM" --skip-blank job.pbm > /dev/null')
    check_long_white_top('"$PROGRAM" --skip-blank < <(cat job.pbm) > /dev/null')
