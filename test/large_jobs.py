#!/usr/bin/env python3
# Tries the built program, $PROGRAM, on jobs of many large pages.
import os
import pathlib
import subprocess
import time

PROGRAM = os.environ["PROGRAM"]
FOUR_CORES = {**os.environ, "STET_CORES": "4"}

HEADER = b"P4\n4960 7016\n"
PAGE_SIZE = len(HEADER) + 620 * 7016
BANNER = b"\xff" * 620 * 50
TINY_PAGE = b"P4\n24 24\n" + b"\xff" * 3 * 24


def write_job(path, pages):
    """Each A4 page has a banner. The white below it is a hole in the file, and takes no room."""
    with open(path, "wb") as job:
        for number in range(pages):
            job.seek(number * PAGE_SIZE)
            job.write(HEADER + BANNER)
        job.truncate(pages * PAGE_SIZE)


def full_pipe():
    """Returns a reader, and a descriptor on which a write waits until something is read."""
    reader, writer = os.pipe()
    os.set_blocking(writer, False)
    try:
        while True:
            os.write(writer, b"\n")
    except BlockingIOError:
        os.set_blocking(writer, True)
    return open(reader), writer


def wait_until(condition, message):
    deadline = time.monotonic() + 60
    while not condition():
        assert time.monotonic() < deadline, message
        time.sleep(0.01)


def check_shrinking_file():
    """The job waits at its first line of the report, and meanwhile its file is cut."""
    write_job("job.pbm", 8)
    whole = subprocess.run([PROGRAM, "job.pbm"], capture_output=True, check=True).stdout
    out = pathlib.Path("out.pbm")
    for size in [4 * PAGE_SIZE, 8 * PAGE_SIZE - 1]:
        write_job("job.pbm", 8)
        report, stderr = full_pipe()
        with out.open("wb") as stdout:
            command = [PROGRAM, "job.pbm"]
            process = subprocess.Popen(command, stdout=stdout, stderr=stderr, env=FOUR_CORES)
        os.close(stderr)

        wait_until(lambda: out.stat().st_size > 0, "nothing was printed")
        os.truncate("job.pbm", size)

        *pages, last = report.read().strip().splitlines()
        assert process.wait() == 2, f"a job that was cut to {size} bytes ended with: {last}"
        assert last == 'hollow: "job.pbm": it has changed since it was read', last

        printed = out.read_bytes()
        assert len(printed) <= size and whole.startswith(printed), "stale rows were printed"
        assert len(pages) == len(printed) // PAGE_SIZE, pages


def check_rewritten_file(command):
    """The job waits at its first line of the report, and meanwhile another is saved in its file."""
    write_job("job.pbm", 8)
    os.utime("job.pbm", (0, 0))  # So the change shows, however coarse the disk's clock is.
    whole = subprocess.run([PROGRAM, "job.pbm"], capture_output=True, check=True).stdout
    out = pathlib.Path("out.pbm")
    report, stderr = full_pipe()
    with out.open("wb") as stdout:
        shell = ["sh", "-c", command]
        process = subprocess.Popen(shell, stdout=stdout, stderr=stderr, env=FOUR_CORES)
    os.close(stderr)

    wait_until(lambda: out.stat().st_size > 0, "nothing was printed")
    with open("job.pbm", "r+b") as job:
        job.write((HEADER + b"\x0f" * 620 * 7016) * 8)

    last = report.read().splitlines()[-1]
    assert process.wait() == 2, f"{command} mixed two jobs, and ended with: {last}"
    assert last.endswith("it has changed since it was read"), last
    assert whole.startswith(out.read_bytes()), f"{command} printed rows of the other job"


def status(process, name):
    with open(f"/proc/{process.pid}/status") as lines:
        return next(int(line.split()[1]) for line in lines if line.startswith(f"{name}:"))


def peak_kb(command, large_pages, tiny_pages, is_shared):
    # Linux only says how much memory a program has used while it's running. So the job has some
    # more pages, whose lines don't fit in the report's pipe until it has been measured.
    pages, extra_pages = large_pages + tiny_pages, 30_000
    write_job("job.pbm", large_pages)
    with open("job.pbm", "ab") as job:
        job.write(TINY_PAGE * (tiny_pages + extra_pages))

    report, stderr = full_pipe()
    process = subprocess.Popen(["bash", "-c", f"exec {command}"], stderr=stderr, env=FOUR_CORES)
    os.close(stderr)
    if is_shared:
        wait_until(lambda: status(process, "Threads") >= 4, "the pages weren't shared")

    assert any(line.startswith(f"page {pages}: ") for line in report), f"{command} ended early"
    peak = status(process, "VmHWM")

    total = report.read().splitlines()[-1]
    assert process.wait() == 0 and total.startswith(f"total for {pages + extra_pages:,} "), total
    return peak


def check_memory(command, large_pages, is_shared=False):
    """A long job takes no more memory than a short one."""
    short = peak_kb(command, 8, 0, is_shared)
    long = peak_kb(command, large_pages, 200_000, is_shared)

    # With several cores, the runtime starts more threads in some runs than in others.
    noise = 3_000 if is_shared else 1_000
    assert long < min(short + noise, 20_000), f"{command} went from {short} KB to {long} KB"


def check_long_white_top(command):
    """A page of 1 GB has its only black dot at the very end, and isn't kept in memory till then."""
    header, size = b"P4\n8000 1000000\n", 1_000_000_000
    with open("job.pbm", "wb") as job:
        job.write(header)
        job.seek(size - 1, os.SEEK_CUR)
        job.write(b"\x01" + TINY_PAGE * 30_000)  # Their lines keep it running while it's measured.

    report, stderr = full_pipe()
    process = subprocess.Popen(["bash", "-c", f"exec {command}"], stderr=stderr, env=FOUR_CORES)
    os.close(stderr)
    assert any(line.startswith("page 1: saved 0 of 1 ") for line in report), f"{command} lost it"
    peak = status(process, "VmHWM")

    total = report.read().splitlines()[-1]
    assert process.wait() == 0 and total.startswith("total for 30,001 pages (0 left out)"), total
    assert peak < 20_000, f"{command} used {peak} KB"


check_shrinking_file()
check_rewritten_file('"$PROGRAM" job.pbm')
check_rewritten_file('STET_CORES=1 "$PROGRAM" < job.pbm')
check_rewritten_file('"$PROGRAM" <> job.pbm')  # This one has to be read in order.
if os.path.exists("/proc/self/status"):
    check_memory('"$PROGRAM" job.pbm > /dev/null', 600, is_shared=True)  # That's two batches.
    check_memory('"$PROGRAM" job.pbm > >(cat > /dev/null)', 200)
    check_memory('"$PROGRAM" < <(cat job.pbm) > /dev/null', 200)
    check_memory('"$PROGRAM" job.pbm --out out.pbm', 40)

    MARKS = "--keep 1-/3:9,9,2147483647,2147483647 --keep-pages 2-2147483647/2,2147483647"
    check_memory(f'"$PROGRAM" {MARKS} job.pbm > /dev/null', 600, is_shared=True)

    check_long_white_top('"$PROGRAM" --skip-blank job.pbm > /dev/null')
    check_long_white_top('"$PROGRAM" --skip-blank < <(cat job.pbm) > /dev/null')
