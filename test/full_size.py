#!/usr/bin/env python3
# Runs full-size pages through the built program, $PROGRAM, which tries its real vector code. The
# expected pages are worked out here, with each row as one big number.
import os
import pathlib
import random
import subprocess
import threading

from support import HAS_STATUS, MAX_PEAK_KB, PROGRAM, peak_kb

PATTERNS = {
    "half": lambda x, y: (x + y) % 2 == 0,
    "quarter": lambda x, y: (x + 2 * y) % 4 == 0,
    "eighth": lambda x, y: y % 2 == 0 and (x + y) % 4 == 0,
    "blank": lambda x, y: False,
}

# A file's large pages are shared among the cores, unless they're going to a pipe or to --out.
WAYS = [
    "{run} job.pbm > out.pbm",
    "{run} job.pbm | cat > out.pbm",
    "{run} job.pbm --out out.pbm",
    "{run} < job.pbm > out.pbm",
    "STET_CORES=4 {run} < job.pbm > out.pbm",
    "STET_CORES=4 {run} < job.pbm --out out.pbm",
    "STET_CORES=1 {run} < job.pbm > out.pbm",
    "STET_CORES=1 {run} < job.pbm --out out.pbm",
    "cat job.pbm | {run} > out.pbm",
    "cat job.pbm | {run} --out out.pbm",
]


def draw(width, height, rng):
    """Returns rows with large black patches, some slanted, and small white ones over them."""
    rows = [0] * height
    for count, max_side, is_black in [(60, max(width, height) // 4, True), (400, 40, False)]:
        for _ in range(count):
            left, top, slant = rng.randrange(width), rng.randrange(height), rng.randrange(2)
            patch = ((1 << rng.randint(1, max_side)) - 1) << left
            for y in range(top, min(top + rng.randint(1, max_side), height)):
                rows[y] = rows[y] | patch if is_black else rows[y] & ~patch
                patch >>= slant
    return [row & ((1 << width) - 1) for row in rows]


def hollowed(rows, width, rim, pattern):
    tile = [
        int("".join("01"[PATTERNS[pattern](x, y)] for x in range(width)), 2) for y in range(4)
    ]
    output = list(rows)
    for y in range(rim, len(rows) - rim):
        columns = rows[y]
        for near in rows[y - rim : y + rim + 1]:
            columns &= near
        deep = columns
        for distance in range(1, rim + 1):
            deep &= (columns << distance) & (columns >> distance)
        output[y] &= ~deep | tile[y % 4]
    return output


def pbm(rows, width):
    packed = ((row << -width % 8).to_bytes((width + 7) // 8, "big") for row in rows)
    return b"P4\n%d %d\n" % (width, len(rows)) + b"".join(packed)


def black_dots(rows):
    return sum(bin(row).count("1") for row in rows)


def saving(saved, black):
    share = f" ({1000 * saved // black / 10}%)" if black else ""
    return f"saved {saved:,} of {black:,} black dots{share}"


def check_page(width, height, rim, pattern):
    rows = draw(width, height, random.Random(width))
    expected = hollowed(rows, width, rim, pattern)
    saved = black_dots(rows) - black_dots(expected)
    assert saved > 0, "the page has nothing to hollow"

    command = [PROGRAM, "--rim", str(rim), "--pattern", pattern]
    run = subprocess.run(command, input=pbm(rows, width), capture_output=True, check=True)
    assert run.stdout == pbm(expected, width), f"wrong dots for {width} by {height}"
    assert f"saved {saved:,} of {black_dots(rows):,} black" in run.stderr.decode(), run.stderr


def check_every_way(options, output, report):
    """However job.pbm is read and written, it gives that output and those lines of the report."""
    out = pathlib.Path("out.pbm")
    for way in WAYS:
        command = way.format(run=f'"$PROGRAM" {options}')
        run = subprocess.run(command, shell=True, capture_output=True, text=True, check=True)
        assert out.read_bytes() == output, f"wrong dots from {command}"
        assert run.stderr == "\n".join(report) + "\n", f"{command} reported:\n{run.stderr}"
        out.unlink()


def check_mixed_sizes():
    pages = []
    for width, height in [(4960, 7016), (2550, 3300), (100, 100)]:
        rows = draw(width, height, random.Random(height))
        light = hollowed(rows, width, 10, "quarter")
        counts = (black_dots(rows) - black_dots(light), black_dots(rows))
        pages.append((pbm(rows, width), pbm(light, width), counts))

    inputs, outputs, counts = zip(*(pages[kind] for kind in [0, 1, 0, 2, 1, 0, 0, 1]))
    report = [f"page {index + 1}: {saving(*page)}" for index, page in enumerate(counts)]
    report.append(f"total for 8 pages: {saving(*map(sum, zip(*counts)))}")
    pathlib.Path("job.pbm").write_bytes(b"".join(inputs))
    check_every_way("", b"".join(outputs), report)

    # When one core's output is lost, the others stop too.
    if os.path.exists("/dev/full"):
        command = '"$PROGRAM" job.pbm > /dev/full'
        run = subprocess.run(command, shell=True, capture_output=True, text=True, timeout=60)
        assert run.returncode == 2
        assert run.stderr == 'hollow: "standard output": the disk is full\n', run.stderr


def with_marks(rows, light, width, rectangles):
    """Puts back what the rows had inside each (left, top, right, bottom)."""
    output = list(light)
    for left, top, right, bottom in rectangles:
        marked = int("".join("01"[left <= x < right] for x in range(width)), 2)
        for y in range(top, min(bottom, len(rows))):
            output[y] |= rows[y] & marked
    return output


def check_marked_job():
    marks = "--keep-pages 10- --keep 1-/3:119,13,78,53mm --keep 2001,999,2147483647,3003"
    marks += " --keep 3-5:4960,0,1,1 --keep-pages 2,8-9/2 --keep 5:4959,7015,1,1 --dpi 600"
    width, height = 4960, 7016
    rows = draw(width, height, random.Random(3))
    light = hollowed(rows, width, 10, "quarter")

    outputs, counts = [], []
    for number in range(1, 10):
        rectangles = [(2001, 999, width, 4002)]
        rectangles += [(2811, 307, 4654, 1560)] if number in [1, 4, 7] else []
        rectangles += [(0, 0, width, height)] if number in [2, 8] else []
        output = with_marks(rows, light, width, rectangles)
        outputs.append(pbm(output, width))
        left = black_dots(output)
        counts.append((black_dots(rows) - left, black_dots(rows), left - black_dots(light)))
    assert len(set(counts)) == 3, "a mark has nothing to spare"

    def describe(saved, black, spared):
        return f"{saving(saved, black)}, spared {spared:,}"

    report = [f"page {index + 1}: {describe(*page)}" for index, page in enumerate(counts)] + [
        "warning: --keep-pages 10- is on no page",
        "warning: --keep 3-5:4960,0,1,1 is on no page",
        f"total for 9 pages: {describe(*map(sum, zip(*counts)))}",
    ]
    pathlib.Path("job.pbm").write_bytes(pbm(rows, width) * 9)
    check_every_way(marks, b"".join(outputs), report)


def check_blank_pages():
    width, height = 4957, 7016
    white = b"P4\n4957 7016\n" + (bytes(619) + b"\x07") * height  # Its spare bits are set.
    letter = pbm([0] * 1000 + draw(width, height - 1000, random.Random(4)), width)
    first_dot = pbm([1 << width - 1] + [0] * (height - 1), width)
    last_dot = white[:-1] + b"\x08"
    pages = [white, letter, white, white, last_dot, pbm([0], 1), first_dot, white, letter, white]
    left_out = [1, 3, 6, 8, 10]
    marks = "--keep-pages 4,11 --keep 3:0,0,2147483647,2147483647 --keep-pages 11"
    pathlib.Path("job.pbm").write_bytes(b"".join(pages))

    usual = subprocess.run([PROGRAM, "job.pbm", *marks.split()], capture_output=True, check=True)
    rest, expected = usual.stdout, b""
    report = usual.stderr.decode().replace("10 pages:", "10 pages (5 left out):")
    for number, page in enumerate(pages, 1):
        if number in left_out:
            report = report.replace(f"page {number}:", f"page {number} (left out):")
        else:
            expected += rest[: len(page)]
        rest = rest[len(page) :]

    check_every_way(f"--skip-blank {marks}", expected, report.splitlines())


def check_long_roll(marks, marked_columns):
    """Pipes in a solid page of 1 GB, which has more dots than 32 bits can count."""
    width, height = 8000, 1_000_000
    header = b"P4\n%d %d\n" % (width, height)
    pipe = subprocess.PIPE
    command = [PROGRAM, "-p", "blank", *marks]
    process = subprocess.Popen(command, stdin=pipe, stdout=pipe, stderr=pipe)

    def feed():
        process.stdin.write(header)
        for _ in range(height // 1000):
            process.stdin.write(b"\xff" * (width // 8 * 1000))
        process.stdin.flush()

    feeder = threading.Thread(target=feed, daemon=True)
    feeder.start()
    bytes_left = len(header) + width // 8 * height
    while bytes_left > 0:
        chunk = process.stdout.read(min(bytes_left, 1 << 20))
        assert chunk, "the output ended early"
        bytes_left -= len(chunk)
    feeder.join()

    # Its input is still open, so it's still running, and can be measured.
    if HAS_STATUS:
        assert peak_kb(process) < MAX_PEAK_KB, f"it used {peak_kb(process)} KB"

    extra, report = process.communicate()
    assert process.returncode == 0 and extra == b""
    saved, spared = (width - 20 - marked_columns) * (height - 20), marked_columns * (height - 20)
    assert f"saved {saved:,} of {width * height:,}" in report.decode()
    assert not marks or report.decode().endswith(f", spared {spared:,}\n"), report


check_page(4960, 7016, 10, "quarter")  # A4 at 600 dots per inch
check_page(2550, 3300, 5, "half")  # Letter at 300
check_page(14031, 19843, 20, "eighth")  # A3 at 1,200
check_page(2049, 1500, 70, "blank")  # A rim that's wider than a word
check_page(6001, 4000, 300, "quarter")  # A window that outgrows the input's buffer
check_mixed_sizes()
check_marked_job()
check_blank_pages()
check_long_roll([], 0)
check_long_roll(["--keep", "1-2147483647:101,0,5000,2147483647"], 5000)
