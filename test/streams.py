#!/usr/bin/env python3
# Tries the built program, $PROGRAM, on outputs that can't be all or nothing. This needs real pipes,
# terminals and devices, which the simulated machine doesn't have.
import itertools
import os
import pathlib
import resource
import signal
import subprocess
import time
import tty

from support import HOLLOWED, PAGE

COMMAND = 'exec "$PROGRAM" -r 1 -p blank'
BLANK = b"P4\n8 3\n\0\0\0"

# These send the pages to whatever `out` is, as a stream even if it's a regular file.
REDIRECTIONS = [
    "> out",
    "--out /dev/stdout > out",
    "--out link_to_stdout > out",
    "--out /dev/fd/3 3> out",
]


def line(number):
    return b"page %d: saved 5 of 21 black dots (23.8%%)\n" % number


def run(arguments, job):
    shell = ["bash", "-c", f"{COMMAND} {arguments}"]
    return subprocess.run(shell, input=job, capture_output=True, timeout=60)


def start(arguments, job, **options):
    """The job's input stays open."""
    shell, pipe = ["bash", "-c", f"{COMMAND} {arguments}"], subprocess.PIPE
    process = subprocess.Popen(shell, stdin=pipe, stderr=pipe, bufsize=0, **options)
    process.stdin.write(job)
    return process


def make_output(kind):
    """Makes `out` one of that kind, and returns a reader of it that never waits."""
    out = pathlib.Path("out")
    out.unlink(missing_ok=True)
    if kind == "terminal":
        reader, terminal = os.openpty()  # The terminal is left open, or reads would fail.
        tty.setraw(terminal)
        os.set_blocking(reader, False)
        out.symlink_to(os.ttyname(terminal))
    else:
        os.mkfifo(out) if kind == "pipe" else out.touch()
        reader = os.open(out, os.O_RDONLY | os.O_NONBLOCK)
    return open(reader, "rb", buffering=0)


def receive(reader, size):
    """Returns what has arrived, once that's `size` bytes or it's clear that no more will."""
    received, deadline = b"", time.monotonic() + 20
    while len(received) < size and time.monotonic() < deadline:
        received += reader.read() or b""
        time.sleep(0.001)
    return received


def check_pages_come_before_their_lines():
    """With the pages and the report in one stream, their order shows."""
    both = HOLLOWED + line(1) + HOLLOWED + line(2)
    total = b"total for 2 pages: saved 10 of 42 black dots (23.8%)\n"
    junk = b"hollow: page 3: this isn't a binary PBM page, which starts with P4\n"
    cut = b"hollow: page %d: the input ends before the page does\n"
    left_out = b"page 1 (left out): saved 0 of 0 black dots\n"

    pathlib.Path("job.pbm").write_bytes(PAGE * 2 + b"junk\n")
    for arguments, job, code, expected in [
        ("job.pbm", b"", 1, both + junk),
        ("", PAGE * 2, 0, both + total),
        ("", PAGE + b"P4\n8 7\n" + b"\x7f" * 4, 1, HOLLOWED + line(1) + b"P4\n8 7\n\x7fAA" + cut % 2),
        ("--skip-blank", BLANK + PAGE + BLANK[:-1], 1, left_out + HOLLOWED + line(2) + cut % 3),
    ]:
        outcome = run(f"--out /dev/stderr {arguments}", job)
        assert (outcome.returncode, outcome.stdout, outcome.stderr) == (code, b"", expected), outcome


def check_same_as_standard_output(kind, ways):
    """Wherever the input pauses or ends, each way gets what standard output does, as promptly."""
    job = PAGE + BLANK + PAGE + b"x"
    for size in range(len(job) + 1):
        usual = run("", job[:size])
        for way in ways:
            case = f"{way}, to a {kind}, after {size} bytes"
            with make_output(kind) as reader, start(way, job[:size]) as process:
                assert receive(reader, len(usual.stdout)) == usual.stdout, f"held back: {case}"
                _, report = process.communicate(timeout=60)
                assert (process.returncode, report) == (usual.returncode, usual.stderr), case
                assert not reader.read(), f"too much was written: {case}"


def check_other_devices():
    os.symlink("/dev/null", "link_to_null")
    for device in ["/dev/null", "link_to_null", "/dev/zero"]:
        outcome = run(f"--out {device}", PAGE)
        assert (outcome.returncode, outcome.stderr) == (0, run("", PAGE).stderr), outcome


def check_earlier_contents_stay():
    """A file that the shell opened to add to is never emptied or replaced."""
    out = pathlib.Path("added")
    for way, added in [
        ("--out /dev/stdout >> added", HOLLOWED),
        ("--out /dev//./fd/1 >> added", HOLLOWED),
        ("--out link_to_stdout >> added", HOLLOWED),
        ("--out /dev/stderr 2>> added", HOLLOWED + run("", PAGE).stderr),
        ("--out /dev/fd/3 3>> added", b""),
    ]:
        out.write_bytes(b"earlier")
        assert run(way, PAGE).returncode == (0 if added else 2), way
        assert out.read_bytes() == b"earlier" + added, way


def check_ordinary_files():
    """However it's named, an ordinary file is never taken for a stream, and left with half a job."""
    out = pathlib.Path("ordinary")
    os.symlink(out, "link_to_ordinary")
    names = ["ordinary", "link_to_ordinary", '"/dev/..$PWD/ordinary"', "ordinary >> ordinary"]
    for name, contents in itertools.product(names, [b"", b"P4\n8 1\nU"]):
        out.write_bytes(contents)
        assert run(f"--out {name}", PAGE * 2 + b"junk\n").returncode == 1, name
        assert out.read_bytes() == contents, name


def reported_with_room(room, arguments, job):
    """Counts the pages reported by a job whose output fills up. A limit stands in for the disk."""
    def set_limit():
        resource.setrlimit(resource.RLIMIT_FSIZE, (room, room))

    with make_output("file") as reader, start(arguments, job, preexec_fn=set_limit) as process:
        assert process.wait(timeout=20) == 2 and len(reader.read()) == room, (arguments, room)
        *lines, last = process.stderr.read().splitlines()
    assert last.startswith(b"hollow: "), last
    return sum(text.startswith(b"page ") for text in lines)


def check_output_cut_at_every_byte():
    """Just the whole pages are reported, and the job ends although its input is still open."""
    header_size = len(PAGE) - 3
    for way, room in itertools.product(REDIRECTIONS, range(2 * len(PAGE) + header_size)):
        reported = reported_with_room(room, way, PAGE * 2 + PAGE[: header_size + 1])
        assert reported == room // len(PAGE), f"{way} reported {reported} in {room} bytes"


def check_output_cut_in_large_pages():
    """One core and four report the same pages, however little of the last is lost."""
    page = b"P4\n4960 7016\n" + b"\xff" * 620 * 7016
    pathlib.Path("job.pbm").write_bytes(page * 3)
    for cores, pages, lost in itertools.product("14", [1, 2], [0, 1, 644, 70_000]):
        os.environ["STET_CORES"] = cores
        room = pages * len(page) - lost
        assert reported_with_room(room, "job.pbm > out", b"") == room // len(page), (cores, room)
    del os.environ["STET_CORES"]


def check_reader_that_goes_away():
    quiet = -signal.SIGPIPE  # A shell shows this as 141.
    for way, code in [("> out", quiet), ("--out /dev/stdout > out", quiet), ("--out out", 2)]:
        with make_output("pipe") as reader, start(way, PAGE) as process:
            assert process.stderr.readline() == line(1)
            reader.close()
            process.stdin.write(PAGE)
            assert process.wait(timeout=20) == code, (way, process.returncode)
            assert process.stderr.read() == (b'hollow: "out": it\'s closed\n' if code == 2 else b"")


os.symlink("/dev/stdout", "link_to_stdout")
check_same_as_standard_output("pipe", ["--out out", "--out >(cat > out)", *REDIRECTIONS])
check_same_as_standard_output("terminal", ["--out out", '--out "$(readlink out)"', *REDIRECTIONS])
check_same_as_standard_output("file", REDIRECTIONS)
check_pages_come_before_their_lines()
check_other_devices()
check_earlier_contents_stay()
check_ordinary_files()
check_output_cut_at_every_byte()
check_output_cut_in_large_pages()
check_reader_that_goes_away()
