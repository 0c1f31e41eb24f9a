#!/usr/bin/env python3
# Stops the built program, $PROGRAM, with real signals.
import itertools
import os
import pathlib
import signal
import subprocess
import threading
import time

from support import PAGE

SIGNALS = [signal.SIGINT, signal.SIGTERM, signal.SIGHUP]
OUT = pathlib.Path("letters/out.pbm")
SAVE = f'exec "$PROGRAM" --out {OUT}'


def start(command):
    def as_in_a_terminal():
        for number in SIGNALS:
            signal.signal(number, signal.SIG_DFL)

    OUT.write_bytes(b"earlier")
    shell, pipe = ["bash", "-c", command], subprocess.PIPE
    return subprocess.Popen(shell, stdin=pipe, stderr=pipe, bufsize=0, preexec_fn=as_in_a_terminal)


def feed_first_page(process):
    process.stdin.write(PAGE)
    assert process.stderr.readline().startswith(b"page 1"), process.args


def stop(process, number):
    """It has to end by that signal within two seconds, and print no more than its pages' lines."""
    process.send_signal(number)
    too_late = threading.Timer(2, process.kill)
    too_late.start()
    rest = [line for line in process.stderr.read().splitlines() if not line.startswith(b"page ")]
    process.wait()
    too_late.cancel()
    assert (process.returncode, rest) == (-number, []), (process.args, process.returncode, rest)


def expect_only(contents):
    assert os.listdir(OUT.parent) == [OUT.name], os.listdir(OUT.parent)
    assert OUT.read_bytes() == contents


def check_waiting_for_input():
    """The input pauses between pages, in a header or in the rows."""
    for number, name, more in itertools.product(SIGNALS, ["", "/dev/stdin"], [0, 4, 9]):
        with start(f"{SAVE} {name}") as process:
            feed_first_page(process)
            process.stdin.write(PAGE[:more])
            stop(process, number)
        expect_only(b"earlier")


def check_busy(arguments, pages_before=1):
    """Each of these jobs would go on for many seconds, and never wait."""
    for number in SIGNALS:
        with start(f"{SAVE} {arguments}") as process:
            assert any(line.startswith(b"page %d" % pages_before) for line in process.stderr)
            stop(process, number)
        expect_only(b"earlier")


def check_busy_jobs():
    with open("roll.pbm", "wb") as job:  # Its white is a hole in the file, and takes no room.
        job.write(PAGE + b"P4\n8000 100000000\n")
        job.truncate(job.tell() + 100_000_000_000)
    check_busy("roll.pbm")
    check_busy("--skip-blank < roll.pbm")  # This writes nothing of the long page.
    check_busy("< <(cat roll.pbm)")
    check_busy(f"< <(head -c {len(PAGE)} roll.pbm; yes '')")
    os.remove("roll.pbm")

    # These marks take long to match, so the pages of a single read take seconds, and write nothing.
    pathlib.Path("tiny.pbm").write_bytes(b"P4 1 1 \0" * 100_000)
    pathlib.Path("marks").write_text(f"--keep-pages 999999{',999999' * 15_000} " * 8)
    check_busy("tiny.pbm --skip-blank $(cat marks)", pages_before=600)


def check_whole_pipeline_stopped():
    """Ctrl-C stops the page maker too, so the input ends between pages, as if the job were whole."""
    for number in SIGNALS * 10:
        with start(SAVE) as process:
            feed_first_page(process)
            process.send_signal(number)
            assert process.communicate(timeout=2)[1] == b"" and process.returncode == -number
        expect_only(b"earlier")


def check_ignored_signals():
    """That's SIGHUP under nohup, and Ctrl-C for a job that a script runs in the background."""
    for number in SIGNALS:
        with start(f"trap '' {number.name}; {SAVE}") as process:
            feed_first_page(process)
            process.send_signal(number)
            assert b"total for 2 pages" in process.communicate(PAGE, timeout=60)[1]
        assert process.returncode == 0
        expect_only(PAGE * 2)


def check_other_outputs():
    """They stop whether they're waiting for input, or for a reader that has stalled."""
    os.mkfifo("printer")
    pathlib.Path("large.pbm").write_bytes(PAGE + b"P4\n8000 4000\n" + bytes(4_000_000))
    for number, way in itertools.product(SIGNALS, ["> printer", "--out printer"]):
        with open(os.open("printer", os.O_RDONLY | os.O_NONBLOCK)):
            with start(f'exec "$PROGRAM" {way}') as process:
                feed_first_page(process)
                stop(process, number)
            with start(f'exec "$PROGRAM" large.pbm {way}') as process:
                assert process.stderr.readline().startswith(b"page 1")
                stop(process, number)


def check_stuck_on_report():
    """It can't clean up, but still ends. The next job with that --out removes what it left."""
    pathlib.Path("many.pbm").write_bytes(PAGE * 100_000)
    with start(f"{SAVE} many.pbm") as process:
        assert process.stderr.readline().startswith(b"page 1")
        time.sleep(0.5)
        process.terminate()
        assert process.wait(timeout=2) == -signal.SIGTERM
    assert OUT.read_bytes() == b"earlier"

    with start(SAVE) as process:
        process.communicate(PAGE, timeout=60)
    expect_only(PAGE)


OUT.parent.mkdir()
check_waiting_for_input()
check_busy_jobs()
check_whole_pipeline_stopped()
check_ignored_signals()
check_other_outputs()
check_stuck_on_report()
