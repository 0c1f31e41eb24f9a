#!/usr/bin/env python3
# Stops the built program, $PROGRAM, with real signals.
import os
import pathlib
import signal
import subprocess

SIGNALS = [signal.SIGINT, signal.SIGTERM, signal.SIGHUP]
PAGE = b"P4\n8 3\n\x7f\x7f\x7f"
OUT = pathlib.Path("letters/out.pbm")
SAVE = f'exec "$PROGRAM" --out {OUT}'


def start(command):
    def as_in_a_terminal():
        for number in SIGNALS:
            signal.signal(number, signal.SIG_DFL)

    OUT.write_bytes(b"earlier")
    shell, pipe = ["bash", "-c", command], subprocess.PIPE
    return subprocess.Popen(shell, stdin=pipe, stderr=pipe, bufsize=0, preexec_fn=as_in_a_terminal)


def feed_first_page(process):
    process.stdin.write(PAGE)
    assert process.stderr.readline().startswith(b"page 1"), process.args


def stop(process, number):
    """It has to end by that signal within two seconds, and print no more than its pages' lines."""
    process.send_signal(number)
    try:
        assert process.wait(timeout=2) == -number, (process.args, process.returncode)
    finally:
        process.kill()
    rest = [line for line in process.stderr.read().splitlines() if not line.startswith(b"page ")]
    assert not rest, (process.args, rest)


def expect_only(contents):
    assert os.listdir(OUT.parent) == [OUT.name], os.listdir(OUT.parent)
    assert OUT.read_bytes() == contents


def check_ctrl_c():
    with start(SAVE) as process:
        feed_first_page(process)
        stop(process, signal.SIGINT)
    expect_only(b"earlier")


OUT.parent.mkdir()
check_ctrl_c()
