# What the scripts here share.
import os

PROGRAM = os.environ["PROGRAM"]

# A tiny page that's black but for its first column, and what `-r 1 -p blank` makes of it.
PAGE = b"P4\n8 3\n\x7f\x7f\x7f"
HOLLOWED = b"P4\n8 3\n\x7fA\x7f"

# Linux says how much memory a program has used, but only while it's running.
HAS_STATUS = os.path.exists("/proc/self/status")
MAX_PEAK_KB = 20_000


def status(process, name):
    with open(f"/proc/{process.pid}/status") as lines:
        return next(int(line.split()[1]) for line in lines if line.startswith(f"{name}:"))


def peak_kb(process):
    return status(process, "VmHWM")
