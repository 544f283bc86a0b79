#!/usr/bin/env python3
"""Checks that a huge file in an inbox doesn't keep the messages from being answered."""
import os
import resource
import subprocess
from pathlib import Path

PROGRAM = os.environ["PROGRAM"]


def run(command):
    return subprocess.run([PROGRAM, *command.split()], capture_output=True, text=True, timeout=60)


def answer_beside(start, size):
    """The file is sparse, so it takes no room on the disk. Its name sorts before the offer's."""
    run("offer hq inbox").check_returncode()
    with open("inbox/0.msg", "wb") as file:
        file.write(start)
        file.truncate(size)
    outcome = run("answer hq inbox outbox")
    os.remove("inbox/0.msg")
    assert outcome.stderr == "rangetree: damaged, and left in the inbox: 0.msg\n", outcome
    totals = f"0 repairs, received 2 messages ({size + 28} bytes), sent 0 messages (0 bytes)\n"
    assert (outcome.returncode, outcome.stdout, os.listdir("inbox")) == (4, totals, []), outcome


run("init hq").check_returncode()
run("offer hq sample").check_returncode()
offer = next(Path("sample").iterdir()).read_bytes()

# However much of a real message it starts with, a damaged file is never held in memory.
for kept in 0, 3, len(offer) - 4, len(offer):
    answer_beside(offer[:kept], 1 << 29)
    peak_mb = resource.getrusage(resource.RUSAGE_CHILDREN).ru_maxrss // 1024
    assert peak_mb < 128, f"a file that starts with {offer[:kept]} took {peak_mb} MB"

answer_beside(b"", 1 << 40)
