#!/usr/bin/env python3
"""Checks that a huge file in an inbox doesn't keep the messages from being answered."""
import os
import resource
from pathlib import Path

from program import attempt, run

PATIENCE = 60  # seconds


def answer_beside(start, size):
    """The file is sparse, so it takes no room on the disk. Its name sorts before the offer's."""
    run("offer", "hq", "inbox", timeout=PATIENCE)
    with open("inbox/0.msg", "wb") as file:
        file.write(start)
        file.truncate(size)
    outcome = attempt("answer", "hq", "inbox", "outbox", timeout=PATIENCE)
    os.remove("inbox/0.msg")
    assert outcome.stderr == "rangetree: damaged, and left in the inbox: 0.msg\n", outcome
    totals = f"0 repairs, received 2 messages ({size + 28} bytes), sent 0 messages (0 bytes)\n"
    assert (outcome.returncode, outcome.stdout, os.listdir("inbox")) == (4, totals, []), outcome


run("init", "hq", timeout=PATIENCE)
run("offer", "hq", "sample", timeout=PATIENCE)
offer = next(Path("sample").iterdir()).read_bytes()

# However much of a real message it starts with, a damaged file is never held in memory.
for kept in 0, 3, len(offer) - 4, len(offer):
    answer_beside(offer[:kept], 1 << 29)
    peak_mb = resource.getrusage(resource.RUSAGE_CHILDREN).ru_maxrss // 1024
    assert peak_mb < 128, f"a file that starts with {offer[:kept]} took {peak_mb} MB"

answer_beside(b"", 1 << 40)
