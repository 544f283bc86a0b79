#!/usr/bin/env python3
"""Checks that no command keeps a store locked while it waits for its output to be read."""
import fcntl
import os
import subprocess
import time
from contextlib import suppress

from program import run, start

PATIENCE = 20  # seconds

# This is longer than any buffer, so a command can't put off writing it until it exits.
LONG = "x" * 200_000
COMMANDS = [
    "load field wells.tsv",
    "get hq WP-1",
    "list hq",
    "summary hq",
    "verify hq",
    "offer hq elsewhere",
    "answer field to-field to-hq",
    "sync field hq --message-size 1",
    "sync hq field --message-size 1",
]


def make_offices(value):
    """Only hq has records, and each is on its way to field in a message of its own."""
    with open("wells.tsv", "w") as file:
        file.writelines(f"WP-{number}\t{value}\n" for number in range(3))
    for command in "init hq", "init field", "load hq wells.tsv", "offer field to-hq":
        run(*command.split(), timeout=PATIENCE)
    run("answer", "hq", "to-hq", "to-field", "--message-size", "1", timeout=PATIENCE)


def full_pipe():
    reader, writer = os.pipe()
    with suppress(AttributeError):  # On Linux, the program would make room by growing the pipe.
        fcntl.fcntl(writer, fcntl.F_SETPIPE_SZ, 1 << 20)
    os.set_blocking(writer, False)
    with suppress(BlockingIOError):
        while True:
            os.write(writer, bytes(4096))
    os.set_blocking(writer, True)
    return reader, writer


def blocks_edits(command):
    reader, writer = full_pipe()
    process = start(*command.split(), stdout=writer)
    os.close(writer)
    try:
        time.sleep(0.2)
        for office in "hq", "field":
            run("put", office, f"note-{office}", "edited", timeout=PATIENCE)
        assert process.poll() is None, f"{command} didn't wait for its reader"
        return False
    except subprocess.TimeoutExpired:
        return True
    finally:
        with open(reader, "rb") as output:
            output.read()
        assert process.wait() == 0, command


top = os.getcwd()
for value in "dry", LONG:
    for number, command in enumerate(COMMANDS):
        os.makedirs(folder := f"{top}/{len(value)}-{number}")
        os.chdir(folder)
        make_offices(value)
        assert not blocks_edits(command), f"{command} holds a lock while its output waits"
