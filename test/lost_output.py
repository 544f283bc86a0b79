#!/usr/bin/env python3
"""Runs each command with output that can't be written, and compares it with an ordinary run."""
import os
import shutil
import signal
from pathlib import Path

from program import attempt, run

COMMANDS = [
    "--help",
    "put --help",
    "init new",
    "put hq WP-1 low",
    "delete hq WP-1",
    "load field wells.tsv",
    "settle hq WP-0 mended",
    "get hq WP-1",
    "get hq missing",
    "list hq",
    "list hq --to A",
    "conflicts hq",
    "summary hq",
    "verify hq",
    "compact hq",
    "offer hq elsewhere",
    "answer field to-field to-hq",
    "answer field damaged to-hq",
    "sync field hq --message-size 1",
]


def attempt_in_copy(command, **options):
    """Returns how the command ends in a copy of the offices, and the files that it leaves."""
    shutil.rmtree("copy", ignore_errors=True)
    shutil.copytree("offices", "copy")
    done = attempt(*command.split(), cwd="copy", text=False, **options)
    return done, {path: path.read_bytes() for path in Path("copy").rglob("*") if path.is_file()}


def make_offices(value):
    shutil.rmtree("offices", ignore_errors=True)
    os.makedirs("offices/damaged")
    Path("offices/damaged/a.msg").write_text("junk")
    Path("offices/wells.tsv").write_text("".join(f"WP-{number}\t{value}\n" for number in range(3)))
    for command in [
        *(f"init {office}" for office in ("hq", "field", "remote")),
        "load hq wells.tsv",
        "put remote WP-0 broken",
        "sync hq remote",
        "offer field to-hq",
        "answer hq to-hq to-field --message-size 1",
    ]:
        run(*command.split(), cwd="offices")


reader, closed_pipe = os.pipe()
os.close(reader)
unwritable = os.open("/dev/full", os.O_WRONLY), os.open("/dev/null", os.O_RDONLY)

# The second value is longer than any buffer.
for value in "dry", "x" * 200_000:
    make_offices(value)
    for command in COMMANDS:
        usual, usual_files = attempt_in_copy(command)
        is_lost = usual.returncode == 0 and usual.stdout != b""
        for stdout in unwritable:
            done, files = attempt_in_copy(command, stdout=stdout)
            assert files == usual_files, command
            if is_lost:
                assert done.returncode == 3 and b"standard output" in done.stderr, done
            else:
                assert done.returncode == usual.returncode and usual.stderr in done.stderr, done

        if is_lost:
            for has_sigpipe, exit_code in (True, -signal.SIGPIPE), (False, 141):
                done, _ = attempt_in_copy(command, stdout=closed_pipe, restore_signals=has_sigpipe)
                assert (done.returncode, done.stderr) == (exit_code, b""), done
