#!/usr/bin/env python3
"""Checks that whatever byte a key holds, a load refuses it or a real argument can name it."""
import os
import subprocess

PROGRAM = os.environ["PROGRAM"]


def run(*arguments, lines=b""):
    done = subprocess.run([PROGRAM, *arguments], input=lines, capture_output=True)
    return done.returncode, done.stdout


assert run("init", "hq") == (0, b"")
loaded = 0
for byte in range(256):
    for key in b"%cWP" % byte, b"WP%c" % byte:
        if run("load", "hq", "-", lines=key + b"\tdry\n") != (2, b""):
            key, value = run("list", "hq")[1].split(b"\t", 1)
            assert run("get", "hq", "--", key) == (0, value), key
            assert run("delete", "hq", "--", key) == (0, b""), key
            loaded += 1
        assert run("list", "hq") == (0, b""), key

# That's all of ASCII but NUL, tab, CR and LF. An LF before the key, or a tab after it, isn't in it.
assert loaded == 2 * 124 + 2, loaded
