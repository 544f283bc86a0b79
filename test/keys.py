#!/usr/bin/env python3
"""Checks that whatever byte a key holds, a load refuses it or a real argument can name it."""
from program import attempt, run

assert run("init", "hq") == ""
loaded = 0
for byte in range(256):
    for key in b"%cWP" % byte, b"WP%c" % byte:
        load = attempt("load", "hq", "-", input=key + b"\tdry\n", text=False)
        if (load.returncode, load.stdout) != (2, b""):
            key, value = run("list", "hq", text=False).split(b"\t", 1)
            assert run("get", "hq", "--", key, text=False) == value, key
            assert run("delete", "hq", "--", key) == "", key
            loaded += 1
        assert run("list", "hq") == "", key

# That's all of ASCII but NUL, tab, CR and LF. An LF before the key, or a tab after it, isn't in it.
assert loaded == 2 * 124 + 2, loaded
