#!/usr/bin/env python3
"""Repairs two registers of a million records through message files, and weighs those files."""
import random
from pathlib import Path

from program import run

MESSAGE_SIZE = 8192


def as_lines(records):
    return "".join(f"{key}\t{value}\n" for key, value in sorted(records.items()))


def exchange():
    """Returns the number of repairs, and the size of each message."""
    report = run("offer", "field", "to-hq")
    office, other, repairs, all_sizes = "hq", "field", 0, []
    while True:
        sizes = [file.stat().st_size for file in Path(f"to-{office}").iterdir()]
        assert report.endswith(f"({sum(sizes)} bytes)\n"), report
        if not sizes:
            return repairs, all_sizes
        all_sizes += sizes
        folders = f"to-{office}", f"to-{other}"
        report = run("answer", office, *folders, "--message-size", str(MESSAGE_SIZE))
        repairs += int(report.splitlines()[-1].split()[0].replace(",", ""))
        office, other = other, office


register = {f"WP-{number:07}": f"borehole\tvillage {number % 977}\tworking" for number in range(10**6)}
lines = as_lines(register)
changed = random.Random(1).sample(sorted(register), 100)
for office, page_size, keys in ("hq", "4096", changed[:50]), ("field", "1024", changed[50:]):
    run("init", office, "--page-size", page_size)
    run("load", office, "-", input=lines)
    edits = {key: "dry" for key in keys[:30]} | {key + "b": "new" for key in keys[30:40]}
    run("load", office, "-", input=as_lines(edits))
    register.update(edits)
    for key in keys[40:]:
        run("delete", office, key)
        del register[key]

repairs, sizes = exchange()
print(f"{repairs} repairs took {sum(sizes)} bytes")
assert repairs == 100 and sum(sizes) < 100_000 and max(sizes) <= MESSAGE_SIZE
expected = as_lines(register)
for office in "hq", "field":
    assert run("list", office) == expected
    assert run("verify", office).startswith("ok: 1,000,000 records, 20 deleted")
assert exchange() == (0, [30])

# Both offices change the same records, and one of them then settles some.
disputed = sorted(random.Random(2).sample(sorted(register), 1000))
for office, state in ("hq", "repaired"), ("field", "contaminated"):
    run("load", office, "-", input=as_lines(dict.fromkeys(disputed, state)))
assert exchange()[0] == 2000
for key in disputed[:10]:
    run("settle", "field", key, "flushed")
assert exchange()[0] == 10
for office in "hq", "field":
    listed = as_lines(dict.fromkeys(disputed[10:], '"repaired"\t"contaminated"'))
    assert run("conflicts", office) == listed
assert exchange() == (0, [30])

# A record may be far larger than a page or a message.
survey = "s" * 20_000_000
run("load", "field", "-", input=f"survey\t{survey}\n")
assert exchange()[0] == 1
assert run("get", "hq", "survey") == survey + "\n"
