#!/usr/bin/env python3
"""Repairs registers that differ all over, and checks that large pages don't make that slow."""
import os

from program import run


def as_lines(numbers, state):
    return "".join(f"WP-{number:06}\t{state}\n" for number in numbers)


def sync_seconds(page_size):
    """Returns processor time, which a slow disk or a busy machine hardly changes."""
    hq, field = f"hq-{page_size}", f"field-{page_size}"
    for office in hq, field:
        run("init", office, "--page-size", str(page_size))
        run("load", office, "-", input=as_lines(range(100_000), "working"))
    run("load", field, "-", input=as_lines(range(0, 100_000, 10), "dry"))

    start = os.times().children_user
    report = run("sync", field, hq)
    seconds = os.times().children_user - start
    assert report.splitlines()[-1].startswith("10,000 repairs")
    assert run("list", hq) == run("list", field)
    return seconds


small, large = sync_seconds(128), sync_seconds(65_536)
print(f"{small:.2f} s with the smallest pages, and {large:.2f} s with the largest")
assert large < 4 * small
