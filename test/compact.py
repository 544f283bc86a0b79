#!/usr/bin/env python3
"""Compacts registers of every shape, and weighs each against a new office that's set up from it."""
import random
import shutil
from pathlib import Path

from program import run


def load(records):
    run("load", "hq", "-", input="".join(f"{key}\t{value}\n" for key, value in records))


def size_of(store):
    return sum(file.stat().st_size for file in Path(store).iterdir())


def check_compacting(page_size, *sync_options):
    """Returns the sizes of hq before and after, and of the new office. Both are then removed."""
    before, listing = size_of("hq"), run("list", "hq")
    report = run("compact", "hq")
    after = size_of("hq")
    assert report == f"{after} bytes, was {before}\n" and after <= before, report
    assert run("list", "hq") == listing and run("verify", "hq").endswith(" 0 free\n")
    assert run("compact", "hq") == f"{after} bytes, was {after}\n"

    run("init", "new", "--page-size", str(page_size))
    run("sync", "new", "hq", *sync_options)
    new = size_of("new")
    assert after * 100 <= new * 105, f"{after} bytes, and {new} for a new office"
    for store in "hq", "new":
        shutil.rmtree(store)
    return before, after, new


def padding(limit):
    return "x" * rng.choice([0, rng.randrange(limit)])


rng = random.Random(1)
for _ in range(60):
    page_size = rng.choice([128, 512, 4096, 65_536])
    key_limit, value_limit = (rng.choice([4, page_size // 3, page_size * 2]) for _ in range(2))
    count = rng.choice([3, 30, 300_000 // page_size])
    keys = [f"{number}{padding(key_limit)}" for number in range(count)]
    run("init", "hq", "--page-size", str(page_size))
    for _ in range(rng.randint(1, 3)):
        load((key, padding(value_limit)) for key in rng.sample(keys, rng.randint(1, count)))
    check_compacting(page_size, "--message-size", rng.choice(["65536", "100000000"]))

keys = [f"WP-{number:07}" for number in range(10**6)]
run("init", "hq")
load((key, f"borehole\tvillage {number % 977}\tworking") for number, key in enumerate(keys))
load((key, "borehole\tneeds a new pump") for key in rng.sample(keys, 10**5))
print("a million records took %d bytes, then %d, and %d in a new office" % check_compacting(4096))
