#!/usr/bin/env python3
"""Checks that changes get their turn beside listings that keep overlapping."""
import fcntl
import os
import subprocess
import threading
import time

from program import run, start

LOOPS = 4
PATIENCE = 30  # seconds


def seconds(command):
    started = time.monotonic()
    assert start(*command.split()).wait() == 0
    return time.monotonic() - started


def wells(step, state):
    return "".join(f"WP-{number:07}\t{state}\n" for number in range(0, 10**6, step))


def expect_turn(command, most_listings):
    """The command has to end before that many listings do, whatever the machine's speed."""
    exit_codes, has_ended = [], threading.Event()

    def keep_listing():
        while not has_ended.is_set() and len(exit_codes) < LOOPS + most_listings:
            exit_codes.append(start("list", "hq").wait())

    loops = [threading.Thread(target=keep_listing) for _ in range(LOOPS)]
    for loop in loops:
        loop.start()
    while len(exit_codes) < LOOPS:
        time.sleep(0.01)
    exit_code = start(*command.split()).wait()
    listings = len(exit_codes) - LOOPS
    has_ended.set()
    for loop in loops:
        loop.join()
    print(f"{command}: {listings} listings, of {most_listings:.0f} allowed")
    assert exit_code == 0 and not any(exit_codes)
    assert listings < most_listings, f"{command} waited until the listings stopped"


for office in "hq", "field":
    run("init", office, timeout=PATIENCE)
    run("load", office, "-", input=wells(1, "working"), timeout=PATIENCE)

for state in "dry", "broken", "repaired":
    expect_turn(f"put hq WP-0000001 {state}", 5 * LOOPS)

# hq has to answer over a hundred messages, and mustn't wait for a round of listings before each.
run("load", "field", "-", input=wells(20, "dry"), timeout=PATIENCE)
rounds = seconds("sync field hq") / seconds("list hq")
run("load", "field", "-", input=wells(20, "low"), timeout=PATIENCE)
expect_turn("sync field hq", (2 * rounds + 20) * LOOPS)
assert run("summary", "hq", timeout=PATIENCE) == run("summary", "field", timeout=PATIENCE)

# A later reader waits behind a change, but not once that's been killed.
folder = os.open("hq", os.O_RDONLY)
fcntl.flock(folder, fcntl.LOCK_SH)
change = start("put", "hq", "WP-0000001", "lost")
try:
    for _ in range(1000):
        reader = start("get", "hq", "WP-0000001")
        reader.wait(timeout=1)
    raise AssertionError("readers keep passing a change that's waiting")
except subprocess.TimeoutExpired:
    pass
finally:
    change.kill()
    change.wait()
assert reader.wait(timeout=PATIENCE) == 0
os.close(folder)
assert run("get", "hq", "WP-0000001", timeout=PATIENCE) == "repaired\n"
run("put", "hq", "WP-0000001", "dry", timeout=PATIENCE)
