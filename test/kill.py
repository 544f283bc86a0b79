#!/usr/bin/env python3
"""Kills the built program as it commits, and checks the store against a model in Python."""
import hashlib
import os
import random
import subprocess
import time
from io import BytesIO

PROGRAM = os.environ["PROGRAM"]
PAGE_SIZE = 256
LEAF = 1


def run(*arguments):
    return subprocess.check_output([PROGRAM, *arguments], input="", text=True)


def record_summary(key, revision, value):
    digest = hashlib.sha256(revision.to_bytes(8, "big") + key + b"\t" + value).digest()
    return 1, int.from_bytes(digest[:8], "big"), int.from_bytes(digest[8:16], "big")


def total(summaries):
    return tuple(sum(column) % 2**64 for column in zip((0, 0, 0), *summaries))


def model_summary(model):
    return total(record_summary(key, *record) for key, record in model.items())


def printed(summary):
    return "%d %016x%016x\n" % summary


def varint(stream):
    byte = stream.read(1)[0]
    return byte if byte < 128 else byte - 128 + 128 * varint(stream)


def read_nodes():
    """Returns the bytes of each node in the page file, by its first page."""
    with open("store/pages", "rb") as file:
        pages = list(iter(lambda: file.read(PAGE_SIZE), b""))
    following = [int.from_bytes(page[:4], "little") for page in pages]
    payloads = [page[6 : 6 + int.from_bytes(page[4:6], "little")] for page in pages]

    def chain(number):
        return payloads[number] + chain(following[number]) if number else b""

    firsts = set(range(1, len(pages))) - set(following[1:])
    return {number: chain(number) for number in firsts if payloads[number]}


def recompute(nodes, number):
    """Returns a node's summary, and checks each one that's stored in or beneath it."""
    node = nodes[number]
    stream, summaries = BytesIO(node[1:]), []
    while stream.tell() < len(node) - 1:
        key = stream.read(varint(stream))
        if node[0] == LEAF:
            revision = varint(stream)
            summaries.append(record_summary(key, revision, stream.read(varint(stream) - 1)))
        else:
            child = int.from_bytes(stream.read(4), "little")
            stored = (varint(stream), *(int.from_bytes(stream.read(8), "big") for _ in range(2)))
            summaries.append(recompute(nodes, child))
            assert stored == summaries[-1], f"page {number} has a wrong summary of page {child}"
    return total(summaries)


def load_and_kill(waits_for_journal, delay):
    process = subprocess.Popen([PROGRAM, "load", "store", "batch"], stdout=subprocess.DEVNULL)
    while waits_for_journal and process.poll() is None and not os.path.exists("store/journal"):
        pass
    time.sleep(delay)
    process.kill()
    exit_code = process.wait()
    assert exit_code in (0, -9), exit_code
    return exit_code == 0


rng = random.Random(1)
model, journals_left = {}, 0
run("init", "store", "--page-size", str(PAGE_SIZE))
for attempt in range(30):
    keys = [b"WP-%d" % number for number in rng.sample(range(10_000), 2000)]
    batch = {key: b"visit %d " % attempt * rng.choice([1, 1, 1, 50]) for key in keys}
    with open("batch", "wb") as file:
        file.writelines(key + b"\t" + value + b"\n" for key, value in batch.items())
    loaded = model | {key: (model.get(key, [0])[0] + 1, value) for key, value in batch.items()}

    has_finished = load_and_kill(attempt % 3 != 2, rng.uniform(0, 0.01))
    journals_left += os.path.exists("store/journal")
    run("verify", "store")
    summary = run("summary", "store")
    if has_finished or summary != printed(model_summary(model)):
        model = loaded
    assert summary == printed(model_summary(model)), "the load was only partly saved"

    # In the other rounds, the next load meets whatever this one left.
    if attempt % 2 == 1:
        run("load", "store", "-")
        assert not os.path.exists("store/journal")
        nodes = read_nodes()
        assert max(recompute(nodes, number) for number in nodes) == model_summary(model)

print(f"{journals_left} of 30 kills left a journal")
