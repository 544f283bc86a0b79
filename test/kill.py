#!/usr/bin/env python3
"""Kills the built program as it commits, and checks the store against a model in Python."""
import hashlib
import os
import random
import shutil
import time
from collections import Counter
from contextlib import suppress
from functools import cache
from glob import glob
from io import BytesIO

from program import run, start

PAGE_SIZES = {"field": 256, "hq": 1024}
SMALL_MESSAGES = "--message-size", "8192"  # Each message is a commit, so a turn has several.
LEAF = 1
EMPTY = 0, 0, 0, 0, 0


@cache
def edit_hash(key, revision, value):
    """A deletion's value is None."""
    ending = b"" if value is None else b"\t" + value
    digest = hashlib.sha256(revision.to_bytes(8, "big") + key + ending).digest()
    return int.from_bytes(digest[:8], "big"), int.from_bytes(digest[8:16], "big")


def record_summary(key, edits):
    """A record is its edits, with the winner first. Those that it keeps are summed apart."""
    kept = [(0, 0, 0, *edit_hash(key, *edit)) for edit in edits[1:]]
    return total([(1, *edit_hash(key, *edits[0]), 0, 0), *kept])


def total(summaries):
    return tuple(sum(column) % 2**64 for column in zip(EMPTY, *summaries))


def model_summary(model):
    return total(record_summary(key, record) for key, record in model.items())


def printed(summary):
    count, high, low, kept_high, kept_low = summary
    return "%d %016x%016x\n" % (count, (high + kept_high) % 2**64, (low + kept_low) % 2**64)


def varint(stream):
    byte = stream.read(1)[0]
    return byte if byte < 128 else byte - 128 + 128 * varint(stream)


def read_extension_flag(stream):
    is_extended = stream.read(1) == b"\0"
    stream.seek(0 if is_extended else -1, os.SEEK_CUR)
    return is_extended


def read_edit(stream):
    revision, marker = varint(stream), varint(stream)
    return revision, stream.read(marker - 1) if marker else None


def read_edits(stream):
    if not read_extension_flag(stream):
        return [read_edit(stream)]
    winner, _depth = read_edit(stream), varint(stream)
    kept = [read_edit(stream) for _ in range(varint(stream))]
    _replaced = [(varint(stream), stream.read(8)) for _ in range(varint(stream))]
    return [winner, *kept]


def read_nodes(path, page_size):
    """Returns the bytes of each node in the page file, by its first page."""
    with open(path, "rb") as file:
        pages = list(iter(lambda: file.read(page_size), b""))
    following = [int.from_bytes(page[:4], "little") for page in pages]
    payloads = [page[6 : 6 + int.from_bytes(page[4:6], "little")] for page in pages]

    def chain(number):
        return payloads[number] + chain(following[number]) if number else b""

    firsts = set(range(1, len(pages))) - set(following[1:])
    return {number: chain(number) for number in firsts if payloads[number]}


def recompute(nodes):
    """Checks every stored summary, and returns the root's summary and all the records."""
    records = {}

    @cache
    def summary_of(number):
        node = nodes[number]
        stream, summaries = BytesIO(node[1:]), []
        while stream.tell() < len(node) - 1:
            has_kept = read_extension_flag(stream)
            key = stream.read(varint(stream))
            if node[0] == LEAF:
                records[key] = read_edits(stream)
                summaries.append(record_summary(key, records[key]))
            else:
                child = int.from_bytes(stream.read(4), "little")
                count, sums = varint(stream), stream.read(32 if has_kept else 16)
                stored = count, *(int.from_bytes(sums[at : at + 8], "big") for at in (0, 8, 16, 24))
                summaries.append(summary_of(child))
                assert stored == summaries[-1], f"page {number} has a wrong summary of page {child}"
        return total(summaries)

    return max(map(summary_of, nodes), default=EMPTY), records


def checked_records(store):
    """Checks every summary in a store, and returns each key's edits."""
    run("verify", store)

    # An empty load moves a journal's pages into place. That's done in a copy, so that the next
    # command meets whatever the kill left.
    shutil.rmtree("copy", ignore_errors=True)
    shutil.copytree(store, "copy")
    run("load", "copy", "-")
    assert not os.path.exists("copy/journal")

    root, records = recompute(read_nodes("copy/pages", PAGE_SIZES[store]))
    assert root == model_summary(records) and run("summary", store) == printed(root)
    return records


def journal_times():
    """When each store's journal was saved, which tells a new one from one that was left."""
    times = set()
    for store in PAGE_SIZES:
        with suppress(FileNotFoundError):
            times.add(os.stat(f"{store}/journal").st_mtime_ns)
    return times


def run_and_kill(*arguments):
    """Returns whether the command finished first. Most kills come just after a journal is saved."""
    waits_for_journal = rng.randrange(3) > 0
    earlier = journal_times()
    process = start(*arguments)
    while waits_for_journal and process.poll() is None and journal_times() <= earlier:
        pass
    time.sleep(rng.uniform(0, rng.choice([0, 0.001, 0.01])))
    process.kill()
    exit_code = process.wait()
    assert exit_code in (0, -9), exit_code
    kills[arguments[0]] += exit_code != 0
    journals_left[arguments[0]] += bool(journal_times() - earlier)
    return exit_code == 0


def edited(edits, value):
    revision = edits[0][0] + 1 if edits else 1
    return [(revision, value), *(loser for loser in edits[1:] if loser[1] != value)]


def write_batch(model, size, visit):
    """Writes a file to load, and returns what the model will be once it's loaded."""
    keys = [b"WP-%d" % number for number in rng.sample(range(10_000), size)]
    batch = {key: f"visit {visit} ".encode() * rng.choice([1, 1, 1, 50]) for key in keys}
    with open("batch", "wb") as file:
        file.writelines(key + b"\t" + value + b"\n" for key, value in batch.items())
    return model | {key: edited(model.get(key, []), value) for key, value in batch.items()}


def delete_some(store):
    model = models[store]
    living = sorted(key for key, edits in model.items() if edits[0][1] is not None)
    for key in rng.sample(living, min(10, len(living))):
        run("delete", store, key.decode())
        model[key] = edited(model[key], None)


def rank(edit):
    revision, value = edit
    return revision, value is not None, value or b""


def merged(key):
    """An edit that both offices had after their last exchange is replaced if either has lost it."""
    field, hq, common = (set(held.get(key, [])) for held in (*models.values(), agreed))
    standing = sorted(((field | hq) - common) | (field & hq), key=rank)
    latest = {value: revision for revision, value in standing}
    return [(revision, value) for revision, value in standing[::-1] if latest[value] == revision]


def drift_apart(visit):
    """Edits both stores, and returns what an exchange will leave of each record."""
    for store in models:
        models[store] = write_batch(models[store], 300, f"{visit} by {store}")
        run("load", store, "batch")
        delete_some(store)

    return {key: merged(key) for key in models["field"] | models["hq"]}


def check_partly_repaired(store, newest):
    found = checked_records(store)
    for key in found.keys() | newest.keys():
        assert found.get(key) in (models[store].get(key), newest.get(key)), f"{store} spoiled {key}"
    models[store] = found


def check_repaired(newest):
    for store in models:
        models[store] = checked_records(store)
        assert models[store] == newest, f"{store} lacks a repair"
    agreed.update(newest)


def kill_loads():
    for attempt in range(30):
        loaded = write_batch(models["field"], 2000, attempt)
        has_finished = run_and_kill("load", "field", "batch")
        found = checked_records("field")
        is_untouched = not has_finished and found == models["field"]
        assert found == loaded or is_untouched, "the load was only partly saved"
        models["field"] = found

        # In the other rounds, it's the next load that meets what this one left.
        if attempt % 2 == 1:
            delete_some("field")


def kill_answers():
    """Kills every turn, and runs it again. The exchange has to finish with no second offer."""
    for attempt in range(2):
        newest = drift_apart(f"answer {attempt}")
        run("offer", "field", "to-hq")
        office, other = "hq", "field"
        while glob(f"to-{office}/*.msg"):
            turn = "answer", office, f"to-{office}", f"to-{other}", *SMALL_MESSAGES
            for _ in range(3):
                has_finished = run_and_kill(*turn)
                check_partly_repaired(office, newest)
                if has_finished:
                    break
            run(*turn)
            office, other = other, office
        check_repaired(newest)


def kill_syncs():
    for attempt in range(3):
        newest = drift_apart(f"sync {attempt}")
        for _ in range(3):
            run_and_kill("sync", *rng.sample(list(models), 2), *SMALL_MESSAGES)
            for store in models:
                check_partly_repaired(store, newest)
        run("sync", "field", "hq")
        check_repaired(newest)


def kill_compacts():
    """Most kills come as the new page file is written. Some meet the journal of a killed load."""
    for attempt in range(12):
        write_batch(models["field"], 2000, f"compact {attempt}")
        run_and_kill("load", "field", "batch")
        models["field"] = checked_records("field")

        earlier = set(os.listdir("field"))
        process = start("compact", "field")
        while attempt % 3 and process.poll() is None and set(os.listdir("field")) <= earlier:
            pass
        time.sleep(rng.uniform(0, rng.choice([0, 0.001, 0.03])))
        process.kill()
        assert process.wait() in (0, -9)
        assert checked_records("field") == models["field"], "compact changed a record"

        before = sum(entry.stat().st_size for entry in os.scandir("field"))
        report = run("compact", "field")
        assert report == f"{os.path.getsize('field/pages')} bytes, was {before}\n"
        assert os.listdir("field") == ["pages"] and checked_records("field") == models["field"]


rng = random.Random(1)
models = {store: {} for store in PAGE_SIZES}
agreed = {}
kills, journals_left = Counter(), Counter()
for name, size in PAGE_SIZES.items():
    run("init", name, "--page-size", str(size))

kill_loads()
kill_answers()
kill_syncs()
kill_compacts()
assert any(len(edits) > 1 for edits in agreed.values()), "no edit was kept"
for command, count in kills.items():
    print(f"{command}: {journals_left[command]} of {count} kills left a journal")
