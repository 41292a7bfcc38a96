#!/usr/bin/env python3
"""Runs the built program on a 230 MB archive, and judges it with a reader written from README.md."""
import collections
import filecmp
import os
import re
import struct
import subprocess
import sys

WINDOW = 16 * 1024
ALLOWANCE = 2 * 1024 * 1024


def run(*arguments):
    return subprocess.run([os.environ["PROGRAM"], *arguments], check=True, stdout=subprocess.PIPE, text=True).stdout


Record = collections.namedtuple("Record", "kind size links value")


def load(path):
    """Returns the root's offset, and the records by offset."""
    with open(path, "rb") as file:
        data = file.read()
    magic, size, root = struct.unpack_from("<8sQQ", data)
    assert magic == b"SLOWLNK1" and size == len(data)
    records, offset = {}, 24
    while offset < size:
        kind, count, names_size, value_size = struct.unpack_from("<cIII", data, offset)
        numbers = struct.unpack_from(f"<{count}Q{count}I", data, offset + 13)
        targets, ends = numbers[:count], (0,) + numbers[count:]
        names = offset + 13 + 12 * count
        links = {data[names + ends[i]:names + ends[i + 1]].decode(): targets[i] for i in range(count)}
        end = names + names_size + value_size
        records[offset] = Record(kind, end - offset, links, data[end - value_size:end])
        offset = end
    return root, records


def requests(root, records, line):
    needs, held = [(0, 24)], []
    for path in line.split():
        offsets = [root]
        for name in path.split("/")[1:]:
            offsets.append(records[offsets[-1]].links[name])
        for offset in offsets:
            needs += [(offset, offset + 13), (offset, offset + records[offset].size)]
    for start, end in needs:
        for low, high in sorted(held):
            if low <= start < high:
                start = high
        if start < end:
            held.append((start, max(end, start + WINDOW)))
    return len(held)


def total_requests(file, examples):
    with open(examples) as lines:
        return sum(requests(*file, line) for line in lines)


demo = os.path.join(os.path.dirname(__file__), "..", "demo", "weather.py")
subprocess.run([sys.executable, demo, "40", "6", "50000"], check=True)
run("pack", "weather.jsonl", "-o", "old")
report = run("arrange", "old", "examples.txt", "-o", "new", "--allowance", str(ALLOWANCE))
old, new = load("old"), load("new")

# Walk both files side by side, along every link.
origins, waiting = {new[0]: old[0]}, [new[0]]
while waiting:
    offset = waiting.pop()
    record, original = new[1][offset], old[1][origins[offset]]
    assert (record.kind, record.value) == (original.kind, original.value)
    assert record.links.keys() == original.links.keys()
    for name, target in record.links.items():
        if target not in origins:
            waiting.append(target)
        assert origins.setdefault(target, original.links[name]) == original.links[name]

# Every record of the archive is reachable, so the walk has met all of the old ones.
assert set(origins.values()) == old[1].keys()

copied = [old[1][origin] for origin, count in collections.Counter(origins.values()).items() if count > 1]
assert copied and all(record.kind == b"R" and record.size <= 1024 for record in copied)
assert 0 < os.path.getsize("new") - os.path.getsize("old") <= ALLOWANCE

# The planner runs on several cores, and still has to give the same file each time.
assert run("arrange", "old", "examples.txt", "-o", "again", "--allowance", str(ALLOWANCE)) == report
assert filecmp.cmp("new", "again", shallow=False)

before, after = total_requests(old, "examples.txt"), total_requests(new, "examples.txt")
assert re.search(f"^requests +{before:,} +{after:,}$", report, re.MULTILINE), report
assert after < 0.65 * before, report

# Readers whose lookups weren't among the examples gain too.
assert total_requests(new, "others.txt") < 0.75 * total_requests(old, "others.txt")
