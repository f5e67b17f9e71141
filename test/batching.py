#!/usr/bin/env python3
# Runs a million lifts through the built program, and reads the file with a parser of its own to
# see how many batches, and so how many syncs, they took.
import os
import struct
import subprocess

PROGRAM = os.environ["PROGRAM"]


def run(*arguments, stdin=None):
    done = subprocess.run([PROGRAM, *arguments], stdin=stdin, stdout=subprocess.PIPE, check=True)
    return done.stdout.splitlines()


def count_batches(folder):
    with open(f"{folder}/lifts.log", "rb") as file:
        log = file.read()
    offset, batches = 8192, 0
    while offset < len(log):
        offset += 24 + struct.unpack_from("<Q", log, offset + 8)[0]
        batches += 1
    assert offset == len(log)
    return batches


def append_and_count_batches(folder, lifts, writers):
    sent = [b"Tower %d,%d,2027-01-06T08:30:00.000Z" % (n % 9, n) for n in range(lifts)]
    with open("input", "wb") as file:
        file.write(b"\n".join(sent))
    with open("input", "rb") as file:
        confirmed = run("append", folder, "--writers", str(writers), stdin=file)

    saved = run("read", folder)
    assert sorted(saved) == sorted(confirmed)
    assert [int(line.partition(b",")[0]) for line in saved] == list(range(1, lifts + 1))
    assert sorted(line.partition(b",")[2] for line in saved) == sorted(sent)
    return count_batches(folder)


assert append_and_count_batches("one", lifts=100, writers=1) == 100

# Full batches would make 200, and writers that took turns in two groups would make 400.
batches = append_and_count_batches("eight", lifts=1600, writers=8)
assert batches < 300, batches

batches = append_and_count_batches("many", lifts=1_000_000, writers=2000)
assert batches < 50_000, batches
