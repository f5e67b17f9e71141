#!/usr/bin/env python3
# Runs a million lifts through the built program, and reads the file with a parser of its own to
# see how many batches, and so how many syncs, they took.
import pathlib

from log_file import batches_in
from program import input_file, output_of
from samples import position_of, without_position


def append_and_count_batches(folder, lifts, writers):
    sent = [b"Tower %d,%d,2027-01-06T08:30:00.000Z" % (n % 9, n) for n in range(lifts)]
    answers = output_of("append", folder, "--writers", str(writers), input=input_file(sent))

    saved = output_of("read", folder).splitlines()
    assert sorted(saved) == sorted(answers.splitlines())
    assert [position_of(line) for line in saved] == list(range(1, lifts + 1))
    assert sorted(without_position(line) for line in saved) == sorted(sent)
    return len(list(batches_in(pathlib.Path(folder, "lifts.log").read_bytes())))


assert append_and_count_batches("one", lifts=100, writers=1) == 100

# Full batches would make 200, and writers that took turns in two groups would make 400.
batches = append_and_count_batches("eight", lifts=1600, writers=8)
assert batches < 300, batches

batches = append_and_count_batches("many", lifts=1_000_000, writers=2000)
assert batches < 50_000, batches
