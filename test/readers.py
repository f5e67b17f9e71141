#!/usr/bin/env python3
# Reads a log again and again while the built program appends to it. The proofs about reading are
# for a file that holds still, so they say nothing of this.
from program import output_of, start_append

ROUNDS, LIFTS_PER_ROUND = 40, 200


def read_log():
    return output_of("read", "site", errors=b"")


writer = start_append("--writers", "2", bufsize=-1)
confirmed, seen = set(), b""
for crane in range(ROUNDS):
    for load in range(LIFTS_PER_ROUND):
        writer.stdin.write(b"%d,%d,2027-01-06T08:30:00Z\n" % (crane, load))
    writer.stdin.flush()
    confirmed.add(writer.stdout.readline())

    # The writer is still at work on this round. A reader sees all that was confirmed before it
    # began, and never takes back what an earlier one showed.
    shown = read_log()
    assert shown.startswith(seen) and confirmed <= set(shown.splitlines(keepends=True))
    seen = shown
    confirmed.update(writer.stdout.readline() for _ in range(LIFTS_PER_ROUND - 1))

writer.stdin.close()
assert writer.wait() == 0
saved = read_log()
assert saved.startswith(seen) and set(saved.splitlines(keepends=True)) == confirmed
assert len(confirmed) == ROUNDS * LIFTS_PER_ROUND
