#!/usr/bin/env python3
# Kills the built program again and again while 16 writers are at work on one log. Every lift that
# it confirmed has to be there afterward, both before recovery and after it.
import os
import random

from log_file import LOG, marked_size
from program import append_until_killed, input_file, output_of
from samples import position_of, without_position


# A kill may leave bytes past the mark, and `read` has to say so just then.
def read_unrecovered():
    log = LOG.read_bytes()
    return output_of("read", "site", exit_code=4 if len(log) > marked_size(log) else 0)


rng = random.Random(1)
confirmed = set()
for crane in range(40):
    sent = input_file(b"Tower %d,%d,2027-01-06T08:30:00Z" % (crane, n) for n in range(50_000))
    answers = append_until_killed(sent, 16, confirmed, rng)
    assert answers
    confirmed.update(answers)
    assert confirmed <= set(read_unrecovered().splitlines())

report = output_of("recover", "site")
saved = output_of("read", "site").splitlines()
assert report == b"lifts in the log: %d\n" % len(saved)
assert confirmed <= set(saved)
assert [position_of(line) for line in saved] == list(range(1, len(saved) + 1))
assert len({without_position(line) for line in saved}) == len(saved)
assert os.listdir("site") == ["lifts.log"]
