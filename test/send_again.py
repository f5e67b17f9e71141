#!/usr/bin/env python3
# Sends numbered lifts to the built program more than once. Each has to be in the log just once, at
# the position that every confirmation gave.
import random

from program import append_until_killed, input_file, output_of
from samples import without_position


def numbered_lift(index):
    return b"Tower %d,#%d,%d,2027-01-06T08:30:00.000Z" % (index % 4, index // 4, index)


def test_kills():
    rng, confirmed = random.Random(1), set()
    sent = [numbered_lift(index) for index in range(100_000)]
    rng.shuffle(sent)
    file = input_file(sent)
    for _ in range(40):
        confirmed.update(append_until_killed(file, rng.choice([1, 5, 16]), confirmed, rng))

    answers = output_of("append", "site", "--writers", "500", input=file).splitlines()
    saved = output_of("read", "site").splitlines()
    assert sorted(answers) == sorted(saved) and confirmed <= set(saved)
    assert sorted(without_position(line) for line in saved) == sorted(sent)


def append_to_large_log(indexes, errors):
    file = input_file(map(numbered_lift, indexes))
    return output_of("append", "large", "--writers", "2000", input=file, errors=errors).splitlines()


def gaps_in_large_log():
    return output_of("gaps", "large", errors=b"").splitlines()


def test_two_million_lifts():
    first_answers = append_to_large_log((n for n in range(2_000_000) if n != 4001), errors=b"")
    complete = [b"Tower %d,0,499999," % crane for crane in range(4)]
    assert gaps_in_large_log() == [complete[0], complete[1] + b"1000", *complete[2:]]

    answers = append_to_large_log(range(2_000_000), errors=b"liftlog: repeats: 1999999\n")
    assert sorted(answers) == sorted(first_answers + [b"2000000," + numbered_lift(4001)])
    assert gaps_in_large_log() == complete


test_kills()
test_two_million_lifts()
