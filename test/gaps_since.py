#!/usr/bin/env python3
# Runs `gaps --since` on two million lifts, of which some were lost and some have a wrong time.
import random
from datetime import datetime, timedelta

from program import output_of

LIFTS_PER_CRANE = 225_000


def time_at(minute):
    return (datetime(2027, 1, 6) + timedelta(minutes=minute)).isoformat() + "Z"


def gaps(*options):
    return output_of("gaps", "site", *options, errors=b"").decode().splitlines()


# Returns the minute of each of a crane's lifts that arrived, by its number.
def arrivals(rng):
    return {
        number: number - (5000 if rng.random() < 0.01 else 0)
        for number in range(LIFTS_PER_CRANE)
        if rng.random() >= 0.005
    }


def parse(line):
    crane, lowest, highest, missing = line.split(",")
    runs = [gap.split("-") for gap in missing.split()]
    numbers = [number for run in runs for number in range(int(run[0]), int(run[-1]) + 1)]
    return crane, int(lowest), int(highest), numbers


def expected_report(cranes, since):
    for crane, lifts in cranes.items():
        if recent := [number for number, minute in lifts.items() if minute >= since]:
            lowest, highest = min(recent), max(recent)
            missing = [number for number in range(lowest, highest) if number not in lifts]
            yield crane, lowest, highest, missing


cranes = {f"Tower {index}": arrivals(random.Random(index)) for index in range(9)}
lines = [
    f"{crane},#{number},500,{time_at(minute)}\n"
    for crane, lifts in cranes.items()
    for number, minute in lifts.items()
]
output_of("append", "site", "--writers", "2000", input="".join(lines).encode(), errors=b"")

assert gaps("--since", time_at(-5001)) == gaps()
for since in [0, LIFTS_PER_CRANE - 1440, LIFTS_PER_CRANE - 1, LIFTS_PER_CRANE]:
    report = gaps("--since", time_at(since))
    assert [parse(line) for line in report] == list(expected_report(cranes, since))
