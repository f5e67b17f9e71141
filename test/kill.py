#!/usr/bin/env python3
# Kills the built program again and again while 16 writers are at work on one log. Every lift that
# it confirmed has to be there afterward, both before recovery and after it.
import os
import random
import signal
import struct
import subprocess
import time

PROGRAM = os.environ["PROGRAM"]


def output_of(command):
    return subprocess.run([PROGRAM, command, "site"], capture_output=True, check=True).stdout


# A kill may leave bytes past the mark, and `read` has to say so just then.
def read_unrecovered():
    with open("site/lifts.log", "rb") as file:
        log = file.read()
    marked_size = max(struct.unpack_from("<Q", log, slot + 8)[0] for slot in (0, 4096))
    done = subprocess.run([PROGRAM, "read", "site"], capture_output=True)
    assert done.returncode == (4 if len(log) > marked_size else 0), done.stderr
    return done.stdout


def append_until_killed(crane, rng):
    with open("input", "w") as file:
        file.writelines(f"{crane},{n},2027-01-06T08:30:00Z\n" for n in range(50_000))
    with open("input") as file:
        writer = subprocess.Popen(
            [PROGRAM, "append", "site", "--writers", "16"], stdin=file, stdout=subprocess.PIPE
        )

    # Nobody reads the pipe meanwhile, so the program can't finish before it's killed.
    printed = writer.stdout.readline()
    time.sleep(rng.uniform(0, 0.005))
    writer.kill()
    printed += writer.stdout.read()
    assert writer.wait() == -signal.SIGKILL
    return printed.split(b"\n")[:-1]


rng = random.Random(1)
confirmed = set()
for run in range(40):
    answers = append_until_killed(f"Tower {run}", rng)
    assert answers
    confirmed.update(answers)
    assert confirmed <= set(read_unrecovered().splitlines())

report = output_of("recover")
saved = output_of("read").splitlines()
assert report == b"lifts in the log: %d\n" % len(saved)
assert confirmed <= set(saved)
assert [int(line.partition(b",")[0]) for line in saved] == list(range(1, len(saved) + 1))
assert len({line.partition(b",")[2] for line in saved}) == len(saved)
assert os.listdir("site") == ["lifts.log"]
