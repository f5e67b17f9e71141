#!/usr/bin/env python3
# Sends numbered lifts to the built program more than once. Each has to be in the log just once, at
# the position that every confirmation gave.
import os
import random
import signal
import subprocess
import time

PROGRAM = os.environ["PROGRAM"]


def lift(index):
    return b"Tower %d,#%d,%d,2027-01-06T08:30:00.000Z" % (index % 4, index // 4, index)


def write_input(lines):
    with open("input", "wb") as file:
        file.write(b"\n".join(lines))


def run(*arguments):
    with open("input") as file:
        done = subprocess.run([PROGRAM, *arguments], stdin=file, capture_output=True, check=True)
    return done.stdout.splitlines(), done.stderr


# Kills the program soon after it has confirmed a lift that wasn't confirmed before.
def append_until_killed(confirmed, rng):
    with open("input") as file:
        command = [PROGRAM, "append", "site", "--writers", rng.choice(["1", "5", "16"])]
        writer = subprocess.Popen(command, stdin=file, stdout=subprocess.PIPE)

    while (answer := writer.stdout.readline()).rstrip() in confirmed:
        pass

    # Nobody reads the pipe meanwhile, so the program can't finish before it's killed.
    time.sleep(rng.uniform(0, 0.005))
    writer.kill()
    printed = answer + writer.stdout.read()
    assert writer.wait() == -signal.SIGKILL
    return printed.split(b"\n")[:-1]


def test_kills():
    rng, confirmed = random.Random(1), set()
    sent = [lift(index) for index in range(100_000)]
    rng.shuffle(sent)
    write_input(sent)
    for _ in range(40):
        confirmed.update(append_until_killed(confirmed, rng))

    answers, _ = run("append", "site", "--writers", "500")
    saved, _ = run("read", "site")
    assert sorted(answers) == sorted(saved) and confirmed <= set(saved)
    assert sorted(line.partition(b",")[2] for line in saved) == sorted(sent)


def test_two_million_lifts():
    write_input(lift(index) for index in range(2_000_000) if index != 4001)
    first_answers, errors = run("append", "large", "--writers", "2000")
    assert errors == b""
    complete = [b"Tower %d,0,499999," % crane for crane in range(4)]
    assert run("gaps", "large") == ([complete[0], complete[1] + b"1000", *complete[2:]], b"")

    write_input(lift(index) for index in range(2_000_000))
    answers, errors = run("append", "large", "--writers", "2000")
    assert errors == b"liftlog: repeats: 1999999\n"
    assert sorted(answers) == sorted(first_answers + [b"2000000," + lift(4001)])
    assert run("gaps", "large") == (complete, b"")


test_kills()
test_two_million_lifts()
