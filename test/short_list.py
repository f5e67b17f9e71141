#!/usr/bin/env python3
# Tests that the built program's `read` never passes off a short list as the whole record.
import fcntl
import os
import subprocess

PROGRAM = os.environ["PROGRAM"]
LOG = "site/lifts.log"
MARKS_SIZE = 8192


def lift(number):
    return b"Tower 1,%d,2027-01-06T08:30:00.000Z\n" % number


def numbered(first, last):
    return b"".join(b"%d,%s" % (n, lift(n)) for n in range(first, last + 1))


def run(command, lines=b""):
    done = subprocess.run([PROGRAM, command, "site"], input=lines, capture_output=True, timeout=60)
    return done.returncode, done.stdout, done.stderr


def contents():
    with open(LOG, "rb") as file:
        return file.read()


def overwrite(offset, data):
    with open(LOG, "r+b") as file:
        file.seek(offset)
        file.write(data)


# Makes a log of three confirmed lifts, and returns its marks from before the third.
def start_log():
    if os.path.exists(LOG):
        os.remove(LOG)
    assert run("append", lift(1) + lift(2)) == (0, numbered(1, 2), b"")
    earlier_marks = contents()[:MARKS_SIZE]
    assert run("append", lift(3)) == (0, numbered(3, 3), b"")
    return earlier_marks


def expect_short_list(last):
    before = contents()
    exit_code, shown, errors = run("read")
    assert (exit_code, shown) == (4, numbered(1, last)), (exit_code, shown, errors)
    assert b"lifts may be missing" in errors and b"run recover" in errors, errors
    assert contents() == before


def expect_recovery_to_find_all():
    assert run("recover")[:2] == (0, b"lifts in the log: 3\n")
    assert run("read") == (0, numbered(1, 3), b"")


def test_a_lost_mark():
    overwrite(0, start_log())
    expect_short_list(2)
    expect_recovery_to_find_all()


def test_a_damaged_mark():
    start_log()
    overwrite(10, bytes([contents()[10] ^ 1]))  # A run's first batch is marked in the first slot.
    expect_short_list(2)
    expect_recovery_to_find_all()


def test_another_program_is_no_writer():
    overwrite(0, start_log())
    for lock in (fcntl.flock, fcntl.lockf):
        for kind in (fcntl.LOCK_SH, fcntl.LOCK_EX):
            with open(LOG, "r+b") as file:
                lock(file, kind)
                exit_code, shown, _ = run("read")  # Opening the file here would drop a lockf.
                assert (exit_code, shown) == (4, numbered(1, 2)), (lock, kind, exit_code)


def test_work_in_progress():
    start_log()
    writer = subprocess.Popen(
        [PROGRAM, "append", "site"], stdin=subprocess.PIPE, stdout=subprocess.PIPE, bufsize=0
    )
    writer.stdin.write(lift(4))
    assert writer.stdout.readline() == numbered(4, 4)
    overwrite(len(contents()), b"half a batch")
    assert run("read") == (0, numbered(1, 4), b"")

    marks = contents()[:MARKS_SIZE]
    overwrite(0, b"torn")
    expect_short_list(3)
    overwrite(0, marks)

    writer.kill()
    writer.wait()
    expect_short_list(4)


test_a_lost_mark()
test_a_damaged_mark()
test_another_program_is_no_writer()
test_work_in_progress()
