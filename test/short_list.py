#!/usr/bin/env python3
# Tests that the built program's `read` never passes off a short list as the whole record.
import fcntl

from log_file import FIRST_BATCH_OFFSET, LOG, overwrite
from program import run, start_append
from samples import lift, shown


# No command may wait for another's lock.
def run_briefly(command, input=b""):
    return run(command, "site", input=input, timeout=60)


# Makes a log of three confirmed lifts, and returns its marks from before the third.
def start_log():
    LOG.unlink(missing_ok=True)
    assert run_briefly("append", lift(1) + lift(2)) == (0, shown(1, 2), b"")
    earlier_marks = LOG.read_bytes()[:FIRST_BATCH_OFFSET]
    assert run_briefly("append", lift(3)) == (0, shown(3, 3), b"")
    return earlier_marks


def expect_short_list(last):
    before = LOG.read_bytes()
    exit_code, output, errors = run_briefly("read")
    assert (exit_code, output) == (4, shown(1, last)), (exit_code, output, errors)
    assert b"lifts may be missing" in errors and b"run recover" in errors, errors
    assert LOG.read_bytes() == before


def expect_recovery_to_find_all():
    assert run_briefly("recover")[:2] == (0, b"lifts in the log: 3\n")
    assert run_briefly("read") == (0, shown(1, 3), b"")


def test_a_lost_mark():
    overwrite(0, start_log())
    expect_short_list(2)
    expect_recovery_to_find_all()


def test_a_damaged_mark():
    start_log()

    # A run's first batch is marked in the first slot.
    overwrite(10, bytes([LOG.read_bytes()[10] ^ 1]))
    expect_short_list(2)
    expect_recovery_to_find_all()


def test_another_program_is_no_writer():
    overwrite(0, start_log())
    for lock in (fcntl.flock, fcntl.lockf):
        for kind in (fcntl.LOCK_SH, fcntl.LOCK_EX):
            with open(LOG, "r+b") as file:
                lock(file, kind)

                # Opening the file again, as `expect_short_list` does, would drop a lockf.
                exit_code, output, _ = run_briefly("read")
                assert (exit_code, output) == (4, shown(1, 2)), (lock, kind, exit_code)


def test_work_in_progress():
    start_log()
    writer = start_append()
    writer.stdin.write(lift(4))
    assert writer.stdout.readline() == shown(4, 4)
    overwrite(len(LOG.read_bytes()), b"half a batch")
    assert run_briefly("read") == (0, shown(1, 4), b"")

    marks = LOG.read_bytes()[:FIRST_BATCH_OFFSET]
    overwrite(0, b"torn")
    expect_short_list(3)
    overwrite(0, marks)

    writer.kill()
    writer.wait()
    expect_short_list(4)


test_a_lost_mark()
test_a_damaged_mark()
test_another_program_is_no_writer()
test_work_in_progress()
