#!/usr/bin/env python3
# Takes damaged logs through the steps after damage, just as README.md prints them.
import os
import pathlib
import re
import shutil

from log_file import HEADER_SIZE, LOG, batches_in, renew_checksums
from program import PROGRAM, run, shell
from readme import blocks_under, enter_new_project
from samples import with_positions

[STEPS] = blocks_under("### After damage")
CALLS = pathlib.Path("tmp/calls")  # has a line for each call of a stand-in
BYTE_ORDER_MARK = b"\xef\xbb\xbf"


def lift(number):
    return b"Tower 1,#%d,2500,2027-01-06T08:30:00.%06dZ\n" % (number, number)


def append_in_order(lines):
    return run("append", "site", "-w", "1", input=b"".join(lines))


# Sends the lifts, a batch for each, and damages the first of `lost`. Returns the file's bytes.
def send_and_damage(intact, lost):
    assert append_in_order(intact).exit_code == 0
    intact_size = LOG.stat().st_size
    assert append_in_order(lost).exit_code == 0
    damaged = bytearray(LOG.read_bytes())
    damaged[intact_size + HEADER_SIZE + 6] ^= 1
    LOG.write_bytes(damaged)
    return damaged


def kept_logs():
    return [path.read_bytes() for path in sorted(pathlib.Path().glob("site.damaged*/lifts.log"))]


def test_rebuilding_and_sending_again():
    enter_new_project()
    intact = [b"Old " + lift(1), lift(2), b"Crawler,800,2027-01-06T08:31:00.000Z\n", lift(1)]
    damaged = send_and_damage(intact, [lift(4), lift(3)])
    assert run("append", "site", input=lift(1))[:2] == (3, b"")
    assert run("gaps", "site")[:2] == (3, b"")

    exit_code, copied, errors = shell(STEPS)
    assert (exit_code, copied) == (0, with_positions(intact)) and b"damaged after position 4" in errors

    saved = with_positions([*intact, lift(3), lift(4)])
    answers = append_in_order([lift(1), lift(2), lift(3), lift(4)])
    lines = saved.splitlines(keepends=True)
    assert answers == (0, lines[3] + lines[1] + lines[4] + lines[5], b"liftlog: repeats: 2\n")
    assert run("read", "site") == (0, saved, b"")
    assert run("gaps", "site") == (0, b"Old Tower 1,1,1,\nTower 1,1,4,\n", b"")
    assert kept_logs() == [damaged]


def test_rebuilding_again_and_again():
    enter_new_project()
    intact, damaged = [], []
    for number in (10, 20, 30):
        intact += [lift(number), lift(number + 1)]
        damaged.append(send_and_damage(intact[-2:], [lift(number + 2)]))
        assert shell(STEPS).exit_code == 0
        assert run("read", "site") == (0, with_positions(intact), b"")
        assert kept_logs() == damaged


# Leaves a damaged log with names as earlier versions saved them: a byte-order mark for each ???.
def start_with_byte_order_marks(intact):
    enter_new_project()
    log = send_and_damage(intact, [lift(9)]).replace(b"???", BYTE_ORDER_MARK)
    for start, end in list(batches_in(log))[: len(intact)]:
        renew_checksums(log, start, end)
    LOG.write_bytes(log)
    shown = with_positions([line.replace(b"???", BYTE_ORDER_MARK) for line in intact])
    assert run("read", "site")[:2] == (3, shown)
    return log


def test_names_with_byte_order_marks_join_the_plain_ones():
    start_with_byte_order_marks([b"???" + lift(1), lift(2), b"???" + lift(2), lift(3)])
    assert shell(STEPS).exit_code == 0
    assert run("read", "site") == (0, with_positions([lift(1), lift(2), lift(3)]), b"")


def test_names_with_byte_order_marks_that_are_refused():
    conflict, nameless = lift(1).replace(b"2500", b"7"), lift(2).removeprefix(b"Tower 1")
    damaged = start_with_byte_order_marks([lift(1), b"???" + conflict, b"???" + nameless, lift(3)])
    exit_code, _, errors = shell(STEPS)
    assert exit_code != 0 and b"line 2: not saved" in errors and b"line 3: not saved" in errors
    assert LOG.read_bytes() == damaged

    last_two_lines = "".join(STEPS.splitlines(keepends=True)[-2:])
    assert shell(STEPS + last_two_lines).exit_code == 0 and kept_logs() == [damaged]
    assert run("read", "site") == (0, with_positions([lift(1), lift(3)]), b"")


def every_file():
    return {path: path.read_bytes() for path in pathlib.Path().glob("site*/**/*") if path.is_file()}


# Leaves a damaged log beside some earlier folders, and returns the lifts before its damage.
def start_among_earlier_folders():
    enter_new_project()
    for number, name in enumerate(["site.damaged", "site.damaged.1", "site.damaged.3"]):
        send_and_damage([lift(number)], [lift(9)])
        os.rename("site", name)
    intact = [lift(10), lift(11)]
    send_and_damage(intact, [lift(12)])
    return intact


# Runs the steps with a stand-in for one of their programs. Its call with the number `failing_call`
# exits with this code and does nothing, and the others go through.
def run_steps_with_stand_in(program, failing_call=0, exit_code=0):
    real = PROGRAM if program == "main" else shutil.which(program)
    stand_in = pathlib.Path("tmp", program)
    stand_in.unlink(missing_ok=True)
    stand_in.write_text(f"""#!/bin/sh
        echo >> {CALLS}
        [ $(wc -l < {CALLS}) = {failing_call} ] && exit {exit_code}
        exec '{real}' "$@"
    """)
    stand_in.chmod(0o755)
    CALLS.touch()
    return shell(f'PATH="$PWD/tmp:$PATH"\n{STEPS}')


def count_calls():
    return CALLS.read_text().count("\n")


# Nothing is lost, and no log that lacks an intact lift is left for the consoles to add to.
def expect_nothing_lost(before, intact, is_finished):
    earlier = dict(before)
    damaged = earlier.pop(LOG)
    assert earlier.items() <= every_file().items() and damaged in every_file().values()
    if is_finished or (LOG.exists() and LOG.read_bytes() != damaged):
        assert run("read", "site") == (0, with_positions(intact), b"")


def test_a_failing_call(program, call, exit_code):
    intact = start_among_earlier_folders()
    before = every_file()
    steps = run_steps_with_stand_in(program, call, exit_code)
    assert count_calls() >= call and steps.exit_code != 0 and steps.errors, (program, call, steps)
    expect_nothing_lost(before, intact, is_finished=False)


# The steps are first run with no failure, to see how often they call the program.
def test_each_call_of(program):
    intact = start_among_earlier_folders()
    before = every_file()
    steps = run_steps_with_stand_in(program)
    assert steps.exit_code == 0 and steps.errors, (program, steps)
    expect_nothing_lost(before, intact, is_finished=True)

    for call in range(1, count_calls() + 1):
        for exit_code in (1, 2, 101):
            test_a_failing_call(program, call, exit_code)


def test_a_log_that_is_not_damaged(change, read_exit_code):
    start_among_earlier_folders()
    assert shell(f"rm -r site && tmp/main append site && {change}", lift(20)).exit_code == 0
    assert run("read", "site").exit_code == read_exit_code
    before = every_file()
    exit_code, _, errors = shell(STEPS)
    assert exit_code != 0 and errors and every_file() == before


test_rebuilding_and_sending_again()
test_rebuilding_again_and_again()
test_names_with_byte_order_marks_join_the_plain_ones()
test_names_with_byte_order_marks_that_are_refused()

for program in ["main", *filter(shutil.which, sorted(set(re.findall(r"[a-z]+", STEPS))))]:
    test_each_call_of(program)

test_a_log_that_is_not_damaged("true", 0)
test_a_log_that_is_not_damaged("rm -r site", 2)
test_a_log_that_is_not_damaged("rm site/lifts.log", 2)
test_a_log_that_is_not_damaged("printf torn >> site/lifts.log", 4)
