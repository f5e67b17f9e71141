#!/usr/bin/env python3
# Gives the built program a log that was written by the last version whose lifts had no numbers.
import os
import pathlib

from log_file import BLOCK_SIZE, LOG
from program import output_of, run
from samples import with_positions

MARKS = [
    "4c4946544c4f47317420000000000000030000000000000045842dcb",
    "4c4946544c4f4731482000000000000002000000000000006f039af7",
]
BATCHES = (
    "00000000000000003000000000000000e27df5ab7758c671"
    "a203ad4212a1a0f81e00f24f8762640647546f776572203119c4091e0179e38a626406494b72616e2053c3bc64192003"
    "020000000000000014000000000000004760acd45c60b4d9"
    "a103ad4212a1a0f81e00fde7d363640642233305"
)
MARK_BLOCKS = b"".join(bytes.fromhex(mark).ljust(BLOCK_SIZE, b"\0") for mark in MARKS)
OLD_LOG = MARK_BLOCKS + bytes.fromhex(BATCHES)

OLD_LIFTS = [
    b"Tower 1,2500,2027-01-06T08:30:00.000Z\n",
    "Kran Süd,800,2027-01-06T08:31:00.000001Z\n".encode(),
    b"#3,5,2027-01-06T10:03:00.000Z\n",
]
NEW_LIFT = b"Tower 1,#1,2500,2027-01-06T08:30:00.000Z\n"


def test_it_keeps_its_positions_and_takes_numbered_lifts():
    os.mkdir("site")
    LOG.write_bytes(OLD_LOG)
    old, new = with_positions(OLD_LIFTS), b"4," + NEW_LIFT
    assert run("read", "site") == (0, old, b"")
    assert run("gaps", "site") == (0, b"", b"")
    assert run("append", "site", input=NEW_LIFT) == (0, new, b"")
    assert run("append", "site", input=NEW_LIFT) == (0, new, b"liftlog: repeats: 1\n")
    assert run("read", "site") == (0, old + new, b"")
    assert run("gaps", "site") == (0, b"Tower 1,1,1,\n", b"")


def test_a_log_without_numbers_has_the_same_bytes():
    output_of("append", "new", input=OLD_LIFTS[0] + OLD_LIFTS[1])
    output_of("append", "new", input=OLD_LIFTS[2])
    assert pathlib.Path("new/lifts.log").read_bytes() == OLD_LOG


test_it_keeps_its_positions_and_takes_numbered_lifts()
test_a_log_without_numbers_has_the_same_bytes()
