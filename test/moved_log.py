#!/usr/bin/env python3
# Moves the log while the built program has it open. No lift may be confirmed where `read` won't look.
import fcntl
import pathlib
import subprocess
import termios
import time

from program import enter_new_folder, output_of, shell, start_append
from samples import lift, shown


def change_files(commands):
    assert shell(commands).exit_code == 0, commands


def every_file():
    return {path: path.read_bytes() for path in pathlib.Path().rglob("*") if path.is_file()}


# In a new folder, makes a log of two lifts and a backup, and returns a writer that has the log open.
def start_writer():
    enter_new_folder()
    assert output_of("append", "site", input=lift(1) + lift(2)) == shown(1, 2)
    change_files("cp site/lifts.log backup")
    writer = start_append(stderr=subprocess.STDOUT)

    # It takes no input until it has opened the log, so wait for it to take a blank line.
    writer.stdin.write(b"\n")
    while any(fcntl.ioctl(writer.stdin, termios.FIONREAD, bytes(4))):
        assert writer.poll() is None
        time.sleep(0.001)
    return writer


def send(writer, number):
    writer.stdin.write(lift(number))
    return writer.stdout.readline()


def expect_refusal(writer):
    before = every_file()
    answer = send(writer, 90)
    assert answer == b"liftlog: line 2: not saved: the log was moved or replaced\n", answer
    assert every_file() == before


def expect_exit(writer, exit_code, last_words):
    printed, _ = writer.communicate(timeout=60)
    assert (writer.returncode, printed) == (exit_code, last_words), (writer.returncode, printed)


def test_a_backup_in_its_place(move):
    writer = start_writer()
    change_files(f"{move} && mkdir -p site && cp backup site/lifts.log")
    expect_refusal(writer)
    expect_exit(writer, 1, b"liftlog: lines not confirmed: 1\n")
    assert output_of("read", "site") == shown(1, 2)
    assert output_of("append", "site", input=lift(3)) == shown(3, 3)


def test_moving_it_back(name):
    writer = start_writer()
    change_files(f"mv {name} away")
    expect_refusal(writer)
    change_files(f"mv away {name}")
    assert send(writer, 91).endswith(b"not saved: the log is blocked until recovery has run\n")
    expect_exit(writer, 1, b"liftlog: lines not confirmed: 2\n")
    assert output_of("read", "site") == shown(1, 2)


def test_away_and_back_between_batches(name):
    writer = start_writer()
    assert send(writer, 3) == shown(3, 3)
    change_files(f"mv {name} away && mv away {name}")
    assert send(writer, 4) == shown(4, 4)
    expect_exit(writer, 0, b"")
    assert output_of("read", "site") == shown(1, 4)


def test_ending_after(change, exit_code, last_words):
    writer = start_writer()
    assert send(writer, 3) == shown(3, 3)
    change_files(change)
    expect_exit(writer, exit_code, last_words)


for removal in ("rm -r site", "rm site/lifts.log", "mv backup site/lifts.log"):
    test_ending_after(removal, 2, b"liftlog: the log was removed or replaced\n")
test_ending_after("mv site old", 0, b"")
for move in ("mv site/lifts.log site/old.log", "mv site old", "rm site/lifts.log", "rm -r site"):
    test_a_backup_in_its_place(move)
for name in ("site/lifts.log", "site"):
    test_moving_it_back(name)
    test_away_and_back_between_batches(name)
