#!/usr/bin/env python3
# Takes a damaged log through README.md's steps, on the built program.
import os
import pathlib
import subprocess


def shell(commands, lines=()):
    done = subprocess.run(commands, shell=True, input=b"".join(lines), capture_output=True)
    return done.returncode, done.stdout.splitlines(keepends=True), done.stderr


def lift(number):
    return b"Tower 1,#%d,2500,2027-01-06T08:30:00.%06dZ\n" % (number, number)


def with_positions(lines):
    return [b"%d,%s" % pair for pair in enumerate(lines, start=1)]


# The first name begins with a byte-order mark, which the input's first line would lose.
intact = [b"\xef\xbb\xbf" + lift(1), lift(2), b"Crawler,800,2027-01-06T08:31:00.000Z\n", lift(1)]
log = pathlib.Path("site/lifts.log")
assert shell('"$PROGRAM" append site -w 1', [b"\n", *intact]) == (0, with_positions(intact), b"")
intact_size = log.stat().st_size
assert shell('"$PROGRAM" append site -w 1', [lift(4), lift(3)])[0] == 0

damaged = bytearray(log.read_bytes())
damaged[intact_size + 30] ^= 1
log.write_bytes(damaged)
assert shell('"$PROGRAM" append site', [lift(1)])[:2] == (3, [])
assert shell('"$PROGRAM" gaps site')[:2] == (3, [])

exit_code, copied, errors = shell("""
    mv site site.damaged
    (echo; "$PROGRAM" read site.damaged | cut -d, -f2-) | "$PROGRAM" append site --writers 1
""")
assert (exit_code, copied) == (0, with_positions(intact)) and b"damaged after position 4" in errors

saved = with_positions([*intact, lift(3), lift(4)])
answers = shell('"$PROGRAM" append site -w 1', [lift(1), lift(2), lift(3), lift(4)])
assert answers == (0, [saved[3], saved[1], saved[4], saved[5]], b"liftlog: repeats: 2\n")
assert shell('"$PROGRAM" read site') == (0, saved, b"")
assert shell('"$PROGRAM" gaps site') == (0, [b"Tower 1,1,4,\n", b"\xef\xbb\xbfTower 1,1,1,\n"], b"")
assert pathlib.Path("site.damaged/lifts.log").read_bytes() == damaged
