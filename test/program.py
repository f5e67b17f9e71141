# Runs the built program for the scripts in this folder. Its input and output are bytes.
import os
import pathlib
import signal
import subprocess
import tempfile
import time
from subprocess import PIPE
from typing import NamedTuple

PROGRAM = os.environ["PROGRAM"]
TOP = os.getcwd()


class Result(NamedTuple):
    exit_code: int
    output: bytes
    errors: bytes


# Saves these lines as a file, and returns its path for `run`. The last has no line break.
def input_file(lines):
    path = pathlib.Path("input")
    path.write_bytes(b"\n".join(lines))
    return path


# Runs the program to its end. `input` is bytes for a pipe, or the path of a file.
def run(*arguments, input=b"", timeout=None):
    command, options = [PROGRAM, *arguments], {"capture_output": True, "timeout": timeout}
    if isinstance(input, pathlib.Path):
        with input.open("rb") as file:
            done = subprocess.run(command, stdin=file, **options)
    else:
        done = subprocess.run(command, input=input, **options)
    return Result(done.returncode, done.stdout, done.stderr)


# Returns the output of a run that has to end with this exit code, and with `errors` if that's given.
def output_of(*arguments, input=b"", exit_code=0, errors=None):
    result = run(*arguments, input=input)
    assert result.exit_code == exit_code, (arguments, result.exit_code, result.errors)
    assert errors is None or result.errors == errors, (arguments, result.errors)
    return result.output


def shell(commands, input=b""):
    done = subprocess.run(commands, shell=True, input=input, capture_output=True)
    return Result(done.returncode, done.stdout, done.stderr)


# Starts `append site` and leaves it running, inside the command `under` if there is one.
def start_append(*options, under=(), stdin=PIPE, stderr=None, bufsize=0):
    command = [*under, PROGRAM, "append", "site", *options]
    return subprocess.Popen(command, stdin=stdin, stdout=PIPE, stderr=stderr, bufsize=bufsize)


# Appends a file, and kills the program soon after its first answer that isn't in `confirmed`.
# Returns the whole lines that it printed from that one on.
def append_until_killed(path, writers, confirmed, rng):
    with path.open("rb") as file:
        writer = start_append("--writers", str(writers), stdin=file, bufsize=-1)

    while (answer := writer.stdout.readline()).rstrip() in confirmed:
        pass

    # Nobody reads the pipe meanwhile, so the program can't finish before it's killed.
    time.sleep(rng.uniform(0, 0.005))
    writer.kill()
    printed = answer + writer.stdout.read()
    assert writer.wait() == -signal.SIGKILL
    return printed.split(b"\n")[:-1]


def enter_new_folder():
    os.chdir(tempfile.mkdtemp(dir=TOP))
