#!/usr/bin/env python3
# Runs the built program under strace, to see the order of its real writes, syncs and answers, and
# to make them fail. A kill can't show a missing sync, since the system keeps what was written.
import os
import re
import shutil
import signal
import subprocess
import time
from dataclasses import dataclass

from log_file import FIRST_BATCH_OFFSET, LOG, MARK_OFFSETS, decode_header, decode_mark, overwrite
from program import PROGRAM, input_file, output_of, start_append
from samples import without_position

TRACED = "/^(p?write.*|f(data)?sync|ftruncate.*|rename.*)$"

# What recovery does to a sound log, and to one that it has to copy.
RECOVERY = "sync_folder cut sync mark sync mark sync "
RECOVERY_BY_COPY = f"(write_copy )+sync_copy rename {RECOVERY}"


@dataclass
class Call:
    step: str  # a word from `name_step`
    began: int  # the lines of the trace at which it began and ended
    ended: int
    failed: bool  # or was interrupted by a kill
    data: bytes
    offset: int  # where it wrote or cut


@dataclass
class Run:
    exit_code: int
    answers: list
    errors: list
    calls: list

    # The calls on the log and its folder, each followed by a space, with ! after one that failed.
    def steps(self):
        return "".join(f"{c.step}{'!' * c.failed} " for c in self.calls if c.step != "answer")


def from_hex(text):
    return bytes.fromhex(text.replace("\\x", ""))


def name_step(name, path, offset):
    kind = "sync" if "sync" in name else "cut" if "truncate" in name else "write"
    if name.startswith("rename"):
        return "rename"
    if path == "answers":
        return "answer"
    if path == str(LOG) and kind == "write":
        return "batch" if offset >= FIRST_BATCH_OFFSET else "mark"
    if path == str(LOG):
        return kind
    if path == "site":
        return f"{kind}_folder"
    return f"{kind}_copy" if path.startswith("site/") else None


def parse_trace(lines):
    calls, unfinished = [], {}
    for number, line in enumerate(lines):
        thread, text = line.split(maxsplit=1)
        began = number
        if text.endswith(" <unfinished ...>"):
            unfinished[thread] = (number, text.removesuffix(" <unfinished ...>"))
            continue
        if text.startswith("<..."):
            began, first_half = unfinished.pop(thread)
            text = first_half + text.partition("resumed>")[2]
        if text.startswith(("+++", "---")):
            continue

        # If a kill catches a thread as it enters a call, strace can't say which, and it never runs.
        parts = re.fullmatch(r"(\w+)\(\w+<(.*?)>(.*)\) += (.*)", text)
        if not parts:
            assert text.startswith("???(") or "= ?" in text, text
            continue

        name, file, rest, result = parts.groups()
        quoted, last_number = re.search(r'"(.*?)"', rest), re.search(r", (\d+)$", rest)
        offset = int(last_number[1]) if last_number else None
        step = name_step(name, os.path.relpath(from_hex(file).decode()), offset)
        if step:
            data = from_hex(quoted[1]) if quoted else b""
            calls.append(Call(step, began, number, not result[0].isdigit(), data, offset))
    return calls


def run_traced(arguments, lines=(), options=()):
    strace = ["strace", "-f", "-y", "-xx", "-s", "1000000", "-o", "trace", "-e", f"trace={TRACED}"]
    file = input_file([*lines, b""])  # With its line break, the last line needn't wait for a read.
    with file.open() as stdin, open("answers", "w") as stdout:
        done = subprocess.run(
            [*strace, *options, PROGRAM, *arguments],
            stdin=stdin,
            stdout=stdout,
            stderr=subprocess.PIPE,
            timeout=60,
        )
    with open("answers", "rb") as answers, open("trace") as trace:
        calls = parse_trace(trace.read().splitlines())

        # Whatever fails, the user hears only the program's own words, and none of its runtime's.
        for line in done.stderr.splitlines():
            assert line.startswith((b"liftlog: ", b"strace: ")), (options, line)
        return Run(done.returncode, answers.read().splitlines(), done.stderr.splitlines(), calls)


def saved_lifts(exit_code=0):
    return output_of("read", "site", exit_code=exit_code).splitlines()


# Each lift has a crane of its own, so that its name shows which write it was in.
def lifts(first, last):
    return [b"Crane-%04d,%d,2027-01-06T08:30:00.000Z" % (n, n) for n in range(first, last + 1)]


# Makes a new log with a few lifts, and returns their answers.
def start_log():
    shutil.rmtree("site", ignore_errors=True)
    sent = b"\n".join(lifts(9001, 9003))
    return output_of("append", "site", "--writers", "1", input=sent).splitlines()


def first_after(run, step, earlier):
    return next(c for c in run.calls if c.step == step and c.began > earlier.ended)


# Each answer has to follow the write of its own lift, a good sync, and a mark that covers it.
def expect_answers_follow_syncs(run):
    writes = [c for c in run.calls if c.step == "answer"]
    for answer in writes:
        for line in answer.data.splitlines():
            position, crane = line.split(b",")[:2]
            [batch] = [c for c in run.calls if c.step == "batch" and crane in c.data]
            sync = first_after(run, "sync", batch)
            mark = first_after(run, "mark", sync)
            assert not (batch.failed or sync.failed or mark.failed), line
            assert mark.ended < answer.began, line

            lifts_before, _ = decode_header(batch.data)
            end, lift_count = decode_mark(mark.data)
            assert end == batch.offset + len(batch.data), line
            assert lifts_before < int(position) <= lift_count, line

    # Nothing was printed that the trace didn't show. A write that a kill interrupted has no result,
    # and may or may not have got out.
    finished = b"".join(c.data for c in writes if not c.failed)
    attempted = b"".join(c.data for c in writes)
    assert run.answers in (finished.splitlines(), attempted.splitlines())


def expect_steps(run, pattern):
    assert re.fullmatch(pattern, run.steps()), f"expected {pattern}, but got {run.steps()}"


def test_the_order_of_a_commit(writers):
    earlier = start_log()
    run = run_traced(["append", "site", "--writers", str(writers)], lifts(1, 200))
    assert run.exit_code == 0 and len(run.answers) == 200
    expect_steps(run, f"{RECOVERY}(batch sync mark )+sync ")
    expect_answers_follow_syncs(run)
    assert sorted(saved_lifts()) == sorted(earlier + run.answers)

    # Recovery leaves the same mark in both slots, and the commits then take them in turn.
    slots = [c.offset for c in run.calls if c.step == "mark"]
    assert sorted(slots[:2]) == MARK_OFFSETS
    assert slots[2:] == [MARK_OFFSETS[n % 2] for n in range(len(slots) - 2)]


def spoil_the_later_mark():
    overwrite(MARK_OFFSETS[0], b"torn")


def test_the_order_of_a_recovery():
    earlier = start_log()
    spoil_the_later_mark()
    run = run_traced(["recover", "site"])
    assert run.exit_code == 0 and b"liftlog: lifts kept from after the last mark: 1" in run.errors
    expect_steps(run, RECOVERY_BY_COPY)
    assert saved_lifts() == earlier
    expect_steps(run_traced(["read", "site"]), "")


# Appends lines while some calls on the log fail. strace counts each thread's calls separately.
def append_with_faults(writers, *faults, lines):
    options = ["-P", os.path.abspath(LOG), "-P", os.path.abspath("answers")]
    options += [f"--inject={fault}" for fault in faults]
    return run_traced(["append", "site", "--writers", str(writers)], lines, options)


def test_a_failed_commit(writers, faults, last_steps, is_cut_off):
    earlier = start_log()
    run = append_with_faults(writers, *faults, lines=lifts(1, 200))
    expect_steps(run, f"cut sync mark sync mark sync (batch sync mark )+{last_steps}")
    expect_answers_follow_syncs(run)

    # Everyone in the failed batch hears why, and everyone after them is refused.
    failed_batch = [c for c in run.calls if c.step == "batch"][-1]
    confirmed = {without_position(answer) for answer in run.answers}
    in_batch, expected_errors = [], []
    for number, lift in enumerate(lifts(1, 200), start=1):
        if lift.partition(b",")[0] in failed_batch.data:
            in_batch.append(lift)
            verdict = b"not saved" if is_cut_off else b"not confirmed, but may have been saved"
            reason = verdict + b': "site/lifts.log": the system reported an error'
        elif lift in confirmed:
            continue
        else:
            reason = b"not saved: the log is blocked until recovery has run"
        expected_errors.append(b"liftlog: line %d: %s" % (number, reason))
    assert in_batch and len(in_batch) < len(expected_errors) == 200 - len(run.answers)
    expected_errors.append(b"liftlog: lines not confirmed: %d" % len(expected_errors))
    assert sorted(run.errors) == sorted(expected_errors), set(run.errors) ^ set(expected_errors)
    assert run.exit_code == 1
    shown = saved_lifts(exit_code=0 if is_cut_off else 4)
    assert sorted(shown) == sorted(earlier + run.answers)

    # A batch that wasn't cut off is whole here, so it's kept, but only by way of a new file.
    later = run_traced(["append", "site"], lifts(99, 99))
    expect_steps(later, f"{RECOVERY if is_cut_off else RECOVERY_BY_COPY}batch sync mark sync ")
    saved = saved_lifts()
    kept = [without_position(line) for line in saved[len(earlier + run.answers) : -1]]
    assert sorted(kept) == ([] if is_cut_off else in_batch)
    assert later.exit_code == 0 and later.answers == saved[-1:]


# The writer goes on with the very handle that the copy was written through.
def test_a_failed_commit_to_a_copy():
    earlier = start_log()
    spoil_the_later_mark()
    run = append_with_faults(1, FAILED_SYNC, lines=lifts(1, 200))
    assert run.exit_code == 1 and run.steps().endswith("batch sync! cut sync "), run.steps()
    assert saved_lifts() == earlier + run.answers


# Fails each call of this kind in turn, or kills the program at it, until a run has no more of them.
# Returns the steps of each run.
def test_an_interrupted_append(call, fault, lift_count=4):
    tried = []
    for number in range(1, 100):
        earlier = start_log()
        spoil_the_later_mark()
        options = [f"--inject={call}:{fault}:when={number}"]
        run = run_traced(["append", "site", "--writers", "2"], lifts(1, lift_count), options)
        tried.append(run.steps())
        expect_answers_follow_syncs(run)
        if "!" in run.steps():
            assert run.exit_code != 0, run.steps()
            assert "batch" not in run.steps().partition("!")[2], run.steps()

        output_of("recover", "site")
        saved = saved_lifts()
        assert saved[: len(earlier)] == earlier and set(run.answers) <= set(saved)
        if run.exit_code == 0:
            assert number > 1 and len(run.answers) == lift_count
            return tried
    raise AssertionError(f"{call} never stopped failing")


def numbered_lift(number, load):
    return b"Crane-%04d,#%d,%d,2027-01-06T08:30:00.000Z" % (number, number, load)


# Each number is sent three times in a row: a lift, its repeat and a conflict.
def copies(count):
    return [numbered_lift(n, load) for n in range(count) for load in (500, 500, 600)]


def test_copies_in_one_batch():
    earlier = start_log()
    run = run_traced(["append", "site", "--writers", "8"], copies(1))
    expect_steps(run, f"{RECOVERY}batch sync mark sync ")
    expect_answers_follow_syncs(run)
    assert run.exit_code == 1 and run.answers == [b"4," + numbered_lift(0, 500)] * 2
    assert run.errors == [
        b"liftlog: line 3: not saved: conflicts with position 4",
        b"liftlog: repeats: 1",
        b"liftlog: lines not confirmed: 1",
    ]
    assert saved_lifts() == earlier + run.answers[:1]


def test_copies_in_a_failed_batch(faults, is_cut_off):
    earlier, sent = start_log(), copies(40)
    run = append_with_faults(3, *faults, lines=sent)
    expect_answers_follow_syncs(run)

    # Each batch is the three copies of one number, and all of the last batch's hear its failure.
    number = run.steps().count("batch") - 1
    verdict = b"not saved" if is_cut_off else b"not confirmed, but may have been saved"
    for line in range(3 * number + 1, 3 * number + 4):
        reason = b'%s: "site/lifts.log": the system reported an error' % verdict
        assert b"liftlog: line %d: %s" % (line, reason) in run.errors
    assert run.exit_code == 1 and len(run.answers) == 2 * number > 0

    # If recovery keeps that lift, it's a repeat, and isn't confirmed until the copy is synced.
    lift = numbered_lift(number, 500)
    later = run_traced(["append", "site"], [lift])
    assert later.exit_code == 0 and later.answers == [b"%d,%s" % (len(earlier) + number + 1, lift)]
    assert (b"liftlog: repeats: 1" in later.errors) != is_cut_off
    before_answer = f"{RECOVERY}batch sync mark " if is_cut_off else RECOVERY_BY_COPY
    expect_steps(later, f"{before_answer}sync ")
    assert re.match(before_answer, "".join(f"{c.step} " for c in later.calls))
    assert saved_lifts() == earlier + run.answers[::2] + later.answers


# Stet's runtime says this by itself if a file is removed between the last look and a sync's end.
SYNC_WARNING = b"a file that was synced has been removed or replaced"


# Stops an append just after one of its writes, removes the log, and returns how it then ends.
def append_with_removal(write_number):
    start_log()
    spoil_the_later_mark()
    stop = f"--inject=pwrite64:signal=STOP:when={write_number}"
    with open("trace", "w+") as trace:
        strace = ["strace", "-f", "-o", "trace", "-e", "trace=pwrite64", stop]
        writer = start_append(under=strace, stderr=subprocess.PIPE)
        writer.stdin.write(lifts(1, 1)[0] + b"\n")
        text, deadline = "", time.monotonic() + 60
        while not (stopped := re.search(r"(\d+) +--- stopped by SIGSTOP", text)):
            assert writer.poll() is None and time.monotonic() < deadline, text
            time.sleep(0.01)
            text += trace.read()
    shutil.rmtree("site")
    os.kill(int(stopped[1]), signal.SIGCONT)
    errors = writer.communicate(timeout=60)[1].splitlines()
    return writer.returncode, errors


def test_a_removal_after_each_write():
    moved = b"the log was moved or replaced"
    endings = [
        (2, moved, False),  # the copy's marks
        (2, moved, False),  # the copy's batches
        (2, moved, True),  # recovery's two marks
        (2, moved, True),
        (1, b"lines not confirmed: 1", True),  # the batch
        (2, b"the log was removed or replaced", False),  # its mark
    ]
    for number, (exit_code, last_words, is_syncing) in enumerate(endings, start=1):
        code, errors = append_with_removal(number)
        assert (code, errors[-1]) == (exit_code, b"liftlog: " + last_words), (number, code, errors)
        warnings = [e[: len(SYNC_WARNING)] for e in errors if not e.startswith(b"liftlog: ")]
        assert warnings == [SYNC_WARNING] * is_syncing, (number, errors)


def can_trace():
    return shutil.which("strace") and subprocess.call(["strace", "-o", "trace", "true"]) == 0


if not can_trace():
    with open(os.environ["SKIP_FILE"], "w") as file:
        file.write("strace is missing, or isn't allowed to trace")
    raise SystemExit

for writers in (1, 8, 200):
    test_the_order_of_a_commit(writers)
test_the_order_of_a_recovery()
test_a_removal_after_each_write()

# The counts are past those of recovery, which makes one cut, two writes and three syncs.
FAILED_SYNC, FAILED_CUT = "fsync:error=EIO:when=6", "ftruncate:error=EIO:when=2"
FAILED_BATCH, FAILED_MARK = "pwrite64:error=EIO:when=7", "pwrite64:error=EIO:when=8"
for writers in (1, 4):
    test_a_failed_commit(writers, [FAILED_SYNC], "batch sync! cut sync ", is_cut_off=True)
    test_a_failed_commit(writers, [FAILED_SYNC, FAILED_CUT], "batch sync! cut! ", is_cut_off=False)
    test_a_failed_commit(writers, [FAILED_BATCH], "batch! cut sync ", is_cut_off=True)
    test_a_failed_commit(writers, [FAILED_MARK], "batch sync mark! ", is_cut_off=False)
test_a_failed_commit_to_a_copy()

test_copies_in_one_batch()
test_copies_in_a_failed_batch([FAILED_SYNC], is_cut_off=True)
test_copies_in_a_failed_batch([FAILED_SYNC, FAILED_CUT], is_cut_off=False)
test_copies_in_a_failed_batch([FAILED_MARK], is_cut_off=False)

for call in ("pwrite64", "fsync", "ftruncate", "/^rename"):
    for fault in ("error=EIO", "signal=KILL"):
        test_an_interrupted_append(call, fault)

# Batches are synced on another thread, so theirs are only reached if they outnumber the others.
killed_runs = test_an_interrupted_append("fsync", "signal=KILL", lift_count=60)
assert any("batch sync!" in steps for steps in killed_runs)
