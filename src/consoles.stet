// Plays the crane consoles: concurrent writers that each take a line of input, commit its lift and
// report the answer before they take another.
import io
import queue
import ./group_commit
import ./lift_log { LiftLog }
import ./lifts { Lift }

pub type WriterCount = Int where 1 <= it <= Size.largest()

data Job { line_number: Int, lift: Lift }

shared port Tally = Counts { add_unconfirmed, add_repeat, totals }

type Counts { unconfirmed: Size = 0, repeats: Size = 0 }

fn Counts.add_unconfirmed(edit self) { @unconfirmed += 1 }

fn Counts.add_repeat(edit self) { @repeats += 1 }

fn Counts.totals(self) -> Counts { self }

// Answers each line that isn't blank, and returns how many weren't confirmed.
pub fn append_all(edit log: LiftLog, take input: io.Reader, writers: WriterCount) -> Size {
  claim never uses Console except [commit_and_report]

  with Tally = Counts {}, group_commit.Commits = group_commit.new() {
    input_error = group_commit.run(
      edit log,
      () => queue.Queue<Job>.new(writers).feed_workers(
        max_tasks: writers,
        start => read_jobs(edit input, start),
        job => commit_and_report(job),
      ),
    )
    totals = Tally.totals()
    if totals.repeats > 0 { Log.line("liftlog: repeats: {totals.repeats}") }
    if input_error is some(error) { fail error }
    totals.unconfirmed
  }
}

// Returns the input's error and doesn't fail with it, since that would cancel the writers, and the
// lines that were already read would get no answer.
fn read_jobs(edit input: io.Reader, start: fn(take Job) -> Bool) -> io.Error? {
  var line_number = 0
  while (input.read_line() catch error { return error }) is some(raw_line) {
    line_number += 1
    line = lifts.trim_line_start(raw_line)
    if line.is_empty() { continue }
    lift = Lift.parse(line) catch invalid {
      report_unconfirmed(line_number, "not saved: {invalid.message}")
      continue
    }

    if not start(Job { line_number, lift }) { fail NoAnswer {} }
  }

  none
}

fn commit_and_report(job: Job) {
  // A lift is only printed once its own commit was confirmed, and with the position that it got.
  claim group_commit.commit.calls.size == 1
  claim before group_commit.commit(lift) { lift == job.lift }
  claim before Console.print(line) {
    last group_commit.commit returned :done(:saved(position) | :repeat(position))
      and line == "{position},{job.lift.line()}"
  }

  // It's either printed or counted as unconfirmed, once.
  claim Console.print.calls.size
    == if group_commit.commit returned :done(:saved(_) | :repeat(_)) { 1 } else { 0 }
  claim Console.print.calls.size + Tally.add_unconfirmed.calls.size == 1
  claim Tally.add_repeat.calls.size
    == if group_commit.commit returned :done(:repeat(_)) { 1 } else { 0 }

  match group_commit.commit(job.lift) {
    :done(:saved(position)) => Console.print(job.lift.line_at(position))
    :done(:repeat(position)) => {
      Console.print(job.lift.line_at(position))
      Tally.add_repeat()
    }
    :done(:conflict(position)) =>
      report_unconfirmed(job.line_number, "not saved: conflicts with position {position}")
    :failed(error) => report_unconfirmed(job.line_number, "{error}")
    :stopped_waiting =>
      report_unconfirmed(job.line_number, "not confirmed, but may have been saved")
  }
}

fn report_unconfirmed(line_number: Int, reason: LogLine) {
  Log.line("liftlog: line {line_number}: {reason}")
  Tally.add_unconfirmed()
}
