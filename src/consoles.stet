// Plays the crane consoles: concurrent writers that each take a line of input, commit its lift and
// report the answer before they take another.
import io
import queue
import ./group_commit
import ./lift_log { LiftLog }
import ./lifts { Lift }

pub type WriterCount = Int where 1 <= it <= Size.largest()

data Job { line_number: Int, lift: Lift }

shared port Tally = Unconfirmed { add, total }

type Unconfirmed { count: Size = 0 }

fn Unconfirmed.add(edit self) { @count += 1 }

fn Unconfirmed.total(self) -> Size { @count }

// Answers each line that isn't blank, and returns how many weren't confirmed.
pub fn append_all(edit log: LiftLog, take input: io.Reader, writers: WriterCount) -> Size {
  claim never uses Console except [commit_and_report]

  with Tally = Unconfirmed {}, group_commit.Commits = group_commit.new() {
    input_error = group_commit.run(
      edit log,
      () => queue.Queue<Job>.new(writers).feed_workers(
        max_tasks: writers,
        start => read_jobs(edit input, start),
        job => commit_and_report(job),
      ),
    )
    if input_error is some(error) { fail error }
    Tally.total()
  }
}

// Returns the input's error and doesn't fail with it, since that would cancel the writers, and the
// lines that were already read would get no answer.
fn read_jobs(edit input: io.Reader, start: fn(take Job) -> Bool) -> io.Error? {
  var line_number = 0
  while (input.read_line() catch error { return error }) is some(line) {
    line_number += 1
    if line.trim().is_empty() { continue }
    lift = Lift.parse(line) catch invalid {
      report_unconfirmed(line_number, "not saved: {invalid.message}")
      continue
    }

    if not start(Job { line_number, lift }) { fail NoAnswer {} }
  }

  none
}

fn commit_and_report(job: Job) {
  // A lift is only printed once its own commit was confirmed, and with the position that it got.
  claim group_commit.commit.calls.size == 1
  claim before group_commit.commit(lift) { lift == job.lift }
  claim before Console.print(line) {
    last group_commit.commit returned :confirmed(position)
      and line == "{position},{job.lift.line()}"
  }

  // It's either printed or counted as unconfirmed, once.
  claim Console.print.calls.size == if group_commit.commit returned :confirmed(_) { 1 } else { 0 }
  claim Console.print.calls.size + Tally.add.calls.size == 1

  match group_commit.commit(job.lift) {
    :confirmed(position) => Console.print("{position},{job.lift.line()}")
    :failed(error) => report_unconfirmed(job.line_number, "{error}")
    :stopped_waiting =>
      report_unconfirmed(job.line_number, "not confirmed, but may have been saved")
  }
}

fn report_unconfirmed(line_number: Int, reason: LogLine) {
  Log.line("liftlog: line {line_number}: {reason}")
  Tally.add()
}
