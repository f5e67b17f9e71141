// liftlog: the command that drives the log. README.md lists its exit codes.
import cli
import io
import ./consoles { WriterCount }
import ./file_spec { is_whole }
import ./gaps
import ./group_commit
import ./history { Damage }
import ./layout { Boundary }
import ./lift_log { LiftLog }
import ./lifts
import ./log_folder
import ./reader

// No command gets around the functions whose claims keep the log safe.
claim never uses files except [
  files.read,
  lift_log.create_if_missing,
  LiftLog.open,
  LiftLog.commit,
  LiftLog.close,
]

claim never uses group_commit.Commits.reply except [group_commit.serve_batch]
claim never uses LiftLog.commit except [group_commit.serve_batch]

// Keeps a crash-safe log of crane lifts in a folder.
type Command =
  | append(folder: cli.File, AppendOptions)  // save each CRANE,[#NUMBER,]KILOGRAMS,TIME line
  | read(folder: cli.File)                   // print the confirmed lifts
  | gaps(folder: cli.File, GapsOptions)      // print the numbers that each crane is missing
  | recover(folder: cli.File)                // check the log, and drop an unfinished tail

data AppendOptions {
  writers: WriterCount = 8,  // how many lifts may wait for an answer at once
}

data GapsOptions {
  since: LiftTime?,  // report on the lifts from this time on, as in 2027-01-06T06:00:00Z
}

// As an option, a plain Moment would take forms that a lift's time doesn't.
data LiftTime { at: Moment }

LiftTime is Shown {
  fn text(self) -> Text { "{@at}" }
}

LiftTime is FromText {
  misfit = "has to be a time like 2027-01-06T08:30:00Z"

  fn read(text: Str) -> LiftTime? { LiftTime { at: try lifts.parse_time(text) } }
}

Command is cli.Cli
AppendOptions is cli.Cli { writers as "-w --writers" }
GapsOptions is cli.Cli { since as "--since TIME" }

const exit_unconfirmed: u8 = 1
const exit_failed: u8 = 2
const exit_damaged: u8 = 3
const exit_may_be_short: u8 = 4

// Runs recovery, and says what it had to change.
fn open_log(folder: Path) -> LiftLog {
  log = LiftLog.open(folder)
  report = log.recovery
  if report.has_mended_mark { Log.line("liftlog: rewrote a mark that couldn't be read") }
  if report.unmarked_lifts > 0 {
    Log.line("liftlog: lifts kept from after the last mark: {report.unmarked_lifts}")
  }

  if report.dropped_bytes > 0 {
    Log.line("liftlog: dropped an unfinished tail of {report.dropped_bytes} bytes")
  }

  log
}

fn recover(folder: Path) -> u8 {
  Console.print("lifts in the log: {open_log(folder).end.lift_count}")
  0
}

fn append(folder: Path, writers: WriterCount) -> u8 {
  lift_log.create_if_missing(folder)
  var log = open_log(folder)
  unconfirmed = consoles.append_all(edit log, io.stdin(), writers)
  log.close()
  if unconfirmed == 0 { return 0 }
  io.report(exit_unconfirmed, "liftlog: lines not confirmed: {unconfirmed}")
}

// A reading exits with 4 just when lifts may be missing, and otherwise with 0.
spec fn is_the_exit_code(code: u8) -> Bool {
  code == if reader.read returned :maybe_lifts(_) { 4 } else { 0 }
}

// The harm: with no sign of a writer, a reading never exits with 0 while a whole batch, which may
// have been confirmed, has a lift that wasn't shown or counted.
spec fn hides_no_lift(folder: Path, exit_code: u8) -> Bool {
  every contents: List<u8> {
    every end: Boundary {
      if exit_code == 0
          and io.holds(log_folder.file_in(folder).display(), contents)
          and is_whole(contents, layout.start, end) {
        history.pass_on.calls.size >= end.lift_count or Disk.is_locked returned :locked
      }
    }
  }
}

fn print_lifts(folder: Path) -> u8 {
  claim never uses files except [files.read]
  claim if succeeds { is_the_exit_code(result) and hides_no_lift(folder, result) }

  remainder = reader.read(folder, (position, lift) => Console.print(lift.line_at(position)))
  report_remainder(remainder)
}

fn print_gaps(folder: Path, since: Moment?) -> u8 {
  // On damage it prints nothing, since it would call saved lifts missing.
  claim before Console.print(_) { reader.read returned _ }
  claim never uses files except [files.read]
  claim if succeeds { is_the_exit_code(result) and hides_no_lift(folder, result) }

  var survey = gaps.Survey.new(since)
  remainder = reader.read(folder, (_, lift) => survey.add(lift))
  for line in survey.lines() { Console.print(line) }
  report_remainder(remainder)
}

// Warns if lifts may be missing, and returns the exit code.
fn report_remainder(remainder: reader.Remainder) -> u8 {
  match remainder {
    :nothing | :work_in_progress => 0
    :maybe_lifts(bytes) => io.report(
      exit_may_be_short,
      "liftlog: {bytes} more bytes aren't shown, so lifts may be missing: run recover",
    )
  }
}

fn run(command: Command) -> u8 {
  match command {
    :append(folder, options) => append(folder.path(), options.writers)
    :read(folder) => print_lifts(folder.path())
    :gaps(folder, options) => print_gaps(folder.path(), options.since?.at)
    :recover(folder) => recover(folder.path())
  }
}

// In `gaps --since site`, the folder is taken for the time, so cli would blame only the folder.
fn report_usage(error: cli.Error) -> u8 {
  if error.reason is :too_few and Env.args().any(argument => argument == "--since") {
    return cli.report(cli.invalid("liftlog", "expected a FOLDER, and a TIME after --since"))
  }

  cli.report(error)
}

fn main() -> u8 {
  command = cli.read<Command>("liftlog") catch e { return report_usage(e) }
  run(command) catch e {
    match e {
      Damage(damage) => io.report(exit_damaged, "liftlog: {damage}")
      else => io.report(exit_failed, "liftlog: {e}")
    }
  }
}
