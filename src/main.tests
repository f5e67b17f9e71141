// These tests run the real main on a simulated machine. The helpers are for those in command/ too,
// which has a file for each subject.
import server/scenarios {
  CommandResult, becomes_true, read_file_bytes, run_command, start_command, write_file,
}
import ./helpers { lift_range, numbered_lift }

with scenarios

pub const log_path: Str = "site/lifts.log"

pub fn with_tool(scene: fn()) { scenarios.run(main, autostart: false, scene) }

// The input for lifts `first` to `last`.
pub fn lines(first: Size, last: Size) -> Text {
  lift_range(first, last).map(lift => "{lift.line()}\n").join("")
}

// The input for lifts that have these numbers from their consoles.
pub fn numbered_lines(numbers: [Size]) -> Text {
  numbers.map(number => "{numbered_lift(number).line()}\n").join("")
}

// The output for lifts `first` to `last`, when lift n is at position n.
pub fn with_positions(first: Size, last: Size) -> Text {
  lift_range(first, last).map(lift => "{lift.load_kg},{lift.line()}\n").join("")
}

// Runs the scene on a log that has the first lifts of `shown`, which is what `read` prints for a
// whole log. Then checks that it has grown to just the first `lifts_after` of them.
pub fn with_part_of(shown: Str, lifts_before: Size, lifts_after: Size, scene: fn()) {
  shown_lines = shown.lines().map(line => "{line}\n")
  input = shown_lines[..lifts_before].filter_map(line => line.cut(',').1).join("")
  with_tool(() => {
    if lifts_before > 0 { expect run_command("append site -w 1", input).exit_code == 0 }
    scene()
    expect run_command("read site") == CommandResult { stdout: shown_lines[..lifts_after].join("") }
  })
}

// Starts `append` on a new log, and returns it, still running, once it has confirmed this line.
pub fn start_writer(first_line: Str) -> scenarios.HostProcess {
  writer = start_command("append site")
  writer.type_text(first_line)
  expect becomes_true(1s, () => writer.stdout() == "1,{first_line}")
  writer
}

test "each lift is confirmed with its position, and reads back" {
  with_tool(() => {
    expect run_command("append site", input: "Tower 1,2500,2027-01-06T09:30:00+01:00\n")
      == CommandResult { stdout: "1,Tower 1,2500,2027-01-06T08:30:00.000Z\n" }
    expect run_command("append site --writers 1", input: lines(2, 4))
      == CommandResult { stdout: with_positions(2, 4) }
    expect run_command("read site")
      == CommandResult { stdout: "1,Tower 1,2500,2027-01-06T08:30:00.000Z\n{with_positions(2, 4)}" }
  })
}

test "with any number of writers, the log has just what was confirmed" (
  count: u8,
  writers: WriterCount,
) {
  with_tool(() => {
    appended = run_command("append site -w {writers}", input: lines(1, count))
    expect appended.exit_code == 0 and appended.stderr == ""

    saved = run_command("read site").stdout.lines()
    expect saved.sorted() == appended.stdout.lines().sorted()
    expect saved.filter_map(line => line.cut(',').1).sorted() == lines(1, count).lines().sorted()
  })
}

test "a log goes on under any spelling of its folder, whatever else is in there" {
  input = "Tower 1,2500,2027-01-06T08:30:00Z\n"
    + "Crawler,800,2027-01-06T08:31:00+0530\n"
    + "Tower 1,1200,2027-01-06T08:32:00.25-05:00\n"
  first_three = "1,Tower 1,2500,2027-01-06T08:30:00.000Z\n"
    + "2,Crawler,800,2027-01-06T03:01:00.000Z\n"
    + "3,Tower 1,1200,2027-01-06T13:32:00.250Z\n"
  fourth = "4,Mobile,950,2027-01-06T04:10:00.000Z\n"
  with_tool(() => {
    expect run_command("append site -w 1", input) == CommandResult { stdout: first_three }
    expect run_command("read site") == CommandResult { stdout: first_three }

    respelled = run_command(
      "append ./site/../site/ -w 1",
      input: "Mobile,950,2027-01-06T09:40:00+05\nMobile,950,2027-01-06T09:40:00+05:30\n",
    )
    expect respelled.exit_code == 1 and respelled.stdout == fourth
    expect respelled.stderr.contains("line 1")

    write_file("site/old.log", "another file in the folder is no concern of the log's\n")
    expect run_command("recover site") == CommandResult { stdout: "lifts in the log: 4\n" }
    expect run_command("read site") == CommandResult { stdout: first_three + fourth }
  })
}

test "a missing log or a wrong option exits with 2" {
  with_tool(() => {
    expect run_command("read site") == CommandResult {
      exit_code: 2,
      stderr: "liftlog: \"site/lifts.log\": no such file or folder\n",
    }

    expect run_command("recover site").exit_code == 2 and read_file_bytes(log_path) is none
    expect run_command("append site --writers 0").exit_code == 2
    expect run_command("--help").stdout.contains("usage")
  })
}

test "a log that was moved aside is missing" {
  with_tool(() => {
    write_file("site/old.log", "moved aside\n")
    answer = run_command("{each("read", "recover")} site")
    expect answer.exit_code == 2 and answer.stdout == "" and answer.stderr.contains("lifts.log")
  })
}
