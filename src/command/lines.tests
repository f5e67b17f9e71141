// What `append` makes of a line of input.
import server/scenarios { CommandResult, run_command, write_file }
import ../helpers { numbered_lift }
import ../layout
import ../lifts
import ../main { lines, log_path, with_part_of, with_positions, with_tool }

with scenarios

test "a bad line is reported, and the others are saved" {
  with_tool(() => {
    expect run_command("append site -w 1", input: "{lines(1, 1)}\nT1,heavy,now\n{lines(2, 2)}")
      == CommandResult {
        exit_code: 1,
        stdout: with_positions(1, 2),
        stderr: "liftlog: line 3: not saved: the load isn't a whole number of kilograms\n"
          + "liftlog: lines not confirmed: 1\n",
      }
  })
}

test "a log in a new folder takes the least and the greatest loads, however its lines end" {
  input = "Kran Süd,#1,0,2027-01-01T00:15:00+01:00\r\n\r\n"
    + "\tKran Süd\t,\t#4\t,18446744073709551615,2028-02-28T23:30:00.1234569-01:00\r\n"
    + "Kran Süd,#2,700,2027-01-06T08:30:00Z"
  heaviest = "2,Kran Süd,#4,18446744073709551615,2028-02-29T00:30:00.123456Z\n"
  stdout = "1,Kran Süd,#1,0,2026-12-31T23:15:00.000Z\n"
    + heaviest
    + "3,Kran Süd,#2,700,2027-01-06T08:30:00.000Z\n"
  mistakes = """

    Kran\u{1b}Süd,5,2027-01-06T09:00:00Z
    Mobile,2.5,2027-01-06T09:00:00Z
    Mobile,18446744073709551616,2027-01-06T09:00:00Z
    Mobile,5,2027-01-06T09:00:00
    Mobile,5,2027-02-29T09:00:00Z
    Kran Süd,#4,18446744073709551615,2028-02-29T00:30:00.1234561Z

    """
  stderr = """
    liftlog: line 2: not saved: the crane's name is empty or has a control character
    liftlog: line 3: not saved: the load isn't a whole number of kilograms
    liftlog: line 4: not saved: the load isn't a whole number of kilograms
    liftlog: line 5: not saved: the time isn't like 2027-01-06T08:30:00Z
    liftlog: line 6: not saved: the time isn't like 2027-01-06T08:30:00Z
    liftlog: repeats: 1
    liftlog: lines not confirmed: 5

    """
  folder = "yard/north/site"
  with_tool(() => {
    expect run_command("append {folder}") == CommandResult {}
    expect run_command("recover {folder}") == CommandResult { stdout: "lifts in the log: 0\n" }
    expect run_command("append {folder} --writers 1", input) == CommandResult { stdout }
    expect run_command("append {folder} -w 1", input: mistakes)
      == CommandResult { exit_code: 1, stdout: heaviest, stderr }
    expect run_command("gaps {folder} --since 2026-01-01T00:00:00Z --since 2027-01-01T00:00:00Z")
      == CommandResult { stdout: "Kran Süd,2,4,3\n" }

    refused = run_command("append {folder} --writers 0", input: "Mobile,5,2027-01-06T09:00:00Z\n")
    expect refused.exit_code == 2 and refused.stdout == "" and refused.stderr.contains("--writers")
  })
}

// What `read` shows for a log that was sent files with byte-order marks.
const joined_files_log: Str = """
  1,A,#2,5,2027-01-06T08:30:00.000Z
  2,A,#1,700,2027-01-06T08:20:00.000Z
  3,A,#3,900,2027-01-06T08:40:00.000Z
  4,A,#5,450,2027-01-06T08:50:00.000Z
  5,Crawler,800,2027-01-06T08:51:00.000Z
  6,A,#6,300,2027-01-06T08:55:00.000Z
  7,A\u{feff}B,#1,5,2027-01-06T08:56:00.000Z

  """

test "byte-order marks are dropped from the start of each line" {
  twice = "\u{feff}A,#2,5,2027-01-06T08:30:00Z\n".repeat(2)
  input = """
    A,#1,700,2027-01-06T08:20:00Z
    \u{feff}A,#3,900,2027-01-06T08:40:00Z
    \u{feff}
     \u{feff} \u{feff}
    \u{feff}\u{feff} \u{feff}A,#5,450,2027-01-06T08:50:00Z
     \u{feff}Crawler,800,2027-01-06T08:51:00Z

    """
  stdout = """
    2,A,#1,700,2027-01-06T08:20:00.000Z
    3,A,#3,900,2027-01-06T08:40:00.000Z
    4,A,#5,450,2027-01-06T08:50:00.000Z
    5,Crawler,800,2027-01-06T08:51:00.000Z

    """
  with_part_of(joined_files_log, lifts_before: 0, lifts_after: 5, () => {
    expect run_command("append site -w 1", input: twice) == CommandResult {
      stdout: "1,A,#2,5,2027-01-06T08:30:00.000Z\n".repeat(2),
      stderr: "liftlog: repeats: 1\n",
    }

    expect run_command("append site -w 1", input) == CommandResult { stdout }
  })
}

test "byte-order marks hide no mistake, and are kept anywhere but at a line's start" {
  conflicting = """
    \u{feff}\u{feff}A,#6,300,2027-01-06T08:55:00Z
    \u{feff}A,#3,950,2027-01-06T08:40:00Z

    """
  input = """
    A\u{feff}B,#1,5,2027-01-06T08:56:00Z
    \u{feff},#1,5,2027-01-06T08:57:00Z
    A,#7,\u{feff}5,2027-01-06T08:58:00Z

    """
  stdout = "7,A\u{feff}B,#1,5,2027-01-06T08:56:00.000Z\n"
  stderr = """
    liftlog: line 2: not saved: the crane's name is empty or has a control character
    liftlog: line 3: not saved: the load isn't a whole number of kilograms
    liftlog: lines not confirmed: 2

    """
  with_part_of(joined_files_log, lifts_before: 5, lifts_after: 7, () => {
    expect run_command("append site -w 1", input: conflicting) == CommandResult {
      exit_code: 1,
      stdout: "6,A,#6,300,2027-01-06T08:55:00.000Z\n",
      stderr: "liftlog: line 2: not saved: conflicts with position 3\n"
        + "liftlog: lines not confirmed: 1\n",
    }

    expect run_command("append site -w 1", input) == CommandResult { exit_code: 1, stdout, stderr }
  })
}

test "a byte-order mark inside a name makes a different crane" {
  with_part_of(joined_files_log, lifts_before: 7, lifts_after: 7, () => {
    expect run_command("gaps site") == CommandResult { stdout: "A,1,6,4\nA\u{feff}B,1,1,\n" }
    expect run_command("recover site") == CommandResult { stdout: "lifts in the log: 7\n" }
  })
}

test "a name that was saved with a byte-order mark reads as it was saved" {
  lift = lifts.Lift { ..numbered_lift(1), crane: "\u{feff}A" }
  with_tool(() => {
    write_file(log_path, layout.empty_log() + layout.encode_batch(0, [lift]))
    expect run_command("recover site").stdout == "lifts in the log: 1\n"
    expect run_command("read site").stdout == "1,\u{feff}A,#1,1,2027-01-15T08:00:00.000Z\n"
    expect run_command("gaps site").stdout == "\u{feff}A,1,1,\n"
  })
}

// What may come before or after a line's fields, and can't be seen.
table Unseen       | bytes: Str {
  byte_order_mark  | "\u{feff}"
  space            | " "
  tab              | "\t"
  carriage_return  | "\r"
  no_break_space   | "\u{a0}"
  zero_width_space | "\u{200b}"
}

fn spell(unseen: [Unseen]) -> Text { unseen.map(piece => piece.bytes).join("") }

test "a line means the same wherever it comes in the input" (
  before: List<Unseen>,
  after: List<Unseen>,
) {
  set_time_limit(120s)
  fields = each("", ",#1,5,2027-01-06T08:30:00Z", "A,#1,5,2027-01-06T08:30:00Z")
  line = "{spell(before)}{each(Unseen.all).bytes}{fields}{spell(after)}"
  with_tool(() => {
    alone = run_command("append alone", input: line)
    twice = run_command("append twice -w 1", input: "{line}\n{line}\n")
    expect (twice.exit_code, twice.stdout) == (alone.exit_code, alone.stdout.repeat(2))
    expect run_command("read twice").stdout == alone.stdout

    // So does the line that `read` shows for it, which is what a rebuilt log is made from.
    shown = alone.stdout.trim_prefix("1,")
    expect run_command("append rebuilt", input: shown) == CommandResult { stdout: alone.stdout }
  })
}
