// The `gaps` command, with and without `--since`.
import server/scenarios { CommandResult, main_host, read_file_bytes, run_command, write_file }
import ../helpers { with_byte_changed }
import ../main { log_path, numbered_lines, start_writer, with_tool }

with scenarios

fn gaps_since(time: Str) -> CommandResult { run_command("gaps site --since '{time}'") }

test "gaps covers what read shows, with read's warnings and exit codes, but is silent on damage" {
  with_tool(() => {
    expect run_command("gaps site") == run_command("read site")
    expect gaps_since("2027-01-01T00:00:00Z") == run_command("read site")
    expect run_command("append site", input: numbered_lines([3, 9])).exit_code == 0
    some(earlier) = read_file_bytes(log_path) else panic("append makes the log")
    expect run_command("append site", input: numbered_lines([6])).exit_code == 0
    some(whole) = read_file_bytes(log_path) else panic("append keeps the log")

    (bytes, exit_code, stdout) = each(
      (copy whole, 0, "T0,3,9,4-5 7-8\n"),
      (earlier + whole[earlier.size..], 4, "T0,3,9,4-8\n"),
      (with_byte_changed(whole, whole.size - 1), 3, ""),
      (copy "1,Tower 1,#1,2500,2027-01-06T08:30:00.000Z\n".bytes, 3, ""),
    )
    write_file(log_path, bytes)
    stderr = run_command("read site").stderr
    expect run_command("gaps site") == CommandResult { exit_code, stdout, stderr }
    expect gaps_since("2027-01-01T00:00:00Z") == CommandResult { exit_code, stdout, stderr }
    expect gaps_since("2028-01-01T00:00:00Z") == CommandResult { exit_code, stderr }
    expect stderr.contains("damaged") == (exit_code == 3) and read_file_bytes(log_path) == bytes
  })
}

test "gaps runs beside a writer, and takes bytes past the mark for its work in progress" {
  with_tool(() => {
    _writer = start_writer(numbered_lines([3]))
    main_host().edit_disk(disk => disk.files[log_path].extend([7, 7, 7]))
    expect run_command("gaps site") == CommandResult { stdout: "T0,3,3,\n" }
    expect gaps_since("2027-01-01T00:00:00Z") == CommandResult { stdout: "T0,3,3,\n" }
  })
}

test "gaps --since reports on the lifts from that instant on" {
  input = """
    Tower 1,#1,2500,2027-01-05T08:00:00Z
    Tower 1,#4,900,2027-01-05T15:00:00Z
    Crawler,#1,800,2027-01-05T09:00:00Z
    Tower 1,#12,700,2027-01-06T09:00:00Z
    Tower 1,#6,1200,2027-01-06T06:00:00Z
    Tower 1,#10,450,2027-01-06T13:00:00+05:30
    Crawler,800,2027-01-06T08:00:00Z
    Mobile,#70,950,2027-01-06T08:15:00Z
    Crawler,#3,800,2027-01-05T16:00:00Z

    """
  whole = CommandResult { stdout: "Crawler,1,3,2\nMobile,70,70,\nTower 1,1,12,2-3 5 7-9 11\n" }
  with_tool(() => {
    expect run_command("append site -w 1", input).exit_code == 0
    expect run_command("gaps site") == whole
    expect gaps_since("2027-01-06T06:00:00Z")
      == CommandResult { stdout: "Mobile,70,70,\nTower 1,6,12,7-9 11\n" }
    expect gaps_since("2027-01-06T07:00:00.000001+01:00")
      == CommandResult { stdout: "Mobile,70,70,\nTower 1,10,12,11\n" }
    expect gaps_since("1969-12-31T00:00:00Z") == whole
    expect gaps_since("2027-01-07T00:00:00Z") == CommandResult {}
  })
}

test "a lift from a clock that was set back isn't missing" {
  input = """
    T,#1,5,2027-01-06T08:00:00Z
    T,#2,5,0000-01-01T00:00:00Z
    T,#4,5,2027-01-06T09:00:00Z
    T,#6,5,1969-12-31T23:59:59Z

    """
  with_tool(() => {
    expect run_command("append site", input).exit_code == 0
    expect gaps_since("2027-01-06T06:00:00Z") == CommandResult { stdout: "T,1,4,3\n" }
    expect run_command("gaps site") == CommandResult { stdout: "T,1,6,3 5\n" }
  })
}

test "--since takes the times that a lift does, and as the same instants" {
  time = each(
    "2027-01-06T06:00:00+0530",
    " 2027-01-06T06:00:00-05:00 ",
    "2027-01-06T06:00:00.0000019Z",
    "1969-12-31T23:59:59.9999999Z",
    "0000-01-01T00:00:00Z",
    "9999-12-31T23:59:59.999999Z",
  )
  with_tool(() => {
    expect run_command("append site", input: "T,#1,5,{time}").exit_code == 0
    expect gaps_since(time) == CommandResult { stdout: "T,1,1,\n" }
  })
}

fn expect_since_refused(answer: CommandResult) {
  expect answer.exit_code == 2 and answer.stdout == ""
  expect answer.stderr.lines()[0].contains("--since")
}

test "--since refuses the times that a lift does" {
  time = each(
    "2027-01-06T06:00:00+05",
    "2027-01-06T06:00:00-05 ",
    "2027-01-06T06:00:00",
    "2027-02-30T06:00:00Z",
    "2027-01-06",
    "6",
    "",
  )
  with_tool(() => {
    expect run_command("append site", input: "{numbered_lines([3])}T,#1,5,{time}").exit_code == 1
    expect_since_refused(gaps_since(time))
  })
}

test "--since needs a time, and only gaps takes it" {
  with_tool(() => {
    expect run_command("append site", input: numbered_lines([3])).exit_code == 0
    expect_since_refused(run_command("gaps site --since"))
    expect_since_refused(run_command("gaps --since site"))
    for command in ["append", "read", "recover"] {
      expect_since_refused(run_command("{command} site --since 2027-01-06T06:00:00Z"))
    }
  })
}
