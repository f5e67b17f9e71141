// Numbered lifts, with their repeats and conflicts.
import server/scenarios { CommandResult, run_command }
import ../main { with_part_of }

with scenarios

// What `read` shows for a log of lifts with and without numbers.
const mixed_log: Str = """
  1,Tower 1,#1,2500,2027-01-06T08:30:00.000Z
  2,Crawler,#1,800,2027-01-06T08:31:00.000Z
  3,Tower 1,2500,2027-01-06T08:30:00.000Z
  4,Tower 1,#9,1200,2027-01-06T09:10:00.000Z
  5,Tower 1,2500,2027-01-06T08:30:00.000Z
  6,Tower 1,#2,2500,2027-01-06T08:30:00.000Z
  7,Tower 1,#7,300,2027-01-06T09:00:00.000Z
  8,tower 1,#9,1250,2027-01-06T09:10:00.000Z
  9,Tower 1,#6,450,2027-01-06T08:55:00.000Z
  10,Tower 10,#18446744073709551615,5,2027-01-06T10:00:00.000Z
  11,Tower 10,#0,5,2027-01-06T10:01:00.000Z
  12,Crawler,#4,5,2027-01-06T10:02:00.000Z
  13,#3,5,2027-01-06T10:03:00.000Z

  """

test "a numbered lift is saved once however it's spelled, and any other each time" {
  input = """
    Tower 1,#1,2500,2027-01-06T08:30:00Z
    Crawler,#1,800,2027-01-06T08:31:00Z
    Tower 1,2500,2027-01-06T08:30:00Z
    Tower 1, #009 ,1200,2027-01-06T09:10:00Z
     Tower 1 ,#01,02500,2027-01-06T14:00:00+05:30
    Tower 1,2500,2027-01-06T08:30:00Z
    Tower 1,#2,2500,2027-01-06T08:30:00Z

    """
  stdout = """
    1,Tower 1,#1,2500,2027-01-06T08:30:00.000Z
    2,Crawler,#1,800,2027-01-06T08:31:00.000Z
    3,Tower 1,2500,2027-01-06T08:30:00.000Z
    4,Tower 1,#9,1200,2027-01-06T09:10:00.000Z
    1,Tower 1,#1,2500,2027-01-06T08:30:00.000Z
    5,Tower 1,2500,2027-01-06T08:30:00.000Z
    6,Tower 1,#2,2500,2027-01-06T08:30:00.000Z

    """
  stderr = "liftlog: repeats: 1\n"
  with_part_of(mixed_log, lifts_before: 0, lifts_after: 6, () => {
    expect run_command("append site -w 1", input) == CommandResult { stdout, stderr }
  })
}

test "copies that arrive together are saved once" {
  input = "Tower 1,#7,300,2027-01-06T09:00:00Z\n".repeat(5)
  stdout = "7,Tower 1,#7,300,2027-01-06T09:00:00.000Z\n".repeat(5)
  stderr = "liftlog: repeats: 4\n"
  with_part_of(mixed_log, lifts_before: 6, lifts_after: 7, () => {
    expect run_command("append site -w 8", input) == CommandResult { stdout, stderr }
  })
}

test "a later run tells repeats from conflicts, and saves neither" {
  input = """
    Tower 1,#9,1250,2027-01-06T09:10:00Z
    Crawler,#1,800,2027-01-06T08:31:00.000001Z
    tower 1,#9,1250,2027-01-06T09:10:00Z
    Tower 1,#9,1200,2027-01-06T09:10:00Z
    Tower 1,#6,450,2027-01-06T08:55:00Z

    """
  stdout = """
    8,tower 1,#9,1250,2027-01-06T09:10:00.000Z
    4,Tower 1,#9,1200,2027-01-06T09:10:00.000Z
    9,Tower 1,#6,450,2027-01-06T08:55:00.000Z

    """
  stderr = """
    liftlog: line 1: not saved: conflicts with position 4
    liftlog: line 2: not saved: conflicts with position 2
    liftlog: repeats: 1
    liftlog: lines not confirmed: 2

    """
  with_part_of(mixed_log, lifts_before: 7, lifts_after: 9, () => {
    expect run_command("append site -w 1", input) == CommandResult { exit_code: 1, stdout, stderr }
  })
}

test "a number is a # and digits that fit in 64 bits, in the second of four fields" {
  input = """
    Tower 1,2,500,2027-01-06T10:00:00Z
    Tower 1,#,5,2027-01-06T10:00:00Z
    Tower 1,#+3,5,2027-01-06T10:00:00Z
    Tower 1,# 3,5,2027-01-06T10:00:00Z
    Tower 1,#3,2027-01-06T10:00:00Z
    Tower 10,#18446744073709551616,5,2027-01-06T10:00:00Z
    Tower 10,#18446744073709551615,5,2027-01-06T10:00:00Z
    Tower 10,#0,5,2027-01-06T10:01:00Z
    Crawler,#4,5,2027-01-06T10:02:00Z
    #3,5,2027-01-06T10:03:00Z

    """
  stdout = """
    10,Tower 10,#18446744073709551615,5,2027-01-06T10:00:00.000Z
    11,Tower 10,#0,5,2027-01-06T10:01:00.000Z
    12,Crawler,#4,5,2027-01-06T10:02:00.000Z
    13,#3,5,2027-01-06T10:03:00.000Z

    """
  stderr = """
    liftlog: line 1: not saved: expected CRANE,KILOGRAMS,TIME or CRANE,#NUMBER,KILOGRAMS,TIME
    liftlog: line 2: not saved: the number isn't one from #0 to #18446744073709551615
    liftlog: line 3: not saved: the number isn't one from #0 to #18446744073709551615
    liftlog: line 4: not saved: the number isn't one from #0 to #18446744073709551615
    liftlog: line 5: not saved: the load isn't a whole number of kilograms
    liftlog: line 6: not saved: the number isn't one from #0 to #18446744073709551615
    liftlog: lines not confirmed: 6

    """
  with_part_of(mixed_log, lifts_before: 9, lifts_after: 13, () => {
    expect run_command("append site -w 1", input) == CommandResult { exit_code: 1, stdout, stderr }
  })
}

test "gaps and recover cover a log of lifts with and without numbers" {
  stdout = "Crawler,1,4,2-3\n"
    + "Tower 1,1,9,3-5 8\n"
    + "Tower 10,0,18446744073709551615,1-18446744073709551614\n"
    + "tower 1,9,9,\n"
  with_part_of(mixed_log, lifts_before: 13, lifts_after: 13, () => {
    expect run_command("gaps site") == CommandResult { stdout }
    expect run_command("recover site") == CommandResult { stdout: "lifts in the log: 13\n" }
  })
}
