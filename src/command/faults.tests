// Failed syncs and writes, kills and power cuts.
import server/scenarios {
  CommandResult, becomes_true, main_host, power_loss, run_command, write_file,
}
import ../helpers { lift_range, sample_log }
import ../main { lines, log_path, numbered_lines, start_writer, with_positions, with_tool }

with scenarios

test "after a failed sync, a writer refuses every line until it's started again" {
  with_tool(() => {
    writer = start_writer(lines(1, 1))

    main_host().edit_disk(disk => disk.failing_syncs = 1)
    writer.type_text(lines(7, 8))
    expect becomes_true(1s, () => writer.stderr().contains("line 3"))
    writer.type_text(lines(9, 9))
    writer.close_input()
    expect writer.wait_for_exit(1s) == 1 and writer.stdout() == with_positions(1, 1)
    expect writer.stderr().lines() == [
      `liftlog: line 2: not saved: "site/lifts.log": the system reported an error`,
      `liftlog: line 3: not saved: "site/lifts.log": the system reported an error`,
      "liftlog: line 4: not saved: the log is blocked until recovery has run",
      "liftlog: lines not confirmed: 3",
    ]

    expect run_command("append site", input: lines(2, 2))
      == CommandResult { stdout: with_positions(2, 2) }
    expect run_command("read site") == CommandResult { stdout: with_positions(1, 2) }
  })
}

// Checks what a run that was sent the lifts 1 to `sent`, one to a line, said about them.
fn expect_answers_hold(answers: CommandResult, sent: Size, saved: [Text]) {
  for confirmed in answers.stdout.lines() { expect saved.has(confirmed) }
  for index, lift in lift_range(1, sent) {
    copies = saved.count(line => line.ends_with(",{lift.line()}"))
    expect copies <= if answers.stderr.contains("line {index + 1}: not saved") { 0 } else { 1 }
  }

  if answers.exit_code == 0 { expect answers.stdout.lines().size == sent }
}

test "whatever fails during an append, its answers hold and the next run carries on" {
  with_tool(() => {
    earlier = if each(true, false) {
      run_command("append site", input: lines(50, 51)).stdout
    } else {
      ""
    }

    answers = simulate(() => run_command("append site -w 2", input: lines(1, 5)))
    later = run_command("append site", input: lines(60, 60))
    expect later.exit_code == 0

    power_loss()
    saved = run_command("read site")
    expect saved.exit_code == 0 and saved.stderr == ""
    expect saved.stdout.starts_with(earlier) and saved.stdout.ends_with(later.stdout)
    expect_answers_hold(answers, 5, saved.stdout.lines().map(line => copy line))
  })
}

test "whatever fails during an append, sending everything again saves each numbered lift once" {
  input = numbered_lines([1, 1, 2, 3, 2, 4])
  with_tool(() => {
    first = simulate(() => run_command("append site -w 2", input))
    second = run_command("append site -w 3", input)
    expect second.exit_code == 0 and second.stdout.lines().size == 6

    power_loss()
    saved = run_command("read site").stdout.lines()
    expect saved.size == 4 and Set.of(saved) == Set.of(second.stdout.lines())
    for confirmed in first.stdout.lines() { expect saved.has(confirmed) }
  })
}

test "whatever fails during recovery, running it again finishes the job" {
  log = sample_log([2, 3], marked: each(1, 2))
  with_tool(() => {
    write_file(log_path, log.bytes + [7, 7, 7])
    _ = simulate(() => run_command("recover site"))
    expect run_command("recover site").stdout == "lifts in the log: 5\n"

    power_loss()
    expect run_command("read site") == CommandResult { stdout: with_positions(1, 5) }
  })
}
