// These tests run the real main on a simulated machine.
import file_changes
import sim
import server/scenarios {
  CommandResult, becomes_true, check_concurrent, main_host, power_loss, read_file_bytes,
  run_command, start_command,
}
import server/scenarios { write_file }
import ./helpers { lift_range, numbered_lift, sample_log, with_byte_changed }

with scenarios

const log_path: Str = "site/lifts.log"

fn with_tool(scene: fn()) { scenarios.run(main, autostart: false, scene) }

fn gaps_since(time: Str) -> CommandResult { run_command("gaps site --since '{time}'") }

// The input for lifts `first` to `last`.
fn lines(first: Size, last: Size) -> Text {
  lift_range(first, last).map(lift => "{lift.line()}\n").join("")
}

// The input for lifts that have these numbers from their consoles.
fn numbered_lines(numbers: [Size]) -> Text {
  numbers.map(number => "{numbered_lift(number).line()}\n").join("")
}

// The output for lifts `first` to `last`, when lift n is at position n.
fn with_positions(first: Size, last: Size) -> Text {
  lift_range(first, last).map(lift => "{lift.load_kg},{lift.line()}\n").join("")
}

// Runs the scene on a log that has the first lifts of `shown`, which is what `read` prints for a
// whole log. Then checks that it has grown to just the first `lifts_after` of them.
fn with_part_of(shown: Str, lifts_before: Size, lifts_after: Size, scene: fn()) {
  shown_lines = shown.lines().map(line => "{line}\n")
  input = shown_lines[..lifts_before].filter_map(line => line.cut(',').1).join("")
  with_tool(() => {
    if lifts_before > 0 { expect run_command("append site -w 1", input).exit_code == 0 }
    scene()
    expect run_command("read site") == CommandResult { stdout: shown_lines[..lifts_after].join("") }
  })
}

// Starts `append` on a new log, and returns it, still running, once it has confirmed this line.
fn start_writer(first_line: Str) -> scenarios.HostProcess {
  writer = start_command("append site")
  writer.type_text(first_line)
  expect becomes_true(1s, () => writer.stdout() == "1,{first_line}")
  writer
}

// How a command ends if it finds damage here, and has printed nothing.
fn damage_report(at: layout.Boundary, problem: Str) -> CommandResult {
  place = "after position {at.lift_count} (byte {at.offset})"
  CommandResult { exit_code: 3, stderr: "liftlog: the log is damaged {place}: {problem}\n" }
}

test "each lift is confirmed with its position, and reads back" {
  with_tool(() => {
    expect run_command("append site", input: "Tower 1,2500,2027-01-06T09:30:00+01:00\n")
      == CommandResult { stdout: "1,Tower 1,2500,2027-01-06T08:30:00.000Z\n" }
    expect run_command("append site --writers 1", input: lines(2, 4))
      == CommandResult { stdout: with_positions(2, 4) }
    expect run_command("read site")
      == CommandResult { stdout: "1,Tower 1,2500,2027-01-06T08:30:00.000Z\n{with_positions(2, 4)}" }
  })
}

test "with any number of writers, the log has just what was confirmed" (
  count: u8,
  writers: WriterCount,
) {
  with_tool(() => {
    appended = run_command("append site -w {writers}", input: lines(1, count))
    expect appended.exit_code == 0 and appended.stderr == ""

    saved = run_command("read site").stdout.lines()
    expect saved.sorted() == appended.stdout.lines().sorted()
    expect saved.filter_map(line => line.cut(',').1).sorted() == lines(1, count).lines().sorted()
  })
}

test "a bad line is reported, and the others are saved" {
  with_tool(() => {
    expect run_command("append site -w 1", input: "{lines(1, 1)}\nT1,heavy,now\n{lines(2, 2)}")
      == CommandResult {
        exit_code: 1,
        stdout: with_positions(1, 2),
        stderr: "liftlog: line 3: not saved: the load isn't a whole number of kilograms\n"
          + "liftlog: lines not confirmed: 1\n",
      }
  })
}

test "a running writer confirms lifts as they come, and lets in readers but no other writer" {
  with_tool(() => {
    writer = start_writer(lines(1, 1))
    expect run_command("read site") == CommandResult { stdout: with_positions(1, 1) }

    second = run_command("append site", input: lines(9, 9))
    expect second
      == CommandResult { exit_code: 2, stderr: "liftlog: another writer has the log open\n" }

    writer.type_text(lines(2, 2))
    writer.close_input()
    expect writer.wait_for_exit(1s) == 0 and writer.stdout() == with_positions(1, 2)
  })
}

test "damage is reported after the lifts before it, and nothing is added" {
  log = sample_log([2, 1, 1], marked: 3)
  at = log.boundaries[1]
  damaged = with_byte_changed(log.bytes, at.offset + 30)
  report = damage_report(at, "a batch's lifts are corrupt")
  with_tool(() => {
    write_file(log_path, damaged)
    expect run_command("read site") == CommandResult { ..report, stdout: with_positions(1, 2) }
    expect run_command("append site", input: lines(5, 5)) == report
    expect run_command("recover site") == report
    expect read_file_bytes(log_path) == damaged
  })
}

test "read shows the lifts before damage that lies after the mark" {
  log = sample_log([1, 1, 1, 1], marked: 1)
  at = log.boundaries[2]
  report = damage_report(at, "a batch's lifts are corrupt")
  with_tool(() => {
    write_file(log_path, with_byte_changed(log.bytes, at.offset + 30))
    expect run_command("recover site") == report
    expect run_command("read site") == CommandResult { ..report, stdout: with_positions(1, 2) }
    expect run_command("gaps site") == report
  })
}

test "a corrupt header after the mark doesn't get the batches behind it dropped" {
  log = sample_log([2, 1, 3], marked: 1)
  at = log.boundaries[1]
  damaged = with_byte_changed(log.bytes, at.offset + 8)
  report = damage_report(at, "a batch's header is corrupt")
  with_tool(() => {
    write_file(log_path, damaged)
    expect run_command("recover site") == report
    expect run_command("append site", input: lines(7, 7)) == report
    expect read_file_bytes(log_path) == damaged
  })
}

test "a confirmed batch isn't dropped because its mark is damaged too" {
  log = sample_log([2, 3], marked: 2)
  damaged = with_byte_changed(with_byte_changed(log.bytes, 0), log.bytes.size - 1)
  report = damage_report(log.boundaries[1], "a batch and one of the marks are both corrupt")
  with_tool(() => {
    write_file(log_path, damaged)
    expect run_command("append site", input: lines(6, 6)) == report
    expect run_command("recover site") == report
    expect read_file_bytes(log_path) == damaged
  })
}

// What may befall a batch. A batch of one lift is longer than 32 bytes.
type Harm = header_changed | body_changed | zeroed | cut_before | cut_in_header | cut_in_body

fn Harm.apply(self, edit bytes: List<u8>, from: Int, to: Int) {
  match self {
    :header_changed => bytes[from + 8] ^= 1
    :body_changed => bytes[to - 1] ^= 1
    :zeroed => bytes[from..to].fill(0)
    :cut_before => bytes.truncate(from)
    :cut_in_header => bytes.truncate(from + 8)
    :cut_in_body => bytes.truncate(to - 1)
  }
}

// Checks `read` and `gaps` against `recover`, on a log whose marks cover this many lifts.
fn expect_readers_agree_with_recovery(bytes: [u8], marked_lifts: Size, marked_size: Size) {
  write_file(log_path, bytes)
  (shown, report) = (run_command("read site"), run_command("gaps site"))
  expect read_file_bytes(log_path) == copy bytes
  expect (report.exit_code, report.stderr) == (shown.exit_code, shown.stderr)

  recovered = run_command("recover site")
  if recovered.exit_code == 3 {
    position = recovered.stderr.words().get(7)?.to_int() else panic("it names a position")
    expect shown == CommandResult { ..recovered, stdout: with_positions(1, position) }
  } else {
    expect recovered.exit_code == 0 and shown.stdout == with_positions(1, marked_lifts)
    expect shown.exit_code == if bytes.size == marked_size { 0 } else { 4 }
  }
}

type BatchCount = Int where 0 <= it <= 4

test "whatever befalls a log, read reports damage just as recover does, after every lift before it" (
  marked: BatchCount,
  harms: [Harm?; 4],
  has_torn_tail: Bool,
  spoils_later_mark: Bool,
  spoils_earlier_mark: Bool,
) {
  log = sample_log([2, 1, 3, 1], marked)
  var bytes = log.bytes + if has_torn_tail { [7, 7, 7] } else { [] }
  for index, harm in reverse harms {
    if harm is some(done) {
      done.apply(edit bytes, log.boundaries[index].offset, log.boundaries[index + 1].offset)
    }
  }

  // Of the two marks, the later is in this slot.
  later = layout.Slot.all[marked % 2]
  if spoils_later_mark { bytes[later.offset + 9] ^= 1 }
  if spoils_earlier_mark { bytes[later.other().offset + 9] ^= 1 }
  mark = log.boundaries[if spoils_later_mark { max(marked - 1, 0) } else { marked }]
  with_tool(() => expect_readers_agree_with_recovery(bytes, mark.lift_count, mark.offset))
}

// Recovers the log, commits these batches, and goes away.
fn visit_as_writer(folder: Str, batches: [List<lifts.Lift>]) {
  var log = LiftLog.open("./{folder}")
  for batch in batches { _ = log.commit(batch) }
  log.close()
}

test "wherever in a reading a writer recovers and commits, a sound log isn't called damaged" {
  log = sample_log([2, 9], marked: 1)
  (marked, unmarked) = (log.bytes[..log.boundaries[1].offset], log.boundaries[1].offset)
  bytes = each(
    copy marked,
    marked + List.filled(300, u8(7)),
    copy log.bytes[..log.bytes.size - 1],
    with_byte_changed(log.bytes, unmarked + 30),
    log.bytes + List.filled(300, u8(7)),
    with_byte_changed(log.bytes, 0),
  )
  batches = List.filled_by(each(0, 1, 3), index => lift_range(20 + index, 20 + index))
  with_tool(() => {
    for operation in 1..100 {
      folder = "site{operation}"
      write_file("{folder}/lifts.log", bytes)
      (shown, visited) = sim.pause_at_file_operation(
        operation,
        1m,
        () => run_command("read {folder}"),
        _ => main_host()
          .run_function(() => visit_as_writer(folder, batches) catch error { panic("{error}") }),
      )
      expect shown.exit_code is 0 | 4 and shown.stdout.starts_with(with_positions(1, 2))
      expect run_command("read {folder}").stdout.starts_with(shown.stdout)
      if visited is none { return }
    }

    panic("a reading takes few operations")
  })
}

test "read points out what follows the mark, and recover says what it did with it" {
  log = sample_log([2, 3], marked: 1)
  tail_size = log.bytes.size - log.boundaries[1].offset + 5
  with_tool(() => {
    write_file(log_path, with_byte_changed(log.bytes, 0) + [0; 5])
    expect run_command("read site") == CommandResult {
      exit_code: 4,
      stdout: with_positions(1, 2),
      stderr: "liftlog: {tail_size} more bytes aren't shown, so lifts may be missing: run recover\n",
    }

    expect run_command("recover site") == CommandResult {
      stdout: "lifts in the log: 5\n",
      stderr: "liftlog: rewrote a mark that couldn't be read\n"
        + "liftlog: lifts kept from after the last mark: 3\n"
        + "liftlog: dropped an unfinished tail of 5 bytes\n",
    }

    expect run_command("recover site") == CommandResult { stdout: "lifts in the log: 5\n" }
    expect run_command("read site") == CommandResult { stdout: with_positions(1, 5) }
  })
}

// What has become of a mark: it's as written, as it was two batches before, or damaged.
type MarkFate = kept | lost | damaged

test "whatever became of the marks, read exits with 0 just when it has shown all that's there" {
  log = sample_log([2, 1, 3], marked: 3)
  stale = sample_log([2, 1, 3], marked: 1).bytes
  var bytes = log.bytes + List.filled(each(0, 1), u8(7)), readable = List<Size>()
  for (slot, batch) in [(layout.Slot.first, 2), (layout.Slot.second, 3)] {
    (from, to) = (slot.offset, slot.offset + layout.mark_size)
    match each(MarkFate.all) {
      :kept => readable.push(log.boundaries[batch].lift_count)
      :lost => {
        bytes[from..to].copy_from(stale[from..to])
        readable.push(log.boundaries[batch - 2].lift_count)
      }
      :damaged => bytes = with_byte_changed(bytes, slot.offset + 9)
    }
  }

  with_tool(() => {
    write_file(log_path, bytes)
    shown = run_command("read site")
    expect shown.stdout == with_positions(1, readable.max() else 0)
    expect read_file_bytes(log_path) == bytes
    if readable.is_empty() {
      expect shown.exit_code == 3
    } else if readable == [6] and bytes.size > log.bytes.size {
      // The mark that can't be read may have covered the stray byte.
      expect shown.exit_code == 3 and shown.stderr == run_command("recover site").stderr
    } else if shown.stdout == with_positions(1, 6) and bytes.size == log.bytes.size {
      expect shown.exit_code == 0 and shown.stderr == ""
    } else {
      expect shown.exit_code == 4 and shown.stderr.contains("lifts may be missing")
    }
  })
}

test "bytes past the mark are work in progress while a writer has the log and both marks are good" {
  with_tool(() => {
    writer = start_writer(lines(1, 1))
    main_host().edit_disk(disk => disk.files[log_path].extend([7, 7, 7]))
    expect run_command("read site") == CommandResult { stdout: with_positions(1, 1) }

    if each(true, false) {
      writer.close_input()
      expect writer.wait_for_exit(1s) == 0
    } else {
      main_host().edit_disk(disk => disk.files[log_path][layout.Slot.second.offset] ^= 1)
    }

    expect run_command("read site") == CommandResult {
      exit_code: 4,
      stdout: with_positions(1, 1),
      stderr: "liftlog: 3 more bytes aren't shown, so lifts may be missing: run recover\n",
    }
  })
}

test "after a failed sync, a writer refuses every line until it's started again" {
  with_tool(() => {
    writer = start_writer(lines(1, 1))

    main_host().edit_disk(disk => disk.failing_syncs = 1)
    writer.type_text(lines(7, 8))
    expect becomes_true(1s, () => writer.stderr().contains("line 3"))
    writer.type_text(lines(9, 9))
    writer.close_input()
    expect writer.wait_for_exit(1s) == 1 and writer.stdout() == with_positions(1, 1)
    expect writer.stderr().lines() == [
      `liftlog: line 2: not saved: "site/lifts.log": the system reported an error`,
      `liftlog: line 3: not saved: "site/lifts.log": the system reported an error`,
      "liftlog: line 4: not saved: the log is blocked until recovery has run",
      "liftlog: lines not confirmed: 3",
    ]

    expect run_command("append site", input: lines(2, 2))
      == CommandResult { stdout: with_positions(2, 2) }
    expect run_command("read site") == CommandResult { stdout: with_positions(1, 2) }
  })
}

test "a missing log or a wrong option exits with 2" {
  with_tool(() => {
    expect run_command("read site") == CommandResult {
      exit_code: 2,
      stderr: "liftlog: \"site/lifts.log\": no such file or folder\n",
    }

    expect run_command("recover site").exit_code == 2 and read_file_bytes(log_path) is none
    expect run_command("append site --writers 0").exit_code == 2
    expect run_command("--help").stdout.contains("usage")
  })
}

// Checks what a run that was sent the lifts 1 to `sent`, one to a line, said about them.
fn expect_answers_hold(answers: CommandResult, sent: Size, saved: [Text]) {
  for confirmed in answers.stdout.lines() { expect saved.has(confirmed) }
  for index, lift in lift_range(1, sent) {
    copies = saved.count(line => line.ends_with(",{lift.line()}"))
    expect copies <= if answers.stderr.contains("line {index + 1}: not saved") { 0 } else { 1 }
  }

  if answers.exit_code == 0 { expect answers.stdout.lines().size == sent }
}

test "whatever fails during an append, its answers hold and the next run carries on" {
  with_tool(() => {
    earlier = if each(true, false) {
      run_command("append site", input: lines(50, 51)).stdout
    } else {
      ""
    }

    answers = simulate(() => run_command("append site -w 2", input: lines(1, 5)))
    later = run_command("append site", input: lines(60, 60))
    expect later.exit_code == 0

    power_loss()
    saved = run_command("read site")
    expect saved.exit_code == 0 and saved.stderr == ""
    expect saved.stdout.starts_with(earlier) and saved.stdout.ends_with(later.stdout)
    expect_answers_hold(answers, 5, saved.stdout.lines().map(line => copy line))
  })
}

test "whatever fails during recovery, running it again finishes the job" {
  log = sample_log([2, 3], marked: each(1, 2))
  with_tool(() => {
    write_file(log_path, log.bytes + [7, 7, 7])
    _ = simulate(() => run_command("recover site"))
    expect run_command("recover site").stdout == "lifts in the log: 5\n"

    power_loss()
    expect run_command("read site") == CommandResult { stdout: with_positions(1, 5) }
  })
}

// The ways in which another log may come to stand where one is being recovered.
type Replacement = folder_moved | folder_removed | file_moved | renamed_over | copied_over

fn Replacement.apply(self, folder: Str, other: [u8]) {
  path: Path = "./{folder}/lifts.log"
  match self {
    :folder_moved => io.rename("./{folder}", "./{folder}.old")
    :folder_removed => io.remove_tree("./{folder}")
    :file_moved => io.rename(path, "./{folder}/old.log")
    :renamed_over | :copied_over => {}
  }

  io.make_folders("./{folder}")
  if self is :copied_over { file_changes.create(path).add(other) } else { io.save(path, other) }
}

// What became of the other log, when it came at some point in a command.
type Fate =
  | recovered  // It came before recovery began, so it's the one that was recovered.
  | refused    // It's untouched, and the command said that the log was moved or replaced.
  | unseen     // It's untouched, and came once recovery was over.
  | harmed

// Runs the command on `log` again and again, and replaces that at each file operation in turn.
fn fates_of_other_log(command: Str, log: [u8], replacement: Replacement) -> List<Fate> {
  other = sample_log([1, 1, 4], marked: 3).bytes + [7]
  refusal = CommandResult { exit_code: 2, stderr: "liftlog: the log was moved or replaced\n" }
  var fates = List<Fate>()
  loop {
    folder = "site{fates.size}"
    write_file("{folder}/lifts.log", log)
    (answer, replaced) = sim.pause_at_file_operation(
      fates.size + 1,
      1m,
      () => run_command("{command} {folder}"),
      _ => main_host()
        .run_function(() => replacement.apply(folder, other) catch error { panic("{error}") }),
    )
    if replaced is none { return fates }

    is_untouched = read_file_bytes("{folder}/lifts.log") == other
    if is_untouched {
      expect answer == refusal or answer.exit_code == 0
      fates.push(if answer == refusal { :refused } else { :unseen })
    } else {
      is_whole = run_command("read {folder}") == CommandResult { stdout: with_positions(1, 6) }
      fates.push(if is_whole and answer.exit_code == 0 { :recovered } else { :harmed })
    }
  }
}

test "whenever and however a log is replaced during recovery, the other is left alone" {
  (replacement, is_copied) = (each(Replacement.all), each(false, true))
  log = sample_log([2, 3], marked: if is_copied { 1 } else { 2 }).bytes + [7, 7, 7]
  with_tool(() => {
    var fates = fates_of_other_log("recover", log, replacement)

    // No system call both checks a file and changes it, which leaves the instants in README.md:
    // just before the copy's rename and, in the same file, before the cut and each mark.
    renames = if is_copied { 1 } else { 0 }
    expect fates.count(fate => fate is :harmed) == match replacement {
      :folder_moved | :folder_removed => 0
      :file_moved | :renamed_over => renames
      :copied_over => renames + 3
    }

    fates.retain(fate => fate is not :harmed)
    fates.dedup()
    expect fates == [:recovered, :refused, :unseen]
  })
}

test "two commands at once act as if one ran after the other" {
  with_tool(() => {
    if each(true, false) { write_file(log_path, sample_log([2, 1], marked: 1).bytes) }
    check_concurrent(
      "append site",
      "append site",
      reads: ["read site"],
      busy: ["another writer"],
      first_input: lines(10, 10),
      second_input: lines(20, 20),
    )
  })
}

test "a log goes on under any spelling of its folder, whatever else is in there" {
  input = "Tower 1,2500,2027-01-06T08:30:00Z\n"
    + "Crawler,800,2027-01-06T08:31:00+0530\n"
    + "Tower 1,1200,2027-01-06T08:32:00.25-05:00\n"
  first_three = "1,Tower 1,2500,2027-01-06T08:30:00.000Z\n"
    + "2,Crawler,800,2027-01-06T03:01:00.000Z\n"
    + "3,Tower 1,1200,2027-01-06T13:32:00.250Z\n"
  fourth = "4,Mobile,950,2027-01-06T04:10:00.000Z\n"
  with_tool(() => {
    expect run_command("append site -w 1", input) == CommandResult { stdout: first_three }
    expect run_command("read site") == CommandResult { stdout: first_three }

    respelled = run_command(
      "append ./site/../site/ -w 1",
      input: "Mobile,950,2027-01-06T09:40:00+05\nMobile,950,2027-01-06T09:40:00+05:30\n",
    )
    expect respelled.exit_code == 1 and respelled.stdout == fourth
    expect respelled.stderr.contains("line 1")

    write_file("site/old.log", "another file in the folder is no concern of the log's\n")
    expect run_command("recover site") == CommandResult { stdout: "lifts in the log: 4\n" }
    expect run_command("read site") == CommandResult { stdout: first_three + fourth }
  })
}

test "a file that isn't a log is damage" {
  with_tool(() => {
    write_file(log_path, "1,Tower 1,2500,2027-01-06T08:30:00.000Z\n")
    shown = run_command("read site")
    expect shown.exit_code == 3 and shown.stdout == "" and shown.stderr.contains("damaged")
  })
}

test "a log that was moved aside is missing" {
  with_tool(() => {
    write_file("site/old.log", "moved aside\n")
    answer = run_command("{each("read", "recover")} site")
    expect answer.exit_code == 2 and answer.stdout == "" and answer.stderr.contains("lifts.log")
  })
}

// What `read` shows for a log of lifts with and without numbers.
const mixed_log: Str = """
  1,Tower 1,#1,2500,2027-01-06T08:30:00.000Z
  2,Crawler,#1,800,2027-01-06T08:31:00.000Z
  3,Tower 1,2500,2027-01-06T08:30:00.000Z
  4,Tower 1,#9,1200,2027-01-06T09:10:00.000Z
  5,Tower 1,2500,2027-01-06T08:30:00.000Z
  6,Tower 1,#2,2500,2027-01-06T08:30:00.000Z
  7,Tower 1,#7,300,2027-01-06T09:00:00.000Z
  8,tower 1,#9,1250,2027-01-06T09:10:00.000Z
  9,Tower 1,#6,450,2027-01-06T08:55:00.000Z
  10,Tower 10,#18446744073709551615,5,2027-01-06T10:00:00.000Z
  11,Tower 10,#0,5,2027-01-06T10:01:00.000Z
  12,Crawler,#4,5,2027-01-06T10:02:00.000Z
  13,#3,5,2027-01-06T10:03:00.000Z

  """

test "a numbered lift is saved once however it's spelled, and any other each time" {
  input = """
    Tower 1,#1,2500,2027-01-06T08:30:00Z
    Crawler,#1,800,2027-01-06T08:31:00Z
    Tower 1,2500,2027-01-06T08:30:00Z
    Tower 1, #009 ,1200,2027-01-06T09:10:00Z
     Tower 1 ,#01,02500,2027-01-06T14:00:00+05:30
    Tower 1,2500,2027-01-06T08:30:00Z
    Tower 1,#2,2500,2027-01-06T08:30:00Z

    """
  stdout = """
    1,Tower 1,#1,2500,2027-01-06T08:30:00.000Z
    2,Crawler,#1,800,2027-01-06T08:31:00.000Z
    3,Tower 1,2500,2027-01-06T08:30:00.000Z
    4,Tower 1,#9,1200,2027-01-06T09:10:00.000Z
    1,Tower 1,#1,2500,2027-01-06T08:30:00.000Z
    5,Tower 1,2500,2027-01-06T08:30:00.000Z
    6,Tower 1,#2,2500,2027-01-06T08:30:00.000Z

    """
  stderr = "liftlog: repeats: 1\n"
  with_part_of(mixed_log, lifts_before: 0, lifts_after: 6, () => {
    expect run_command("append site -w 1", input) == CommandResult { stdout, stderr }
  })
}

test "copies that arrive together are saved once" {
  input = "Tower 1,#7,300,2027-01-06T09:00:00Z\n".repeat(5)
  stdout = "7,Tower 1,#7,300,2027-01-06T09:00:00.000Z\n".repeat(5)
  stderr = "liftlog: repeats: 4\n"
  with_part_of(mixed_log, lifts_before: 6, lifts_after: 7, () => {
    expect run_command("append site -w 8", input) == CommandResult { stdout, stderr }
  })
}

test "a later run tells repeats from conflicts, and saves neither" {
  input = """
    Tower 1,#9,1250,2027-01-06T09:10:00Z
    Crawler,#1,800,2027-01-06T08:31:00.000001Z
    tower 1,#9,1250,2027-01-06T09:10:00Z
    Tower 1,#9,1200,2027-01-06T09:10:00Z
    Tower 1,#6,450,2027-01-06T08:55:00Z

    """
  stdout = """
    8,tower 1,#9,1250,2027-01-06T09:10:00.000Z
    4,Tower 1,#9,1200,2027-01-06T09:10:00.000Z
    9,Tower 1,#6,450,2027-01-06T08:55:00.000Z

    """
  stderr = """
    liftlog: line 1: not saved: conflicts with position 4
    liftlog: line 2: not saved: conflicts with position 2
    liftlog: repeats: 1
    liftlog: lines not confirmed: 2

    """
  with_part_of(mixed_log, lifts_before: 7, lifts_after: 9, () => {
    expect run_command("append site -w 1", input) == CommandResult { exit_code: 1, stdout, stderr }
  })
}

test "a number is a # and digits that fit in 64 bits, in the second of four fields" {
  input = """
    Tower 1,2,500,2027-01-06T10:00:00Z
    Tower 1,#,5,2027-01-06T10:00:00Z
    Tower 1,#+3,5,2027-01-06T10:00:00Z
    Tower 1,# 3,5,2027-01-06T10:00:00Z
    Tower 1,#3,2027-01-06T10:00:00Z
    Tower 10,#18446744073709551616,5,2027-01-06T10:00:00Z
    Tower 10,#18446744073709551615,5,2027-01-06T10:00:00Z
    Tower 10,#0,5,2027-01-06T10:01:00Z
    Crawler,#4,5,2027-01-06T10:02:00Z
    #3,5,2027-01-06T10:03:00Z

    """
  stdout = """
    10,Tower 10,#18446744073709551615,5,2027-01-06T10:00:00.000Z
    11,Tower 10,#0,5,2027-01-06T10:01:00.000Z
    12,Crawler,#4,5,2027-01-06T10:02:00.000Z
    13,#3,5,2027-01-06T10:03:00.000Z

    """
  stderr = """
    liftlog: line 1: not saved: expected CRANE,KILOGRAMS,TIME or CRANE,#NUMBER,KILOGRAMS,TIME
    liftlog: line 2: not saved: the number isn't one from #0 to #18446744073709551615
    liftlog: line 3: not saved: the number isn't one from #0 to #18446744073709551615
    liftlog: line 4: not saved: the number isn't one from #0 to #18446744073709551615
    liftlog: line 5: not saved: the load isn't a whole number of kilograms
    liftlog: line 6: not saved: the number isn't one from #0 to #18446744073709551615
    liftlog: lines not confirmed: 6

    """
  with_part_of(mixed_log, lifts_before: 9, lifts_after: 13, () => {
    expect run_command("append site -w 1", input) == CommandResult { exit_code: 1, stdout, stderr }
  })
}

test "gaps and recover cover a log of lifts with and without numbers" {
  stdout = "Crawler,1,4,2-3\n"
    + "Tower 1,1,9,3-5 8\n"
    + "Tower 10,0,18446744073709551615,1-18446744073709551614\n"
    + "tower 1,9,9,\n"
  with_part_of(mixed_log, lifts_before: 13, lifts_after: 13, () => {
    expect run_command("gaps site") == CommandResult { stdout }
    expect run_command("recover site") == CommandResult { stdout: "lifts in the log: 13\n" }
  })
}

test "whatever fails during an append, sending everything again saves each numbered lift once" {
  input = numbered_lines([1, 1, 2, 3, 2, 4])
  with_tool(() => {
    first = simulate(() => run_command("append site -w 2", input))
    second = run_command("append site -w 3", input)
    expect second.exit_code == 0 and second.stdout.lines().size == 6

    power_loss()
    saved = run_command("read site").stdout.lines()
    expect saved.size == 4 and Set.of(saved) == Set.of(second.stdout.lines())
    for confirmed in first.stdout.lines() { expect saved.has(confirmed) }
  })
}

test "gaps covers what read shows, with read's warnings and exit codes, but is silent on damage" {
  with_tool(() => {
    expect run_command("gaps site") == run_command("read site")
    expect gaps_since("2027-01-01T00:00:00Z") == run_command("read site")
    expect run_command("append site", input: numbered_lines([3, 9])).exit_code == 0
    some(earlier) = read_file_bytes(log_path) else panic("append makes the log")
    expect run_command("append site", input: numbered_lines([6])).exit_code == 0
    some(whole) = read_file_bytes(log_path) else panic("append keeps the log")

    (bytes, exit_code, stdout) = each(
      (copy whole, 0, "T0,3,9,4-5 7-8\n"),
      (earlier + whole[earlier.size..], 4, "T0,3,9,4-8\n"),
      (with_byte_changed(whole, whole.size - 1), 3, ""),
      (copy "1,Tower 1,#1,2500,2027-01-06T08:30:00.000Z\n".bytes, 3, ""),
    )
    write_file(log_path, bytes)
    stderr = run_command("read site").stderr
    expect run_command("gaps site") == CommandResult { exit_code, stdout, stderr }
    expect gaps_since("2027-01-01T00:00:00Z") == CommandResult { exit_code, stdout, stderr }
    expect gaps_since("2028-01-01T00:00:00Z") == CommandResult { exit_code, stderr }
    expect stderr.contains("damaged") == (exit_code == 3) and read_file_bytes(log_path) == bytes
  })
}

test "gaps runs beside a writer, and takes bytes past the mark for its work in progress" {
  with_tool(() => {
    _writer = start_writer(numbered_lines([3]))
    main_host().edit_disk(disk => disk.files[log_path].extend([7, 7, 7]))
    expect run_command("gaps site") == CommandResult { stdout: "T0,3,3,\n" }
    expect gaps_since("2027-01-01T00:00:00Z") == CommandResult { stdout: "T0,3,3,\n" }
  })
}

test "gaps --since reports on the lifts from that instant on" {
  input = """
    Tower 1,#1,2500,2027-01-05T08:00:00Z
    Tower 1,#4,900,2027-01-05T15:00:00Z
    Crawler,#1,800,2027-01-05T09:00:00Z
    Tower 1,#12,700,2027-01-06T09:00:00Z
    Tower 1,#6,1200,2027-01-06T06:00:00Z
    Tower 1,#10,450,2027-01-06T13:00:00+05:30
    Crawler,800,2027-01-06T08:00:00Z
    Mobile,#70,950,2027-01-06T08:15:00Z
    Crawler,#3,800,2027-01-05T16:00:00Z

    """
  whole = CommandResult { stdout: "Crawler,1,3,2\nMobile,70,70,\nTower 1,1,12,2-3 5 7-9 11\n" }
  with_tool(() => {
    expect run_command("append site -w 1", input).exit_code == 0
    expect run_command("gaps site") == whole
    expect gaps_since("2027-01-06T06:00:00Z")
      == CommandResult { stdout: "Mobile,70,70,\nTower 1,6,12,7-9 11\n" }
    expect gaps_since("2027-01-06T07:00:00.000001+01:00")
      == CommandResult { stdout: "Mobile,70,70,\nTower 1,10,12,11\n" }
    expect gaps_since("1969-12-31T00:00:00Z") == whole
    expect gaps_since("2027-01-07T00:00:00Z") == CommandResult {}
  })
}

test "a lift from a clock that was set back isn't missing" {
  input = """
    T,#1,5,2027-01-06T08:00:00Z
    T,#2,5,0000-01-01T00:00:00Z
    T,#4,5,2027-01-06T09:00:00Z
    T,#6,5,1969-12-31T23:59:59Z

    """
  with_tool(() => {
    expect run_command("append site", input).exit_code == 0
    expect gaps_since("2027-01-06T06:00:00Z") == CommandResult { stdout: "T,1,4,3\n" }
    expect run_command("gaps site") == CommandResult { stdout: "T,1,6,3 5\n" }
  })
}

test "--since takes the times that a lift does, and as the same instants" {
  time = each(
    "2027-01-06T06:00:00+0530",
    " 2027-01-06T06:00:00-05:00 ",
    "2027-01-06T06:00:00.0000019Z",
    "1969-12-31T23:59:59.9999999Z",
    "0000-01-01T00:00:00Z",
    "9999-12-31T23:59:59.999999Z",
  )
  with_tool(() => {
    expect run_command("append site", input: "T,#1,5,{time}").exit_code == 0
    expect gaps_since(time) == CommandResult { stdout: "T,1,1,\n" }
  })
}

fn expect_since_refused(answer: CommandResult) {
  expect answer.exit_code == 2 and answer.stdout == ""
  expect answer.stderr.lines()[0].contains("--since")
}

test "--since refuses the times that a lift does" {
  time = each(
    "2027-01-06T06:00:00+05",
    "2027-01-06T06:00:00-05 ",
    "2027-01-06T06:00:00",
    "2027-02-30T06:00:00Z",
    "2027-01-06",
    "6",
    "",
  )
  with_tool(() => {
    expect run_command("append site", input: "{numbered_lines([3])}T,#1,5,{time}").exit_code == 1
    expect_since_refused(gaps_since(time))
  })
}

test "--since needs a time, and only gaps takes it" {
  with_tool(() => {
    expect run_command("append site", input: numbered_lines([3])).exit_code == 0
    expect_since_refused(run_command("gaps site --since"))
    expect_since_refused(run_command("gaps --since site"))
    for command in ["append", "read", "recover"] {
      expect_since_refused(run_command("{command} site --since 2027-01-06T06:00:00Z"))
    }
  })
}

// What `read` shows for a log that was sent files with byte-order marks.
const joined_files_log: Str = """
  1,A,#2,5,2027-01-06T08:30:00.000Z
  2,A,#1,700,2027-01-06T08:20:00.000Z
  3,A,#3,900,2027-01-06T08:40:00.000Z
  4,A,#5,450,2027-01-06T08:50:00.000Z
  5,Crawler,800,2027-01-06T08:51:00.000Z
  6,A,#6,300,2027-01-06T08:55:00.000Z
  7,A\u{feff}B,#1,5,2027-01-06T08:56:00.000Z

  """

test "byte-order marks are dropped from the start of each line" {
  twice = "\u{feff}A,#2,5,2027-01-06T08:30:00Z\n".repeat(2)
  input = """
    A,#1,700,2027-01-06T08:20:00Z
    \u{feff}A,#3,900,2027-01-06T08:40:00Z
    \u{feff}
     \u{feff} \u{feff}
    \u{feff}\u{feff} \u{feff}A,#5,450,2027-01-06T08:50:00Z
     \u{feff}Crawler,800,2027-01-06T08:51:00Z

    """
  stdout = """
    2,A,#1,700,2027-01-06T08:20:00.000Z
    3,A,#3,900,2027-01-06T08:40:00.000Z
    4,A,#5,450,2027-01-06T08:50:00.000Z
    5,Crawler,800,2027-01-06T08:51:00.000Z

    """
  with_part_of(joined_files_log, lifts_before: 0, lifts_after: 5, () => {
    expect run_command("append site -w 1", input: twice) == CommandResult {
      stdout: "1,A,#2,5,2027-01-06T08:30:00.000Z\n".repeat(2),
      stderr: "liftlog: repeats: 1\n",
    }

    expect run_command("append site -w 1", input) == CommandResult { stdout }
  })
}

test "byte-order marks hide no mistake, and are kept anywhere but at a line's start" {
  conflicting = """
    \u{feff}\u{feff}A,#6,300,2027-01-06T08:55:00Z
    \u{feff}A,#3,950,2027-01-06T08:40:00Z

    """
  input = """
    A\u{feff}B,#1,5,2027-01-06T08:56:00Z
    \u{feff},#1,5,2027-01-06T08:57:00Z
    A,#7,\u{feff}5,2027-01-06T08:58:00Z

    """
  stdout = "7,A\u{feff}B,#1,5,2027-01-06T08:56:00.000Z\n"
  stderr = """
    liftlog: line 2: not saved: the crane's name is empty or has a control character
    liftlog: line 3: not saved: the load isn't a whole number of kilograms
    liftlog: lines not confirmed: 2

    """
  with_part_of(joined_files_log, lifts_before: 5, lifts_after: 7, () => {
    expect run_command("append site -w 1", input: conflicting) == CommandResult {
      exit_code: 1,
      stdout: "6,A,#6,300,2027-01-06T08:55:00.000Z\n",
      stderr: "liftlog: line 2: not saved: conflicts with position 3\n"
        + "liftlog: lines not confirmed: 1\n",
    }

    expect run_command("append site -w 1", input) == CommandResult { exit_code: 1, stdout, stderr }
  })
}

test "a byte-order mark inside a name makes a different crane" {
  with_part_of(joined_files_log, lifts_before: 7, lifts_after: 7, () => {
    expect run_command("gaps site") == CommandResult { stdout: "A,1,6,4\nA\u{feff}B,1,1,\n" }
    expect run_command("recover site") == CommandResult { stdout: "lifts in the log: 7\n" }
  })
}

test "a name that was saved with a byte-order mark reads as it was saved" {
  lift = lifts.Lift { ..numbered_lift(1), crane: "\u{feff}A" }
  with_tool(() => {
    write_file(log_path, layout.empty_log() + layout.encode_batch(0, [lift]))
    expect run_command("recover site").stdout == "lifts in the log: 1\n"
    expect run_command("read site").stdout == "1,\u{feff}A,#1,1,2027-01-15T08:00:00.000Z\n"
    expect run_command("gaps site").stdout == "\u{feff}A,1,1,\n"
  })
}

// What may come before or after a line's fields, and can't be seen.
table Unseen       | bytes: Str {
  byte_order_mark  | "\u{feff}"
  space            | " "
  tab              | "\t"
  carriage_return  | "\r"
  no_break_space   | "\u{a0}"
  zero_width_space | "\u{200b}"
}

fn spell(unseen: [Unseen]) -> Text { unseen.map(piece => piece.bytes).join("") }

test "a line means the same wherever it comes in the input" (
  before: List<Unseen>,
  after: List<Unseen>,
) {
  set_time_limit(120s)
  fields = each("", ",#1,5,2027-01-06T08:30:00Z", "A,#1,5,2027-01-06T08:30:00Z")
  line = "{spell(before)}{each(Unseen.all).bytes}{fields}{spell(after)}"
  with_tool(() => {
    alone = run_command("append alone", input: line)
    twice = run_command("append twice -w 1", input: "{line}\n{line}\n")
    expect (twice.exit_code, twice.stdout) == (alone.exit_code, alone.stdout.repeat(2))
    expect run_command("read twice").stdout == alone.stdout

    // So does the line that `read` shows for it, which is what a rebuilt log is made from.
    shown = alone.stdout.trim_prefix("1,")
    expect run_command("append rebuilt", input: shown) == CommandResult { stdout: alone.stdout }
  })
}

test "a log in a new folder takes the least and the greatest loads, however its lines end" {
  input = "Kran Süd,#1,0,2027-01-01T00:15:00+01:00\r\n\r\n"
    + "\tKran Süd\t,\t#4\t,18446744073709551615,2028-02-28T23:30:00.1234569-01:00\r\n"
    + "Kran Süd,#2,700,2027-01-06T08:30:00Z"
  heaviest = "2,Kran Süd,#4,18446744073709551615,2028-02-29T00:30:00.123456Z\n"
  stdout = "1,Kran Süd,#1,0,2026-12-31T23:15:00.000Z\n"
    + heaviest
    + "3,Kran Süd,#2,700,2027-01-06T08:30:00.000Z\n"
  mistakes = """

    Kran\u{1b}Süd,5,2027-01-06T09:00:00Z
    Mobile,2.5,2027-01-06T09:00:00Z
    Mobile,18446744073709551616,2027-01-06T09:00:00Z
    Mobile,5,2027-01-06T09:00:00
    Mobile,5,2027-02-29T09:00:00Z
    Kran Süd,#4,18446744073709551615,2028-02-29T00:30:00.1234561Z

    """
  stderr = """
    liftlog: line 2: not saved: the crane's name is empty or has a control character
    liftlog: line 3: not saved: the load isn't a whole number of kilograms
    liftlog: line 4: not saved: the load isn't a whole number of kilograms
    liftlog: line 5: not saved: the time isn't like 2027-01-06T08:30:00Z
    liftlog: line 6: not saved: the time isn't like 2027-01-06T08:30:00Z
    liftlog: repeats: 1
    liftlog: lines not confirmed: 5

    """
  folder = "yard/north/site"
  with_tool(() => {
    expect run_command("append {folder}") == CommandResult {}
    expect run_command("recover {folder}") == CommandResult { stdout: "lifts in the log: 0\n" }
    expect run_command("append {folder} --writers 1", input) == CommandResult { stdout }
    expect run_command("append {folder} -w 1", input: mistakes)
      == CommandResult { exit_code: 1, stdout: heaviest, stderr }
    expect run_command("gaps {folder} --since 2026-01-01T00:00:00Z --since 2027-01-01T00:00:00Z")
      == CommandResult { stdout: "Kran Süd,2,4,3\n" }

    refused = run_command("append {folder} --writers 0", input: "Mobile,5,2027-01-06T09:00:00Z\n")
    expect refused.exit_code == 2 and refused.stdout == "" and refused.stderr.contains("--writers")
  })
}

test "an empty file is damage, and not a new log" {
  with_tool(() => {
    write_file(log_path, "")
    answer = run_command("append site", input: "Mobile,5,2027-01-06T09:00:00Z\n")
    expect answer.exit_code == 3 and answer.stdout == ""
    expect answer.stderr.contains("damaged after position 0")
  })
}
