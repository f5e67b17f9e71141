// How each command reports damage, and that only damage is called so.
import sim
import server/scenarios { CommandResult, main_host, read_file_bytes, run_command, write_file }
import ../helpers { lift_range, sample_log, with_byte_changed }
import ../layout
import ../lift_log { LiftLog }
import ../lifts
import ../main { lines, log_path, with_positions, with_tool }

with scenarios

// How a command ends if it finds damage here, and has printed nothing.
fn damage_report(at: layout.Boundary, problem: Str) -> CommandResult {
  place = "after position {at.lift_count} (byte {at.offset})"
  CommandResult { exit_code: 3, stderr: "liftlog: the log is damaged {place}: {problem}\n" }
}

test "damage is reported after the lifts before it, and nothing is added" {
  log = sample_log([2, 1, 1], marked: 3)
  at = log.boundaries[1]
  damaged = with_byte_changed(log.bytes, at.offset + 30)
  report = damage_report(at, "a batch's lifts are corrupt")
  with_tool(() => {
    write_file(log_path, damaged)
    expect run_command("read site") == CommandResult { ..report, stdout: with_positions(1, 2) }
    expect run_command("append site", input: lines(5, 5)) == report
    expect run_command("recover site") == report
    expect read_file_bytes(log_path) == damaged
  })
}

test "read shows the lifts before damage that lies after the mark" {
  log = sample_log([1, 1, 1, 1], marked: 1)
  at = log.boundaries[2]
  report = damage_report(at, "a batch's lifts are corrupt")
  with_tool(() => {
    write_file(log_path, with_byte_changed(log.bytes, at.offset + 30))
    expect run_command("recover site") == report
    expect run_command("read site") == CommandResult { ..report, stdout: with_positions(1, 2) }
    expect run_command("gaps site") == report
  })
}

test "a corrupt header after the mark doesn't get the batches behind it dropped" {
  log = sample_log([2, 1, 3], marked: 1)
  at = log.boundaries[1]
  damaged = with_byte_changed(log.bytes, at.offset + 8)
  report = damage_report(at, "a batch's header is corrupt")
  with_tool(() => {
    write_file(log_path, damaged)
    expect run_command("recover site") == report
    expect run_command("append site", input: lines(7, 7)) == report
    expect read_file_bytes(log_path) == damaged
  })
}

test "a confirmed batch isn't dropped because its mark is damaged too" {
  log = sample_log([2, 3], marked: 2)
  damaged = with_byte_changed(with_byte_changed(log.bytes, 0), log.bytes.size - 1)
  report = damage_report(log.boundaries[1], "a batch and one of the marks are both corrupt")
  with_tool(() => {
    write_file(log_path, damaged)
    expect run_command("append site", input: lines(6, 6)) == report
    expect run_command("recover site") == report
    expect read_file_bytes(log_path) == damaged
  })
}

test "a file that isn't a log is damage" {
  with_tool(() => {
    write_file(log_path, "1,Tower 1,2500,2027-01-06T08:30:00.000Z\n")
    shown = run_command("read site")
    expect shown.exit_code == 3 and shown.stdout == "" and shown.stderr.contains("damaged")
  })
}

test "an empty file is damage, and not a new log" {
  with_tool(() => {
    write_file(log_path, "")
    answer = run_command("append site", input: "Mobile,5,2027-01-06T09:00:00Z\n")
    expect answer.exit_code == 3 and answer.stdout == ""
    expect answer.stderr.contains("damaged after position 0")
  })
}

// What may befall a batch. A batch of one lift is longer than 32 bytes.
type Harm = header_changed | body_changed | zeroed | cut_before | cut_in_header | cut_in_body

fn Harm.apply(self, edit bytes: List<u8>, from: Int, to: Int) {
  match self {
    :header_changed => bytes[from + 8] ^= 1
    :body_changed => bytes[to - 1] ^= 1
    :zeroed => bytes[from..to].fill(0)
    :cut_before => bytes.truncate(from)
    :cut_in_header => bytes.truncate(from + 8)
    :cut_in_body => bytes.truncate(to - 1)
  }
}

// Checks `read` and `gaps` against `recover`, on a log whose marks cover this many lifts.
fn expect_readers_agree_with_recovery(bytes: [u8], marked_lifts: Size, marked_size: Size) {
  write_file(log_path, bytes)
  (shown, report) = (run_command("read site"), run_command("gaps site"))
  expect read_file_bytes(log_path) == copy bytes
  expect (report.exit_code, report.stderr) == (shown.exit_code, shown.stderr)

  recovered = run_command("recover site")
  if recovered.exit_code == 3 {
    position = recovered.stderr.words().get(7)?.to_int() else panic("it names a position")
    expect shown == CommandResult { ..recovered, stdout: with_positions(1, position) }
  } else {
    expect recovered.exit_code == 0 and shown.stdout == with_positions(1, marked_lifts)
    expect shown.exit_code == if bytes.size == marked_size { 0 } else { 4 }
  }
}

type BatchCount = Int where 0 <= it <= 4

test "whatever befalls a log, read reports damage just as recover does, after every lift before it" (
  marked: BatchCount,
  harms: [Harm?; 4],
  has_torn_tail: Bool,
  spoils_later_mark: Bool,
  spoils_earlier_mark: Bool,
) {
  log = sample_log([2, 1, 3, 1], marked)
  var bytes = log.bytes + if has_torn_tail { [7, 7, 7] } else { [] }
  for index, harm in reverse harms {
    if harm is some(done) {
      done.apply(edit bytes, log.boundaries[index].offset, log.boundaries[index + 1].offset)
    }
  }

  // Of the two marks, the later is in this slot.
  later = layout.Slot.all[marked % 2]
  if spoils_later_mark { bytes[later.offset + 9] ^= 1 }
  if spoils_earlier_mark { bytes[later.other().offset + 9] ^= 1 }
  mark = log.boundaries[if spoils_later_mark { max(marked - 1, 0) } else { marked }]
  with_tool(() => expect_readers_agree_with_recovery(bytes, mark.lift_count, mark.offset))
}

// Recovers the log, commits these batches, and goes away.
fn visit_as_writer(folder: Str, batches: [List<lifts.Lift>]) {
  var log = LiftLog.open("./{folder}")
  for batch in batches { _ = log.commit(batch) }
  log.close()
}

test "wherever in a reading a writer recovers and commits, a sound log isn't called damaged" {
  log = sample_log([2, 9], marked: 1)
  (marked, unmarked) = (log.bytes[..log.boundaries[1].offset], log.boundaries[1].offset)
  bytes = each(
    copy marked,
    marked + List.filled(300, u8(7)),
    copy log.bytes[..log.bytes.size - 1],
    with_byte_changed(log.bytes, unmarked + 30),
    log.bytes + List.filled(300, u8(7)),
    with_byte_changed(log.bytes, 0),
  )
  batches = List.filled_by(each(0, 1, 3), index => lift_range(20 + index, 20 + index))
  with_tool(() => {
    for operation in 1..100 {
      folder = "site{operation}"
      write_file("{folder}/lifts.log", bytes)
      (shown, visited) = sim.pause_at_file_operation(
        operation,
        1m,
        () => run_command("read {folder}"),
        _ => main_host()
          .run_function(() => visit_as_writer(folder, batches) catch error { panic("{error}") }),
      )
      expect shown.exit_code is 0 | 4 and shown.stdout.starts_with(with_positions(1, 2))
      expect run_command("read {folder}").stdout.starts_with(shown.stdout)
      if visited is none { return }
    }

    panic("a reading takes few operations")
  })
}
