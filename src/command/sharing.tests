// A command beside another one, or beside a program that replaces its log.
import file_changes
import io
import sim
import server/scenarios {
  CommandResult, check_concurrent, main_host, read_file_bytes, run_command, write_file,
}
import ../helpers { sample_log }
import ../main { lines, log_path, start_writer, with_positions, with_tool }

with scenarios

test "a running writer confirms lifts as they come, and lets in readers but no other writer" {
  with_tool(() => {
    writer = start_writer(lines(1, 1))
    expect run_command("read site") == CommandResult { stdout: with_positions(1, 1) }

    second = run_command("append site", input: lines(9, 9))
    expect second
      == CommandResult { exit_code: 2, stderr: "liftlog: another writer has the log open\n" }

    writer.type_text(lines(2, 2))
    writer.close_input()
    expect writer.wait_for_exit(1s) == 0 and writer.stdout() == with_positions(1, 2)
  })
}

test "two commands at once act as if one ran after the other" {
  with_tool(() => {
    if each(true, false) { write_file(log_path, sample_log([2, 1], marked: 1).bytes) }
    check_concurrent(
      "append site",
      "append site",
      reads: ["read site"],
      busy: ["another writer"],
      first_input: lines(10, 10),
      second_input: lines(20, 20),
    )
  })
}

// The ways in which another log may come to stand where one is being recovered.
type Replacement = folder_moved | folder_removed | file_moved | renamed_over | copied_over

fn Replacement.apply(self, folder: Str, other: [u8]) {
  path: Path = "./{folder}/lifts.log"
  match self {
    :folder_moved => io.rename("./{folder}", "./{folder}.old")
    :folder_removed => io.remove_tree("./{folder}")
    :file_moved => io.rename(path, "./{folder}/old.log")
    :renamed_over | :copied_over => {}
  }

  io.make_folders("./{folder}")
  if self is :copied_over { file_changes.create(path).add(other) } else { io.save(path, other) }
}

// What became of the other log, when it came at some point in a command.
type Fate =
  | recovered  // It came before recovery began, so it's the one that was recovered.
  | refused    // It's untouched, and the command said that the log was moved or replaced.
  | unseen     // It's untouched, and came once recovery was over.
  | harmed

// Runs the command on `log` again and again, and replaces that at each file operation in turn.
fn fates_of_other_log(command: Str, log: [u8], replacement: Replacement) -> List<Fate> {
  other = sample_log([1, 1, 4], marked: 3).bytes + [7]
  refusal = CommandResult { exit_code: 2, stderr: "liftlog: the log was moved or replaced\n" }
  var fates = List<Fate>()
  loop {
    folder = "site{fates.size}"
    write_file("{folder}/lifts.log", log)
    (answer, replaced) = sim.pause_at_file_operation(
      fates.size + 1,
      1m,
      () => run_command("{command} {folder}"),
      _ => main_host()
        .run_function(() => replacement.apply(folder, other) catch error { panic("{error}") }),
    )
    if replaced is none { return fates }

    is_untouched = read_file_bytes("{folder}/lifts.log") == other
    if is_untouched {
      expect answer == refusal or answer.exit_code == 0
      fates.push(if answer == refusal { :refused } else { :unseen })
    } else {
      is_whole = run_command("read {folder}") == CommandResult { stdout: with_positions(1, 6) }
      fates.push(if is_whole and answer.exit_code == 0 { :recovered } else { :harmed })
    }
  }
}

test "whenever and however a log is replaced during recovery, the other is left alone" {
  (replacement, is_copied) = (each(Replacement.all), each(false, true))
  log = sample_log([2, 3], marked: if is_copied { 1 } else { 2 }).bytes + [7, 7, 7]
  with_tool(() => {
    var fates = fates_of_other_log("recover", log, replacement)

    // No system call both checks a file and changes it, which leaves the instants in README.md:
    // just before the copy's rename and, in the same file, before the cut and each mark.
    renames = if is_copied { 1 } else { 0 }
    expect fates.count(fate => fate is :harmed) == match replacement {
      :folder_moved | :folder_removed => 0
      :file_moved | :renamed_over => renames
      :copied_over => renames + 3
    }

    fates.retain(fate => fate is not :harmed)
    fates.dedup()
    expect fates == [:recovered, :refused, :unseen]
  })
}
