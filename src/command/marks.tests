// What `read` and `recover` make of lost or damaged marks, and of bytes that no mark covers.
import server/scenarios { CommandResult, main_host, read_file_bytes, run_command, write_file }
import ../helpers { sample_log, with_byte_changed }
import ../layout
import ../main { lines, log_path, start_writer, with_positions, with_tool }

with scenarios

test "read points out what follows the mark, and recover says what it did with it" {
  log = sample_log([2, 3], marked: 1)
  tail_size = log.bytes.size - log.boundaries[1].offset + 5
  with_tool(() => {
    write_file(log_path, with_byte_changed(log.bytes, 0) + [0; 5])
    expect run_command("read site") == CommandResult {
      exit_code: 4,
      stdout: with_positions(1, 2),
      stderr: "liftlog: {tail_size} more bytes aren't shown, so lifts may be missing: run recover\n",
    }

    expect run_command("recover site") == CommandResult {
      stdout: "lifts in the log: 5\n",
      stderr: "liftlog: rewrote a mark that couldn't be read\n"
        + "liftlog: lifts kept from after the last mark: 3\n"
        + "liftlog: dropped an unfinished tail of 5 bytes\n",
    }

    expect run_command("recover site") == CommandResult { stdout: "lifts in the log: 5\n" }
    expect run_command("read site") == CommandResult { stdout: with_positions(1, 5) }
  })
}

// What has become of a mark: it's as written, as it was two batches before, or damaged.
type MarkFate = kept | lost | damaged

test "whatever became of the marks, read exits with 0 just when it has shown all that's there" {
  log = sample_log([2, 1, 3], marked: 3)
  stale = sample_log([2, 1, 3], marked: 1).bytes
  var bytes = log.bytes + List.filled(each(0, 1), u8(7)), readable = List<Size>()
  for (slot, batch) in [(layout.Slot.first, 2), (layout.Slot.second, 3)] {
    (from, to) = (slot.offset, slot.offset + layout.mark_size)
    match each(MarkFate.all) {
      :kept => readable.push(log.boundaries[batch].lift_count)
      :lost => {
        bytes[from..to].copy_from(stale[from..to])
        readable.push(log.boundaries[batch - 2].lift_count)
      }
      :damaged => bytes = with_byte_changed(bytes, slot.offset + 9)
    }
  }

  with_tool(() => {
    write_file(log_path, bytes)
    shown = run_command("read site")
    expect shown.stdout == with_positions(1, readable.max() else 0)
    expect read_file_bytes(log_path) == bytes
    if readable.is_empty() {
      expect shown.exit_code == 3
    } else if readable == [6] and bytes.size > log.bytes.size {
      // The mark that can't be read may have covered the stray byte.
      expect shown.exit_code == 3 and shown.stderr == run_command("recover site").stderr
    } else if shown.stdout == with_positions(1, 6) and bytes.size == log.bytes.size {
      expect shown.exit_code == 0 and shown.stderr == ""
    } else {
      expect shown.exit_code == 4 and shown.stderr.contains("lifts may be missing")
    }
  })
}

test "bytes past the mark are work in progress while a writer has the log and both marks are good" {
  with_tool(() => {
    writer = start_writer(lines(1, 1))
    main_host().edit_disk(disk => disk.files[log_path].extend([7, 7, 7]))
    expect run_command("read site") == CommandResult { stdout: with_positions(1, 1) }

    if each(true, false) {
      writer.close_input()
      expect writer.wait_for_exit(1s) == 0
    } else {
      main_host().edit_disk(disk => disk.files[log_path][layout.Slot.second.offset] ^= 1)
    }

    expect run_command("read site") == CommandResult {
      exit_code: 4,
      stdout: with_positions(1, 1),
      stderr: "liftlog: 3 more bytes aren't shown, so lifts may be missing: run recover\n",
    }
  })
}
