// Reads a log for `read` and `gaps`. It changes nothing and takes no lock, so a writer may come, go
// or commit at any point.
must only panic explicitly

import io
import ./file_spec { batch_at, is_followed, is_whole, mark_in }
import ./history { Position }
import ./layout { Boundary, Slot }
import ./lifts { Lift }
import ./log_folder { file_in }
import ./writer_sign

// What lies past the last lift that was read.
pub type Remainder =
  | nothing
  | work_in_progress          // A writer's, and not yet confirmed when the reading began.
  | maybe_lifts(bytes: Size)  // It takes recovery to tell whether they were confirmed.

// Passes each lift up to the mark to `visit`, in order. If recovery would find `Damage`, it passes
// on the lifts before that and fails in the same way.
pub fn read(folder: Path, visit: fn(Position, Lift)) -> Remainder {
  claim never uses files except [files.read]
  claim history.read_confirmed.calls.size <= 1
  claim before history.read_confirmed(file, synced, _) {
    file.name == file_in(folder).display()
      and last history.read_marks(marked) returned marks
      and marked.name == file.name
      and synced == marks.synced
  }

  claim if succeeds { history.read_confirmed returned _ }

  // The harm: with no sign of a writer, it never passes a log whose whole batches stop at a broken
  // one that has another behind it, wherever the mark is.
  claim every contents: List<u8> {
    every end: Boundary {
      if succeeds
          and not writer_sign.is_up returned true
          and not history.check_after_mark failed io.Error(_)
          and io.holds(file_in(folder).display(), contents)
          and is_whole(contents, layout.start, end)
          and batch_at(contents, end) is none {
        not is_followed(contents, end)
      }
    }
  }

  // Nothing remains just when the file ends at the mark. Other bytes are work in progress just when
  // both marks can be read and a writer's sign was seen.
  claim every contents: List<u8> {
    if succeeds and io.holds(file_in(folder).display(), contents) {
      last history.read_marks returned marks
        and if contents.size == marks.synced.offset {
          result is :nothing
        } else if writer_sign.is_up returned true
            and every slot: Slot { mark_in(contents, slot) is not none } {
              result is :work_in_progress
            } else {
              result is :maybe_lifts(bytes) and bytes == contents.size - marks.synced.offset
            }
    }
  }

  // If nothing remains, no whole batch has a lift that wasn't passed on.
  claim every contents: List<u8> {
    every end: Boundary {
      if succeeds
          and result is :nothing
          and io.holds(file_in(folder).display(), contents)
          and is_whole(contents, layout.start, end) {
        history.pass_on.calls.size >= end.lift_count
      }
    }
  }

  file = io.open(file_in(folder))

  // This comes first, since a writer may add a batch and leave while the lifts are being read.
  has_writer = writer_sign.is_up(file)
  marks = read_live_marks(file)
  unshown = history.read_confirmed(file, marks.synced, visit)
  prove every contents: List<u8> {
    every end: Boundary {
      if unshown == 0 and io.holds(file.name, contents) and is_whole(contents, layout.start, end) {
        end.lift_count <= marks.synced.lift_count
      }
    }
  } by {
    file_spec.the_longest_run_has_every_batch(contents, layout.start, end, marks.synced)
  }

  if unshown == 0 { return :nothing }
  if has_writer and not marks.has_unreadable { return :work_in_progress }
  if not has_writer { fail_if_damaged_after_mark(file, marks, unshown, visit) }

  prove every contents: List<u8> {
    every end: Boundary {
      every found: Boundary {
        if io.holds(file.name, contents)
            and is_whole(contents, marks.synced, found)
            and batch_at(contents, found) is none
            and is_whole(contents, layout.start, end)
            and batch_at(contents, end) is none {
          end == found
        }
      }
    }
  } by {
    file_spec.whole_runs_join(contents, layout.start, marks.synced, found)
    file_spec.the_longest_run_has_every_batch(contents, layout.start, end, found)
    file_spec.the_longest_run_has_every_batch(contents, layout.start, found, end)
  }

  :maybe_lifts(unshown)
}

// A mark that's being written may seem unreadable, and a writer can get from one to the other
// between the two reads.
fn read_live_marks(file: io.File) -> history.Marks {
  history.read_marks(file) catch history.Damage(_) { history.read_marks(file) }
}

// Fails with `Damage` if recovery would, once it has passed on the lifts between the mark and the
// damage. Those aren't shown for a sound log, so it takes a second pass.
fn fail_if_damaged_after_mark(
  file: io.File,
  marks: history.Marks,
  unshown: Size,
  visit: fn(Position, Lift),
) {
  if not has_lasting_damage(file, marks, unshown) { return }

  // This is meant to fail, at the same damage. It only returns if another program has just changed
  // the file, and then `read` says that lifts may be missing.
  _ = history.check_after_mark(file, marks, unshown, visit)
}

// A writer that starts meanwhile may cut the tail and add batches, and a mix of the old bytes and
// the new can look like damage. But no writer changes a log that's really damaged.
fn has_lasting_damage(file: io.File, marks: history.Marks, unshown: Size) -> Bool {
  _ = history.check_after_mark(file, marks, unshown, (_, _) => {}) catch error {
    match error {
      history.Damage(_) =>
        return file.size() == marks.synced.offset + unshown and read_live_marks(file) == marks
      io.Error { reason: :busy, .. } => return false  // The file was cut as it was being read.
      else => fail error
    }
  }

  false
}
