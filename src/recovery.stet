// Brings a log back to a state in which it's safe to add to: every byte is in a whole batch, is on
// the disk, and is covered by a mark. It can be killed at any step and run again.
must only panic explicitly

import io
import ./history
import ./layout { Boundary }

pub data Report {
  lift_count: Size,       // the lifts that the log now has
  unmarked_lifts: Size,   // how many of those were in whole batches after the mark
  dropped_bytes: Size,    // the size of the unfinished tail
  has_mended_mark: Bool,  // whether one of the two marks was unreadable
}

pub data Recovered { file: io.File, end: Boundary, report: Report }

// The caller has to keep other writers out. If this finds `Damage`, it has changed nothing.
pub fn recover(path: Path) -> Recovered {
  // Nothing is changed until confirmed history has been checked, and none of that is cut off.
  claim before io.File.resize(_, size) {
    any history.read_confirmed(_, synced, _) returned _ { size >= synced.offset }
  }

  claim before io.File.write_at(_, _, _) { history.read_confirmed returned _ }
  claim before replace_with_copy(_, _, _, _) { history.read_confirmed returned _ }
  claim never uses files except [
    files.read,
    io.open_to_write,
    io.sync_parent,
    io.File.sync,
    io.File.resize,
    io.File.write_at,
    replace_with_copy,
  ]

  var file = io.open_to_write(path, create: false)
  marks = history.read_marks(file)
  bytes_after_mark = history.read_confirmed(file, marks.synced, (_, _) => {})

  var end = history.end_of_whole_batches(file, marks.synced)
  if end != marks.synced or marks.has_unreadable {
    file = replace_with_copy(file, path, marks.synced, end)

    // The system may have forgotten unsynced bytes while they were copied, so look again.
    end = history.end_of_whole_batches(file, marks.synced)
  }

  // An earlier run may have been killed after it made the file, and before it synced the name.
  io.sync_parent(path)

  file.resize(end.offset)
  file.sync()

  // A mark that reads back may be one whose sync failed, so both are written again. Each is synced
  // before the other is touched.
  for slot in [marks.spare, marks.spare.other()] {
    file.write_at(slot.offset, layout.encode_mark(end))
    file.sync()
  }

  report = Report {
    lift_count: end.lift_count,
    unmarked_lifts: end.lift_count - marks.synced.lift_count,
    dropped_bytes: Size.of(bytes_after_mark - (end.offset - marks.synced.offset))
      else panic("only the lock's holder adds bytes"),
    has_mended_mark: marks.has_unreadable,
  }

  Recovered { file, end, report }
}

// A whole batch after the mark may have been confirmed, so it can't be cut off, even for a moment.
// But it may also be one whose sync failed. That reads back from memory though it isn't on the
// disk, and neither another sync nor writing it again would put it there. Only a new file is safe
// in both cases. It also has two good marks, so that one is left if the other is torn.
fn replace_with_copy(file: io.File, path: Path, synced: Boundary, end: Boundary) -> io.File {
  size = Size.of(end.offset - layout.start.offset) else panic("batches come after the marks")
  io.save_with(path, add => {
    add(layout.mark_blocks(synced))
    file.read_with(at: layout.start.offset, max_bytes: size, add)
  })

  io.open_to_write(path, create: false)
}
