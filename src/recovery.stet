// Brings a log back to a state in which it's safe to add to: every byte is in a whole batch, is on
// the disk, and is covered by a mark. It can be killed at any step and run again.
must only panic explicitly

import io
import system
import ./file_spec { is_whole, mark_in }
import ./history { Position }
import ./layout { Boundary }
import ./lifts { Lift }
import ./log_folder { LogFile, LogFolder }

// What recovery had to change.
pub data Report {
  unmarked_lifts: Size = 0,       // the lifts that it kept from whole batches after the mark
  dropped_bytes: Size = 0,        // the size of the unfinished tail
  has_mended_mark: Bool = false,  // whether one of the two marks was unreadable
}

fn Report.new(marks: history.Marks, bytes_after_mark: Size, end: Boundary) -> Report {
  proved require marks.synced.lift_count <= end.lift_count

  Report {
    unmarked_lifts: end.lift_count - marks.synced.lift_count,
    dropped_bytes: Size.of(bytes_after_mark - (end.offset - marks.synced.offset))
      else panic("only the lock's holder adds bytes"),
    has_mended_mark: marks.has_unreadable,
  }
}

pub data Recovered { file: io.File, end: Boundary, report: Report }

spec fn is_the_mark(boundary: Boundary) -> Bool {
  last history.read_marks returned marks and boundary == marks.synced
}

spec fn is_the_end(boundary: Boundary) -> Bool {
  last history.end_of_whole_batches returned end and boundary == end
}

// Whether this write puts the end in the slot whose turn it is: the spare one, and then the other.
spec fn is_the_next_mark(at: Int, data: [u8]) -> Bool {
  layout.decode_mark(data) is some(mark)
    and is_the_end(mark)
    and last history.read_marks returned marks
    and any slot: layout.Slot {
      at == slot.offset and (slot == marks.spare) == (io.File.write_at.calls.size == 0)
    }
}

spec fn is_all_synced() -> Bool {
  (after io.File.resize returned _ { io.File.sync returned _ })
    and after io.File.write_at returned _ { io.File.sync returned _ }
}

spec fn is_locked_since_opening() -> Bool {
  after io.open_to_write returned _ { io.File.lock(shared: false) returned _ }
}

// Whether the log has been seen in its place since the last wait for the disk.
spec fn is_freshly_checked() -> Bool {
  LogFolder.check returned _
    and (after io.Folder.sync returned _ { LogFolder.check returned _ })
    and after io.File.sync returned _ { LogFolder.check returned _ }
}

// Whether this many bytes take in all that may have been confirmed.
spec fn keeps_confirmed(name: Str, size: Int) -> Bool {
  keeps_every_batch(name, size) and covers_a_lost_mark(name, size)
}

// Whether this many bytes take in every whole batch that the file has.
spec fn keeps_every_batch(name: Str, size: Int) -> Bool {
  every contents: List<u8> {
    every end: Boundary {
      if io.holds(name, contents) and is_whole(contents, layout.start, end) { end.offset <= size }
    }
  }
}

// Whether this many bytes take in whatever a mark that can't be read may have covered. That's the
// batch after the other mark, if the file has any of it.
spec fn covers_a_lost_mark(name: Str, size: Int) -> Bool {
  every contents: List<u8> {
    every slot: layout.Slot {
      if io.holds(name, contents)
          and mark_in(contents, slot) is none
          and mark_in(contents, slot.other()) is some(other) {
        size > other.offset or size == contents.size
      }
    }
  }
}

// If this finds `Damage`, it has changed nothing. If it succeeds, it has passed just the lifts that
// it kept to `visit`, in order. It fails with `Moved` if the log is moved or replaced meanwhile.
// After a failure, `folder` can only be dropped.
pub fn recover(folder: LogFolder, visit: fn(Position, Lift)) -> Recovered {
  // No other writer can have the file, by any name, from before it's checked.
  claim before mend(_, log, _) {
    is_locked_since_opening() and log.file.name == log_folder.file_in(folder.path).display()
  }

  claim mend.calls.size <= 1
  claim if succeeds {
    last mend returned (end, report) and result.end == end and result.report == report
  }

  claim never uses files except [files.read, LogFolder.open_log, mend, log_folder.abandon]

  var log = folder.open_log()
  (end, report) = mend(folder, edit log, visit) catch error {
    // Otherwise the log that took this one's place would be blamed, and might be rebuilt.
    var is_moved = false
    folder.check(log) catch cause { is_moved = cause is log_folder.Moved(_) }
    log_folder.abandon(log.file.handle)
    log_folder.abandon(folder.held.handle)
    if is_moved { fail log_folder.Moved {} }
    fail error
  }

  Recovered { file: take log.file, end, report }
}

// Checks the whole log, and leaves it with just its whole batches, synced and marked. Returns where
// those end. If it takes a copy to do that, `log` becomes the copy.
fn mend(folder: LogFolder, edit log: LogFile, visit: fn(Position, Lift)) -> (Boundary, Report) {
  // It checks this file, by the file's own marks, before and after the mark.
  claim history.read_marks.calls.size <= 1
  claim before history.read_marks(file) { file.name == old log.file.name }
  claim before history.read_confirmed(file, synced, _) {
    file.name == old log.file.name and is_the_mark(synced)
  }

  claim before history.end_of_whole_batches(file, synced, _) {
    file.name == old log.file.name and is_the_mark(synced)
  }

  // Only then does it copy or cut the file, at the end of the whole batches as last found. A
  // damaged file isn't cut or marked.
  claim before replace_with_copy(_, copied, synced, end) {
    history.read_confirmed returned _
      and copied.file.name == old log.file.name
      and is_the_mark(synced)
      and is_the_end(end)
  }

  claim before io.File.resize(_, size) {
    (any history.read_confirmed(_, synced, _) returned _ { size >= synced.offset })
      and last history.end_of_whole_batches returned end
      and size == end.offset
      and after replace_with_copy returned _ { history.end_of_whole_batches returned _ }
  }

  claim if fails history.Damage(_) {
    io.File.resize never called and io.File.write_at never called
  }

  // The harm: nothing that may have been confirmed is left out of the copy or cut off.
  claim before replace_with_copy(_, _, _, end) { keeps_confirmed(old log.file.name, end.offset) }
  claim before io.File.resize(_, size) {
    replace_with_copy called or keeps_confirmed(old log.file.name, size)
  }

  // After the cut, it marks the end in both slots, and succeeds once that's synced. A batch after
  // the mark may be one whose sync failed, so it's never marked where it lies.
  claim before io.File.write_at(_, at, data) {
    io.Folder.sync returned _
      and io.File.resize returned _
      and is_all_synced()
      and is_the_next_mark(at, data)
  }

  claim before io.File.write_at(_, _, _) {
    replace_with_copy returned _
      or every history.end_of_whole_batches(_, synced, _) returned end { end == synced }
  }

  claim if succeeds {
    io.File.write_at.calls.size == 2 and is_all_synced() and is_the_end(result.0)
  }

  // The harm: it never goes on to cut, mark or report a log without seeing that it's still there.
  claim before io.File.resize(_, _) { is_freshly_checked() }
  claim before io.File.write_at(_, _, _) { is_freshly_checked() }
  claim if succeeds { is_freshly_checked() }

  claim never uses files except [
    files.read,
    io.Folder.sync,
    io.File.sync,
    io.File.resize,
    io.File.write_at,
    replace_with_copy,
  ]

  marks = history.read_marks(log.file)
  bytes_after_mark = history.read_confirmed(log.file, marks.synced, visit)
  var end = history.check_after_mark(log.file, marks, bytes_after_mark, (_, _) => {})
  prove every contents: List<u8> {
    every other: Boundary {
      if io.holds(log.file.name, contents) and is_whole(contents, layout.start, other) {
        other.offset <= end.offset
      }
    }
  } by {
    file_spec.whole_runs_join(contents, layout.start, marks.synced, end)
    file_spec.the_longest_run_has_every_batch(contents, layout.start, other, end)
  }

  if end != marks.synced or marks.has_unreadable {
    log = replace_with_copy(folder, log, marks.synced, end)

    // The system may have forgotten unsynced bytes while they were copied, so look again. Only now
    // is it known which lifts after the mark are kept.
    end = history.end_of_whole_batches(log.file, marks.synced, visit)
  }

  prove is_the_end(end)  // This keeps the proof about the marks short.

  // An earlier run may have been killed after it made the file, and before it synced the name.
  folder.held.sync()

  drop_tail(folder, edit log, end)
  write_both_marks(folder, log, marks.spare, end)
  folder.check(log)
  (end, Report.new(marks, bytes_after_mark, end))
}

fn drop_tail(folder: LogFolder, edit log: LogFile, end: Boundary) {
  folder.check(log)
  log.cut(end.offset)
  log.file.sync()
}

// A mark that reads back may be one whose sync failed, so both are written again. Each is synced
// before the other is touched.
fn write_both_marks(folder: LogFolder, log: LogFile, spare: layout.Slot, end: Boundary) {
  proof layout.a_mark_reads_back(end)
  for slot in [spare, spare.other()] {
    folder.check(log)
    log.file.write_at(slot.offset, layout.encode_mark(end))
    log.file.sync()
  }
}

// A whole batch after the mark may have been confirmed, so it can't be cut off, even for a moment.
// But it may also be one whose sync failed. That reads back from memory though it isn't on the
// disk, and neither another sync nor writing it again would put it there. Only a new file is safe
// in both cases. It also has two good marks, so that one is left if the other is torn.
fn replace_with_copy(folder: LogFolder, log: LogFile, synced: Boundary, end: Boundary) -> LogFile {
  // The file is only replaced by one whole copy, all of which has been synced.
  claim write_copy.calls.size <= 1
  claim before write_copy(from, mark, upto, _) {
    from.name == log.file.name and mark == synced and upto == end
  }

  claim before Disk.publish(_, _, _) { write_copy returned _ and io.File.sync returned _ }
  claim before io.File.sync(_) { write_copy returned _ }
  claim if succeeds {
    Disk.publish returned :done and write_copy returned _ and result.file.name == log.file.name
  }

  claim never uses files except [files.read, LogFolder.replace_log]

  file = folder.replace_log(log, add => write_copy(log.file, synced, end, add))
  LogFile { file, size: end.offset }
}

// Passes `add` a log that has the mark `synced`, and the file's batches up to `end`.
fn write_copy(file: io.File, synced: Boundary, end: Boundary, add: fn([u8]) fails io.Error) {
  claim never uses files except [files.read, add]

  // The marks come first. Each piece after them starts where the last ended, and is what the file
  // has at that offset.
  claim before add_piece(offset, piece, _) {
    if add_piece called {
      last add_piece returned size and offset == size and every contents: List<u8> {
        if io.holds(file.name, contents) { appears_at(contents, piece, offset) }
      }
    } else {
      offset == 0 and piece == layout.mark_blocks(synced)
    }
  }

  // A copy that would be too short fails, and so never replaces the file.
  claim if succeeds {
    last add_piece returned size and size == end.offset and add_piece never failed
  }

  var size = add_piece(0, layout.mark_blocks(synced), add)
  if end.offset < size { panic("batches come after the marks") }
  var input = file.reader(at: size)
  while size < end.offset {
    invariant input.position() == size and size <= end.offset
    invariant last add_piece returned added and added == size

    if input.fill(1) == 0 { fail file.error(:changed) }
    piece_size = min(input.buffered().size, end.offset - size)
    size = add_piece(size, input.buffered()[..piece_size], add)
    input.skip(piece_size)
  }
}

// Returns the copy's new size. A claim can name this function's calls, but not a callback's, so
// always call `add` through it.
fn add_piece(offset: Size, piece: [u8], add: fn([u8]) fails io.Error) -> Size {
  claim if succeeds { result == offset + piece.size }

  add(piece)
  offset + piece.size
}
