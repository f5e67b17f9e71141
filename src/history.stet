// Reads a log file without changing it, and tells damage from an unfinished tail.
must only panic explicitly

import io
import system
import ./file_spec { batch_at, header_at, is_followed, is_later_header, is_whole, lift_at, mark_in }
import ./layout { Boundary, Slot }
import ./lifts { Lift }

// A lift's place in the log. The first is at 1.
pub type Position = Int where it >= 1

pub table Problem | message: LogLine {
  no_mark         | "neither of its marks can be read, or it isn't a lift log"
  cut_short       | "the file ends too soon"
  bad_header      | "a batch's header is corrupt"
  bad_body        | "a batch's lifts are corrupt"
  misplaced       | "a batch doesn't follow from the one before it"
  wrong_mark      | "the batches don't add up to the mark"
  batch_and_mark  | "a batch and one of the marks are both corrupt"
}

// Confirmed history can't be read. Everything before `at` is intact.
pub data Damage { at: Boundary, problem: Problem }

pub Damage is Shown {
  fn text(self) -> LogLine {
    "the log is damaged after position {@at.lift_count} (byte {@at.offset}): {@problem.message}"
  }
}

pub data Marks {
  synced: Boundary,      // the later of the two marks
  spare: Slot,           // the slot that can be overwritten without losing that one
  has_unreadable: Bool,  // whether the spare slot is torn or damaged
}

fn read_mark(file: io.File, slot: Slot) -> Boundary? {
  layout.decode_mark(try file.read_exact(slot.offset, layout.mark_size))
}

pub fn read_marks(file: io.File) -> Marks {
  claim never uses files except [files.read]

  // It gives the later of the marks that can be read, and the spare slot is the other one.
  claim every contents: List<u8> {
    if succeeds and io.holds(file.name, contents) {
      (any slot: Slot {
        slot != result.spare and mark_in(contents, slot) == result.synced
      })
        and match mark_in(contents, result.spare) {
          some(earlier) => earlier.offset <= result.synced.offset and not result.has_unreadable
          none => result.has_unreadable
        }
    }
  }

  // A tie always goes the same way, so a file that holds still gives the same answer again.
  claim every contents: List<u8> {
    if succeeds and io.holds(file.name, contents) and result.spare is :first {
      mark_in(contents, :first)?.offset != result.synced.offset
    }
  }

  // One good mark is enough.
  claim every contents: List<u8> {
    if fails Damage and io.holds(file.name, contents) {
      every slot: Slot { mark_in(contents, slot) is none }
    }
  }

  match (read_mark(file, :first), read_mark(file, :second)) {
    (some(first), some(second)) if first.offset >= second.offset => Marks {
      synced: first,
      spare: :second,
      has_unreadable: false,
    }
    (some(first), none) => Marks { synced: first, spare: :second, has_unreadable: true }
    (first, some(second)) => Marks { synced: second, spare: :first, has_unreadable: first is none }
    (none, none) => fail Damage { at: Boundary { offset: 0, lift_count: 0 }, problem: :no_mark }
  }
}

// Reads the batch at `at`, and moves `at` past it. After a failure, `input` is just past whichever
// part of the batch was wrong.
fn read_batch(edit input: io.Reader, edit at: Boundary, file_size: Size) -> List<Lift> {
  proved require input.position() == at.offset and input.end == system.no_limit

  claim never fails Problem.wrong_mark
  claim input.name == old input.name and input.end == old input.end
  claim if succeeds {
    input.position() == at.offset
      and at.offset > old at.offset
      and at.lift_count == old at.lift_count + result.size
  } else {
    at == old at
  }

  claim every contents: List<u8> {
    if io.holds(old input.name, contents) and contents.size == file_size {
      if succeeds {
        batch_at(contents, old at) is some(batch) and batch.lifts == result and batch.end == at
      } else {
        fails io.Error or batch_at(contents, old at) is none
      }
    }
  }

  claim every contents: List<u8> {
    if fails Problem(problem)
        and io.holds(old input.name, contents)
        and contents.size == file_size {
      if header_at(contents, at.offset) is some(header) and header.lifts_before == at.lift_count {
        end = at.offset + layout.header_size + header.body_size
        if end > file_size {
          problem is :cut_short
        } else {
          problem is :bad_body and input.position() == end
        }
      } else if at.offset + layout.header_size > file_size {
        problem is :cut_short
      } else {
        problem is :bad_header | :misplaced
      }
    }
  }

  if input.fill(layout.header_size) < layout.header_size { fail Problem.cut_short }
  header = layout.decode_header(input.buffered()[..layout.header_size]) else fail Problem.bad_header
  if header.lifts_before != at.lift_count { fail Problem.misplaced }
  input.skip(layout.header_size)

  batch_size = layout.header_size + header.body_size
  if at.offset + batch_size > file_size { fail Problem.cut_short }
  if input.fill(header.body_size) < header.body_size { fail Problem.cut_short }
  body = layout.decode_body(header, input.buffered()[..header.body_size])
  input.skip(header.body_size)
  lifts = body else fail Problem.bad_body

  at = at.after(batch_size, lifts.size) else fail Problem.bad_body
  lifts
}

// Reads batches until `at` has reached the offset `until`, and passes their lifts to `visit`. If
// one is broken, it fails as `read_batch` does, and leaves `at` at the start of that batch.
fn read_batches(
  edit input: io.Reader,
  edit at: Boundary,
  until: Size,
  file_size: Size,
  visit: fn(Position, Lift),
) {
  proved require input.position() == at.offset and input.end == system.no_limit

  // Even if it fails, it has gone past just whole batches, and has passed on each of their lifts.
  claim pass_on.calls.size == at.lift_count - old at.lift_count
  claim every contents: List<u8> {
    if io.holds(old input.name, contents) and contents.size == file_size {
      is_whole(contents, old at, at)
    }
  }

  spec start = at
  spec name = input.name
  while at.offset < until {
    invariant input.name == name and input.end == system.no_limit
    invariant input.position() == at.offset
    invariant at.offset >= start.offset
    invariant every contents: List<u8> {
      if io.holds(name, contents) and contents.size == file_size {
        is_whole(contents, start, at)
          and (every end: Boundary {
            if end.offset >= until {
              is_whole(contents, start, end) == is_whole(contents, at, end)
            }
          })
          and every position: Position {
            if position > at.lift_count {
              lift_at(contents, start, position) == lift_at(contents, at, position)
            }
          }
      }
    }

    invariant pass_on.calls.size == at.lift_count - start.lift_count

    spec batch_start = at
    lifts_before = at.lift_count
    lifts = read_batch(edit input, edit at, file_size)
    prove every contents: List<u8> {
      if io.holds(name, contents) and contents.size == file_size { is_whole(contents, start, at) }
    } by {
      file_spec.whole_runs_join(contents, start, batch_start, at)
    }

    for index, lift in lifts {
      invariant pass_on.calls.size == lifts_before + index - start.lift_count

      pass_on(lifts_before + index + 1, lift, visit)
    }
  }
}

// A claim can name this function's calls, but not a callback's, so always call `visit` through it.
fn pass_on(position: Position, lift: Lift, visit: fn(Position, Lift)) { visit(position, lift) }

// Passes each lift up to the mark `synced` to `visit`, in order. All of that was confirmed, so
// anything wrong with it is `Damage`. No lift of a damaged batch is passed on, nor any after it.
// Returns how many bytes follow the mark.
pub fn read_confirmed(file: io.File, synced: Boundary, visit: fn(Position, Lift)) -> Size {
  claim never uses files except [files.read]

  // It passes a file just when whole batches run from the start to exactly the mark.
  claim every contents: List<u8> {
    if io.holds(file.name, contents) and not fails io.Error(_) {
      succeeds
        == (contents.size >= layout.start.offset and is_whole(contents, layout.start, synced))
    }
  }

  claim every contents: List<u8> {
    if succeeds and io.holds(file.name, contents) { result == contents.size - synced.offset }
  }

  // Damage is reported where the whole batches stop, or else where they miss the mark.
  claim every contents: List<u8> {
    if fails Damage(damage)
        and io.holds(file.name, contents)
        and contents.size >= layout.start.offset {
      is_whole(contents, layout.start, damage.at)
        and if damage.problem is :wrong_mark {
          damage.at.offset >= synced.offset and damage.at != synced
        } else {
          batch_at(contents, damage.at) is none
        }
    }
  }

  // The lifts that are passed on are the file's, in order from 1, and none is left out.
  claim before pass_on(position, lift, _) {
    position == pass_on.calls.size + 1 and every contents: List<u8> {
      if io.holds(file.name, contents) { lift_at(contents, layout.start, position) == lift }
    }
  }

  claim if succeeds { pass_on.calls.size == synced.lift_count }

  file_size = file.size()
  if file_size < layout.start.offset {
    fail Damage { at: Boundary { offset: file_size, lift_count: 0 }, problem: :cut_short }
  }

  var at = layout.start, input = file.reader(at: at.offset)
  read_batches(edit input, edit at, synced.offset, file_size, visit) catch Problem(problem) {
    fail Damage { at, problem }
  }

  if at != synced { fail Damage { at, problem: :wrong_mark } }
  file_size - at.offset
}

// Decides whether what follows the mark is `Damage`, for recovery and readers alike. Otherwise it
// returns the end of the whole batches there. Either way, their lifts are passed to `visit`.
pub fn check_after_mark(
  file: io.File,
  marks: Marks,
  bytes_after_mark: Size,
  visit: fn(Position, Lift),
) -> Boundary {
  end = end_of_whole_batches(file, marks.synced, visit)

  // A batch is synced before its mark is written, so no crash tears both. If the mark that can't be
  // read was the later one, this batch was confirmed.
  if marks.has_unreadable and end == marks.synced and bytes_after_mark > 0 {
    fail Damage { at: end, problem: :batch_and_mark }
  }

  end
}

// Returns the end of the last whole batch after the mark `synced`, or `synced` if there's none.
// Such a batch may have been confirmed, since a power cut can lose the newest mark. Their lifts are
// passed to `visit`, in order.
pub fn end_of_whole_batches(
  file: io.File,
  synced: Boundary,
  visit: fn(Position, Lift),
) -> Boundary {
  claim if succeeds {
    result.offset >= synced.offset and result.lift_count >= synced.lift_count
  }

  claim never uses files except [files.read]

  // It takes in every whole batch and no part of another, and no batch was begun behind the rest.
  claim every contents: List<u8> {
    if succeeds and io.holds(file.name, contents) {
      is_whole(contents, synced, result)
        and batch_at(contents, result) is none
        and not is_followed(contents, result)
    }
  }

  // It only finds damage in a broken batch that isn't the last.
  claim every contents: List<u8> {
    if fails Damage(damage) and io.holds(file.name, contents) {
      is_whole(contents, synced, damage.at)
        and batch_at(contents, damage.at) is none
        and is_followed(contents, damage.at)
    }
  }

  // The lifts that are passed on are those batches' own, in order, and none is left out.
  claim before pass_on(position, lift, _) {
    position == synced.lift_count + pass_on.calls.size + 1 and every contents: List<u8> {
      if io.holds(file.name, contents) { lift_at(contents, synced, position) == lift }
    }
  }

  claim if succeeds { pass_on.calls.size == result.lift_count - synced.lift_count }

  file_size = file.size()
  var at = synced, input = file.reader(at: at.offset)
  read_batches(edit input, edit at, file_size, file_size, visit) catch Problem(problem) {
    // Nothing is written after a batch until it has been synced, so only the last can be torn.
    has_later_batch = match problem {
      :bad_body => input.position() < file_size
      :bad_header | :misplaced => has_later_header(file, at)
      else => false
    }

    if has_later_batch { fail Damage { at, problem } }
  }

  at
}

// Returns whether the header of a later batch than the one at `at` is anywhere from there on.
// Without its own header, nothing says where that batch ends, so every offset is tried.
fn has_later_header(file: io.File, at: Boundary) -> Bool {
  claim every contents: List<u8> {
    if succeeds and io.holds(file.name, contents) {
      result == any offset in at.offset..contents.size { is_later_header(contents, offset, at) }
    }
  }

  var input = file.reader(at: at.offset)
  while input.fill(layout.header_size) >= layout.header_size {
    invariant input.name == file.name and input.end == system.no_limit
    invariant input.position() >= at.offset
    invariant every contents: List<u8> {
      if io.holds(file.name, contents) {
        every offset in at.offset..input.position() { not is_later_header(contents, offset, at) }
      }
    }

    header = layout.decode_header(input.buffered()[..layout.header_size])
    prove every contents: List<u8> {
      if io.holds(file.name, contents) {
        header_at(contents, input.position()) == header
          and is_later_header(contents, input.position(), at)
            == (header is some(found) and found.lifts_before > at.lift_count)
      }
    }

    if header is some(found) and found.lifts_before > at.lift_count { return true }
    input.skip(1)
  }

  false
}
