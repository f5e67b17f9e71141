// Lemmas that join what a commit is proved to write to what recovery is proved to keep. They're
// about bytes: that a disk holds on to the ones that were synced is assumed.
import ./file_spec { batch_at, is_whole, lift_at }
import ./layout { Boundary }
import ./lifts { Lift }

// A batch that was written at the log's end makes the log that much longer, and each of its lifts
// is read at the position that its caller is given.
pub proof fn a_written_batch_is_read(
  contents: List<u8>,
  at: Boundary,
  lifts: List<Lift>,
  end: Boundary,
) {
  require is_whole(contents, layout.start, at)

  claim if layout.encode_batch(at.lift_count, lifts) returns batch {
    if appears_at(contents, batch, at.offset)
        and end.offset == at.offset + batch.size
        and end.lift_count == at.lift_count + lifts.size {
      is_whole(contents, layout.start, end) and every index, lift in lifts {
        lift_at(contents, layout.start, at.lift_count + index + 1) == lift
      }
    }
  }

  layout.a_batch_reads_back(at.lift_count, lifts)
  if layout.encode_batch(at.lift_count, lifts) returns batch
      and appears_at(contents, batch, at.offset)
      and end.offset == at.offset + batch.size
      and end.lift_count == at.lift_count + lifts.size {
    file_spec.whole_runs_join(contents, layout.start, at, end)
    prove every index, lift in lifts {
      lift_at(contents, layout.start, at.lift_count + index + 1) == lift
    } by {
      later_lifts_are_found(contents, layout.start, at, at.lift_count + index + 1)
    }
  }
}

proof fn later_lifts_are_found(contents: List<u8>, from: Boundary, to: Boundary, position: Int) {
  require is_whole(contents, from, to), position > to.lift_count

  claim lift_at(contents, from, position) == lift_at(contents, to, position)
}

// Whatever a crash, a later commit or a copy does to the rest of the file, batches whose own bytes
// are kept stay whole, with the same lifts at the same positions.
pub proof fn kept_bytes_keep_their_lifts(
  earlier: List<u8>,
  later: List<u8>,
  from: Boundary,
  to: Boundary,
) {
  require is_whole(earlier, from, to)
  require every offset in from.offset..to.offset { later.get(offset) == earlier.get(offset) }

  claim is_whole(later, from, to)
  claim every position in from.lift_count + 1..=to.lift_count {
    lift_at(earlier, from, position) is some(lift) and lift_at(later, from, position) == lift
  }

  decreases earlier.size - from.offset

  if from != to and batch_at(earlier, from) is some(batch) {
    kept_bytes_keep_their_lifts(earlier, later, batch.end, to)
  }
}
