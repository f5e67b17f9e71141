// Sample lifts and logs, for the other tests.
import ./history { Position }
import ./layout { Boundary }
import ./lift_log { LiftLog }
import ./lifts { Lift }
import ./reader
import ./register { Outcome }

// Returns a lift that's different for each number.
pub fn lift(number: Size) -> Lift {
  Lift { crane: "T{number % 3}", load_kg: u64(number), at: Moment.from_seconds(1_800_000_000) }
}

pub fn numbered_lift(number: Size) -> Lift { Lift { ..lift(number), number: u64(number) } }

// Stands for one of so few lifts that generated ones often repeat or conflict.
pub data Sent { is_lower_case: Bool, number: SmallNumber?, is_heavier: Bool, is_later: Bool }

pub type SmallNumber = u64 where it <= 3

pub fn Sent.lift(self) -> Lift {
  Lift {
    crane: if @is_lower_case { "tower" } else { "Tower" },
    number: @number,
    load_kg: if @is_heavier { 501 } else { 500 },
    at: Moment.epoch() + if @is_later { 1us } else { 0us },
  }
}

// The rules for a batch, as a slow model that searches all of the log's lifts.
pub fn model_commit(edit log: List<Lift>, batch: [Lift]) -> List<Outcome> {
  var outcomes = List<Outcome>()
  for sent in batch {
    found = log.find_where(saved => (saved.crane, saved.number) == (sent.crane, sent.number))
    if sent.number is not none and found is some(index) {
      outcomes.push(if log[index] == sent { :repeat(index + 1) } else { :conflict(index + 1) })
    } else {
      log.push(sent)
      outcomes.push(:saved(log.size))
    }
  }

  outcomes
}

// Returns the lifts `first` to `last`.
pub fn lift_range(first: Size, last: Size) -> List<Lift> {
  List.filled_by(last - first + 1, index => lift(first + index))
}

// The outcomes of a batch whose lifts were all saved, at the positions `first` to `last`.
pub fn saved_at(first: Position, last: Position) -> List<Outcome> {
  List.filled_by(last - first + 1, index => Outcome.saved(first + index))
}

// A log file in which lift n is at position n. `boundaries[n]` is the end of its nth batch.
pub data SampleLog { bytes: List<u8>, boundaries: List<Boundary> }

// Returns a log with batches of these sizes, of which the first `marked` have had their marks
// written.
pub fn sample_log(batch_sizes: [Size], marked: Size) -> SampleLog {
  var bytes = layout.empty_log(), boundaries: List<Boundary> = [layout.start], lift_count = 0
  for index, size in batch_sizes {
    bytes.extend(layout.encode_batch(lift_count, lift_range(lift_count + 1, lift_count + size)))
    lift_count += size
    end = Boundary { offset: bytes.size, lift_count }
    boundaries.push(end)
    if index < marked {
      slot = layout.Slot.all[(index + 1) % 2]
      bytes[slot.offset..slot.offset + layout.mark_size].copy_from(layout.encode_mark(end))
    }
  }

  SampleLog { bytes, boundaries }
}

pub fn with_byte_changed(take bytes: List<u8>, offset: Int) -> List<u8> {
  bytes[offset] ^= 0x10
  bytes
}

pub fn new_log() -> LiftLog {
  lift_log.create_if_missing("site")
  LiftLog.open("site")
}

// Returns the confirmed lifts of the log that `new_log` made, and checks their positions.
pub fn confirmed_lifts() -> List<Lift> {
  var found = List<Lift>()
  _ = reader.read("site", (position, lift) => {
    found.push(lift)
    expect position == found.size
  })

  found
}

pub fn recovered_lifts() -> List<Lift> {
  LiftLog.open("site").close()
  confirmed_lifts()
}
