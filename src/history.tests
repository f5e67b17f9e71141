import system { FakeDisk }
import ./helpers { lift, sample_log, with_byte_changed }

with Fs, Disk, FileInfo, FileControl = FakeDisk.new()

fn file_with(bytes: [u8]) -> io.File {
  io.save("log", bytes, durable: false)
  io.open("log")
}

// Returns how many confirmed lifts were read, and the damage that stopped the reading, if any.
fn read_all(bytes: [u8]) -> (Int, Damage?) {
  file = file_with(bytes)
  var count = 0
  _ = read_confirmed(file, read_marks(file).synced, (position, found) => {
    count += 1
    expect position == count and found == lift(count)
  }) catch Damage(damage) {
    return (count, damage)
  }

  (count, none)
}

fn whole_end(bytes: [u8]) -> Boundary {
  file = file_with(bytes)
  synced = read_marks(file).synced
  var count = synced.lift_count
  end = end_of_whole_batches(file, synced, (position, found) => {
    count += 1
    expect position == count and found == lift(count)
  })

  expect count == end.lift_count
  end
}

test "the lifts up to the later mark are read in order" {
  marked = each(0..=3)
  log = sample_log([2, 1, 3], marked)
  expect read_all(log.bytes) == (log.boundaries[marked].lift_count, none)
}

test "a changed byte in any confirmed batch is damage, even in the last" {
  log = sample_log([2, 1, 3], marked: 3)
  for batch in 0..3 {
    at = log.boundaries[batch]
    for offset in at.offset..log.boundaries[batch + 1].offset {
      problem: Problem = if offset < at.offset + layout.header_size {
        :bad_header
      } else {
        :bad_body
      }

      expect read_all(with_byte_changed(log.bytes, offset))
        == (at.lift_count, Damage { at, problem })
    }
  }
}

test "losing the end of confirmed history is damage, even between two batches" {
  log = sample_log([2, 1, 3], marked: 3)
  for batch in 0..3 {
    at = log.boundaries[batch]
    for size in at.offset..log.boundaries[batch + 1].offset {
      expect read_all(log.bytes[..size]) == (at.lift_count, Damage { at, problem: :cut_short })
    }
  }
}

test "a file that was cut back into its marks isn't taken for an empty log" {
  log = sample_log([2], marked: 1)
  expect read_all(log.bytes[..each(0, 27)]) is (0, some(Damage { problem: :no_mark, .. }))
  expect read_all(log.bytes[..each(28, 4096, 8191)])
    is (0, some(Damage { problem: :cut_short, .. }))
}

test "a batch that was removed from the middle is damage" {
  log = sample_log([1, 1, 1], marked: 3)
  at = log.boundaries[1]
  expect read_all(log.bytes[..at.offset] + log.bytes[log.boundaries[2].offset..])
    == (1, Damage { at, problem: :misplaced })
}

test "a mark from another log is damage" {
  marks = sample_log([2], marked: 1).bytes[..layout.start.offset]
  log = sample_log([1], marked: 1)
  expect read_all(marks + log.bytes[marks.size..] + [0; 64]).1 is not none

  longer = sample_log([3], marked: 1)
  expect read_all(marks + longer.bytes[marks.size..]).1 is some(Damage { problem: :wrong_mark, .. })
}

test "either mark stands in for the other" {
  log = sample_log([2, 1], marked: 2)
  slot = each(Slot.all)
  spoiled = with_byte_changed(log.bytes, slot.offset + 9)
  synced = log.boundaries[if slot is :first { 1 } else { 2 }]
  expect read_marks(file_with(spoiled)) == Marks { synced, spare: slot, has_unreadable: true }
  expect whole_end(spoiled) == log.boundaries[2]

  both = with_byte_changed(spoiled, slot.other().offset + 9)
  expect read_all(both) is (0, some(Damage { problem: :no_mark, .. }))
}

test "after the mark, a last batch that's cut short or torn is an unfinished tail" {
  log = sample_log([2, 1, 3], marked: each(1, 2))
  expect whole_end(log.bytes) == log.boundaries[3]
  for offset in log.boundaries[2].offset..log.bytes.size {
    expect whole_end(log.bytes[..offset]) == log.boundaries[2]
    expect whole_end(with_byte_changed(log.bytes, offset)) == log.boundaries[2]
  }
}

test "after the mark, a corrupt batch with another behind it is damage, even if that one is torn" {
  log = sample_log([2, 1, 3], marked: 1)
  at = log.boundaries[1]
  size = each(log.bytes.size, log.boundaries[2].offset + layout.header_size)
  for offset in at.offset..log.boundaries[2].offset {
    problem: Problem = if offset < at.offset + layout.header_size { :bad_header } else { :bad_body }
    expect whole_end(with_byte_changed(log.bytes, offset)[..size]) fails Damage(damage)
      and damage == Damage { at, problem }
  }
}

test "after the mark, a batch is found behind a lost stretch of any size" {
  log = sample_log([2, 1, 3], marked: 1)
  zeros = List.filled(each(1, 23, 24, 4095, 4096, 70_000), u8(0))
  expect whole_end(
    log.bytes[..log.boundaries[1].offset] + zeros + log.bytes[log.boundaries[2].offset..]
  ) fails Damage { problem: :bad_header, .. }
}

test "after the mark, a batch that was removed from the middle is damage" {
  log = sample_log([2, 1, 3], marked: 1)
  expect whole_end(
    log.bytes[..log.boundaries[1].offset] + log.bytes[log.boundaries[2].offset..]
  ) fails Damage { problem: :misplaced, .. }
}

// Some file systems show a freed block's old bytes in place of a write that a power cut lost.
test "a stale copy of earlier batches is an unfinished tail" {
  log = sample_log([2, 1, 3], marked: 2)
  end = log.boundaries[2]
  gap = List.filled(each(0, 5), u8(0))
  expect whole_end(log.bytes[..end.offset] + gap + log.bytes[layout.start.offset..]) == end
}

test "no junk after the mark is taken for lifts or for damage" (junk: List<u8>) {
  log = sample_log([2], marked: 1)
  expect whole_end(log.bytes + junk) == log.boundaries[1]
}
