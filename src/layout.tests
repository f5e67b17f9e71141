import codec

const sample: List<Lift> = [
  Lift { crane: "T1", load_kg: 2500, at: Moment.from_seconds(1_800_000_000) },
  Lift { crane: "T2", load_kg: 0, at: Moment.epoch() },
]

fn decode_batch(batch: [u8]) -> (Size, List<Lift>)? {
  header = try decode_header(batch[..header_size])
  expect header.body_size == batch.size - header_size
  (header.lifts_before, try decode_body(header, batch[header_size..]))
}

fn with_bit_flipped(take record: List<u8>, bit: Int) -> List<u8> {
  record[bit / 8] ^= u8(1 << (bit % 8))
  record
}

test "a mark reads back" (synced: Boundary) { expect decode_mark(encode_mark(synced)) == synced }

test "a batch reads back" (lifts_before: Size, lifts: List<Lift>) {
  expect decode_batch(encode_batch(lifts_before, lifts)) == (lifts_before, lifts)
}

test "any flipped bit spoils a mark" {
  expect decode_mark(with_bit_flipped(encode_mark(start), each(0..8 * mark_size))) is none
}

test "any flipped bit spoils a batch" {
  batch = encode_batch(7, sample)
  for bit in 0..8 * batch.size { expect decode_batch(with_bit_flipped(batch, bit)) is none }
}

// A power cut leaves zeros where a write was lost.
test "zeros are neither a mark nor a header" {
  expect decode_mark([0; mark_size]) is none
  expect decode_header([0; header_size]) is none
}

test "an empty log has a mark in each slot" {
  log = empty_log()
  expect log.size == start.offset
  for slot in Slot.all {
    expect decode_mark(log[slot.offset..slot.offset + mark_size]) == start
  }
}

// If this fails, logs that were already written can't be read any more.
test "the format stays the same" {
  expect codec.hex(encode_mark(Boundary { offset: 9000, lift_count: 7 }))
    == "4c4946544c4f473128230000000000000700000000000000a408fc43"

  batch = encode_batch(7, sample)
  expect codec.hex(batch[..header_size]) == "07000000000000001b00000000000000eebd719a5b714bac"
  expect codec.hex(batch[header_size..]) == "a203ad4212a1a0f81e0080982817650642543119c4090042543200"
}

test "numbers follow the lifts, which are stored as they are without them" {
  batch = encode_batch(7, [sample[0], Lift { ..sample[1], number: 300 }])
  expect codec.hex(batch[header_size..]) == codec.hex(encode_lifts(sample)) + "62e0192c01"
}

test "a body needs a number or none for each lift, and nothing more" {
  numbers = each("6101", "63010203", "6201", "62010200")
  expect codec.from_hex(numbers) is some(rest) and decode_lifts(encode_lifts(sample) + rest) is none
}
