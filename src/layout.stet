// The bytes of a log file. Numbers are little-endian, and checksums are CRC-32C.
//
//     0      mark slot 0   "LIFTLOG1", offset u64, lift count u64, checksum u32
//     4096   mark slot 1   the same
//     8192   batches, back to back, each with
//              a header    lifts before it u64, body size u64, body checksum u32, checksum u32
//              a body      a list of its lifts and then, if any has a number, a list of each one's
//                          number or none, both in Stet's binary format
//
// A mark says how far the file is known to have been synced. It's what tells damage from an
// unfinished tail, since the two look alike. Marks are written to the slots in turn, and each slot
// has a disk block to itself, so a torn write spoils at most one.
must only panic explicitly

import bytes { Bytes }
import crc
import ./lifts { CraneName, Lift }

const magic: Str = "LIFTLOG1"
const block_size = 4096
const checksum_size = 4
pub const mark_size = 28
pub const header_size = 24
pub const first_batch_offset = 2 * block_size

// A place between two batches, with the number of lifts that come before it.
pub data Boundary { offset: Size, lift_count: Size }

pub const start = Boundary { offset: first_batch_offset, lift_count: 0 }

// Returns the other end of a batch that starts here.
pub fn Boundary.after(self, batch_size: Size, lift_count: Size) -> Boundary? {
  Boundary {
    offset: try Size.of(@offset + batch_size),
    lift_count: try Size.of(@lift_count + lift_count),
  }
}

pub table Slot | offset: Size {
  first        | 0
  second       | block_size
}

pub fn Slot.other(self) -> Slot {
  if self is :first { :second } else { :first }
}

// A torn write to one slot can't reach the other, or a batch.
pub proof fn each_slot_has_its_own_block(slot: Slot, other: Slot) {
  claim slot.offset % block_size == 0 and slot.offset + block_size <= first_batch_offset
  claim if slot != other { slot.offset != other.offset }
}

pub data Header { lifts_before: Size, body_size: Size, body_checksum: u32 }

// Numbers are stored apart from their lifts, so a log without any is just what it was before lifts
// had them, and the versions from then can still read it.
data StoredLift { crane: CraneName, load_kg: u64, at: Moment }

StoredLift is Bytes { is_saved = true }

fn with_checksum(take fields: List<u8>) -> List<u8> {
  fields.put_le32(crc.crc32c(0, fields))
  fields
}

fn is_intact(record: [u8]) -> Bool {
  require record.size >= checksum_size

  end = record.size - checksum_size
  record.load_le32(end) == crc.crc32c(0, record[..end])
}

pub fn encode_mark(synced: Boundary) -> List<u8> {
  var fields = copy magic.bytes
  fields.put_le64(u64(synced.offset))
  fields.put_le64(u64(synced.lift_count))
  with_checksum(fields)
}

pub fn decode_mark(mark: [u8]) -> Boundary? {
  if mark.size != mark_size or not mark.starts_with(magic) or not is_intact(mark) { return none }
  Boundary { offset: try Size.of(mark.load_le64(8)), lift_count: try Size.of(mark.load_le64(16)) }
}

// Returns all that comes before the first batch, with this mark in both slots.
pub fn mark_blocks(synced: Boundary) -> List<u8> {
  claim result.size == first_batch_offset
  claim every slot: Slot {
    decode_mark(result[slot.offset..slot.offset + mark_size]) == synced
  }

  var block = encode_mark(synced)
  block.grow_to(block_size, 0)
  block + block
}

pub fn empty_log() -> List<u8> { mark_blocks(start) }

pub fn encode_batch(lifts_before: Size, lifts: List<Lift>) -> List<u8> {
  body = encode_lifts(lifts)
  encode_header(Header { lifts_before, body_size: body.size, body_checksum: crc.crc32c(0, body) })
    + body
}

fn encode_lifts(lifts: List<Lift>) -> List<u8> {
  var body = bytes.encode(lifts.map(lift => StoredLift {
    crane: lift.crane,
    load_kg: lift.load_kg,
    at: lift.at,
  }))

  if lifts.any(lift => lift.number is not none) {
    bytes.encode_to(lifts.map(lift => lift.number), edit body)
  }

  body
}

fn encode_header(header: Header) -> List<u8> {
  var fields = List<u8>()
  fields.put_le64(u64(header.lifts_before))
  fields.put_le64(u64(header.body_size))
  fields.put_le32(header.body_checksum)
  with_checksum(fields)
}

// The header has a checksum of its own, so a damaged size is never used to read a body.
pub fn decode_header(header: [u8]) -> Header? {
  if header.size != header_size or not is_intact(header) { return none }
  Header {
    lifts_before: try Size.of(header.load_le64(0)),
    body_size: try Size.of(header.load_le64(8)),
    body_checksum: header.load_le32(16),
  }
}

pub fn decode_body(header: Header, body: [u8]) -> List<Lift>? {
  if crc.crc32c(0, body) != header.body_checksum { return none }
  decode_lifts(body)
}

fn decode_lifts(body: [u8]) -> List<Lift>? {
  var offset = 0, lifts = List<Lift>()
  stored = try bytes.try_decode_at<List<StoredLift>>(body, edit offset)
  lifts.reserve(stored.size)
  for StoredLift { crane, load_kg, at } in take stored { lifts.push(Lift { crane, load_kg, at }) }
  if offset == body.size { return lifts }

  numbers = try bytes.try_decode<List<u64?>>(try body.slice(offset, body.size))
  if numbers.size != lifts.size { return none }
  for index, number in numbers { lifts[index].number = number }
  lifts
}

pub proof fn a_mark_reads_back(synced: Boundary) {
  claim decode_mark(encode_mark(synced)) == synced
}

pub proof fn a_batch_reads_back(lifts_before: Size, lifts: List<Lift>) {
  claim if encode_batch(lifts_before, lifts) returns batch {
    batch.size >= header_size
      and decode_header(batch[..header_size]) is some(header)
      and header.lifts_before == lifts_before
      and header.body_size == batch.size - header_size
      and decode_body(header, batch[header_size..]) == lifts
  }

  lifts_read_back(lifts)
}

proof fn lifts_read_back(lifts: List<Lift>) {
  claim if encode_lifts(lifts) returns body { decode_lifts(body) == lifts }
}

proof fn a_changed_byte_breaks_the_checksum(record: [u8], at: Int, byte: u8) {
  require record.size >= checksum_size, is_intact(record)
  require 0 <= at < record.size, byte != record[at]

  claim not is_intact(record.with_item_at(at, byte))

  end = record.size - checksum_size
  if at < end { crc.crc32c_shows_change(0, record[..end], at, byte) }
}

pub proof fn a_changed_byte_is_noticed(part: [u8], header: Header, at: Int, byte: u8) {
  require 0 <= at < part.size, byte != part[at]

  claim if decode_mark(part) is not none { decode_mark(part.with_item_at(at, byte)) is none }
  claim if decode_header(part) is not none { decode_header(part.with_item_at(at, byte)) is none }
  claim if decode_body(header, part) is not none {
    decode_body(header, part.with_item_at(at, byte)) is none
  }

  if part.size >= checksum_size and is_intact(part) {
    a_changed_byte_breaks_the_checksum(part, at, byte)
  }
}
