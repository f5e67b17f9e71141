// What the bytes of a log file mean, for claims. None of this is built. It's kept apart from
// history.stet, which is proved against it, so that one slip can't change both.
import ./layout { Boundary, Slot, header_size, mark_size }
import ./lifts { Lift }

// No list in memory is longer than this.
const longest_list = 1 << 48

pub spec fn mark_in(contents: [u8], slot: Slot) -> Boundary? {
  if slot.offset + mark_size > contents.size { return none }
  layout.decode_mark(contents[slot.offset..slot.offset + mark_size])
}

pub spec fn header_at(contents: [u8], offset: Int) -> layout.Header? {
  if offset < 0 or offset + header_size > contents.size { return none }
  layout.decode_header(contents[offset..offset + header_size])
}

pub data Batch { lifts: List<Lift>, end: Boundary }

// The whole batch that starts at `at`: all there, intact, and following from the lifts before it.
pub spec fn batch_at(contents: [u8], at: Boundary) -> Batch? {
  claim if result is some(batch) {
    at.offset < batch.end.offset <= contents.size
      and batch.end.lift_count == at.lift_count + batch.lifts.size
  }

  header = try header_at(contents, at.offset)
  end = at.offset + header_size + header.body_size
  if header.lifts_before != at.lift_count or end > contents.size { return none }
  if header.body_size > longest_list { return none }
  lifts = try layout.decode_body(header, contents[at.offset + header_size..end])
  Batch {
    lifts,
    end: Boundary { offset: try Size.of(end), lift_count: try Size.of(at.lift_count + lifts.size) },
  }
}

// Whether there's nothing but whole batches from `from` to `to`.
pub spec fn is_whole(contents: [u8], from: Boundary, to: Boundary) -> Bool {
  claim if result {
    from == to or (from.offset < to.offset <= contents.size and from.lift_count <= to.lift_count)
  }

  decreases contents.size - from.offset

  from == to or (batch_at(contents, from) is some(batch) and is_whole(contents, batch.end, to))
}

// Whether a later batch was begun behind the one at `at`. If that one's header is good, any byte
// past its body shows it. If not, it takes a header that counts more lifts.
pub spec fn is_followed(contents: [u8], at: Boundary) -> Bool {
  if header_at(contents, at.offset) is some(own) and own.lifts_before == at.lift_count {
    at.offset + header_size + own.body_size < contents.size
  } else {
    any offset in at.offset..contents.size { is_later_header(contents, offset, at) }
  }
}

pub spec fn is_later_header(contents: [u8], offset: Int, at: Boundary) -> Bool {
  header_at(contents, offset) is some(header) and header.lifts_before > at.lift_count
}

// The lift at this position, if it's in the run of whole batches that starts at `from`.
pub spec fn lift_at(contents: [u8], from: Boundary, position: Int) -> Lift? {
  decreases contents.size - from.offset

  batch = try batch_at(contents, from)
  if position > batch.end.lift_count { return lift_at(contents, batch.end, position) }
  batch.lifts.get(position - from.lift_count - 1)
}

pub proof fn whole_runs_join(contents: [u8], from: Boundary, middle: Boundary, to: Boundary) {
  require is_whole(contents, from, middle), is_whole(contents, middle, to)

  claim is_whole(contents, from, to)
}

// No whole batch lies just past the point at which the whole batches stop.
pub proof fn the_longest_run_has_every_batch(
  contents: [u8],
  from: Boundary,
  to: Boundary,
  end: Boundary,
) {
  require is_whole(contents, from, to), is_whole(contents, from, end)
  require batch_at(contents, end) is none

  claim is_whole(contents, to, end)
}
