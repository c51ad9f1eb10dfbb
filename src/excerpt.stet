// Words for claims about a part of the stream, which is given by the offset of each of its bytes.
part proofs/excerpt

import ./records { Stream, Tally, delimiters_in }

// Whether the offsets come in order, once each.
pub spec fn is_rising(offsets: [Int]) -> Bool {
  every i in 0..offsets.size {
    every j in i + 1..offsets.size { offsets[i] < offsets[j] }
  }
}

// Whether these are the bytes that the stream has at those offsets.
pub spec fn is_excerpt(bytes: [u8], stream: [u8], offsets: [Int]) -> Bool {
  bytes.size == offsets.size
    and every i, at in offsets { 0 <= at < stream.size and bytes[i] == stream[at] }
}

// Whether all that's left out before or between the offsets is whole records.
pub spec fn splits_no_record(offsets: [Int], stream: Stream) -> Bool {
  every i, at in offsets {
    gap_start = if i == 0 { 0 } else { offsets[i - 1] + 1 }
    gap_start == at or (stream.is_boundary(gap_start) and stream.is_boundary(at))
  }
}

// Whether the offsets have every byte of the record whose last byte is at `last`.
pub spec fn has_record(offsets: [Int], stream: Stream, last: Int) -> Bool {
  every at in 0..=last {
    offsets.has(at) or any end in at..last { stream.is_boundary(end + 1) }
  }
}

// Whether this counts the stream's bytes that are at the offsets, and the records that are wholly
// there.
pub spec fn counts_inside(tally: Tally, offsets: [Int], stream: Stream) -> Bool {
  all = range_list(0, stream.bytes.size)
  tally.bytes == all.count(at => offsets.has(at))
    and tally.records == all.count(at => stream.ends_record(at) and has_record(offsets, stream, at))
}

// Whether this counts the stream's bytes that aren't at the offsets, and the records that lack any.
pub spec fn counts_outside(tally: Tally, offsets: [Int], stream: Stream) -> Bool {
  all = range_list(0, stream.bytes.size)
  tally.bytes == all.count(at => not offsets.has(at))
    and tally.records
      == all.count(at => stream.ends_record(at) and not has_record(offsets, stream, at))
}
