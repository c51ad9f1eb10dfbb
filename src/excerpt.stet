// Words for claims about a part of the stream, which is given by the offset of each of its bytes.
import ./records { is_boundary }

// Whether the offsets come in order, once each.
pub spec fn is_rising(offsets: [Int]) -> Bool {
  every i in 0..offsets.size {
    every j in i + 1..offsets.size { offsets[i] < offsets[j] }
  }
}

// Whether these are the bytes that the stream has at those offsets.
pub spec fn is_excerpt(bytes: [u8], stream: [u8], offsets: [Int]) -> Bool {
  bytes.size == offsets.size
    and every i, at in offsets { 0 <= at < stream.size and bytes[i] == stream[at] }
}

// Whether all that's left out before or between the offsets is whole records.
pub spec fn splits_no_record(offsets: [Int], stream: [u8], delimiter: u8) -> Bool {
  every i, at in offsets {
    gap_start = if i == 0 { 0 } else { offsets[i - 1] + 1 }
    gap_start == at
      or (is_boundary(stream, gap_start, delimiter) and is_boundary(stream, at, delimiter))
  }
}
