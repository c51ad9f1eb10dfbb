// Why counting an excerpt's delimiters is enough to count its records.
part of excerpt

// An excerpt has a whole record for each of its delimiters, and one more if it has the end of an
// input that has ended, and whose last record has none.
pub proof fn count_excerpt(tally: Tally, bytes: [u8], offsets: [Int], stream: Stream) {
  require is_rising(offsets), is_excerpt(bytes, stream.bytes, offsets)
  require splits_no_record(offsets, stream)
  require tally.bytes == bytes.size, tally.records == record_ends_in(bytes, offsets, stream)
  claim counts_inside(tally, offsets, stream)

  count_by_offset(offsets, stream.bytes.size, _ => true)
  count_by_offset(offsets, stream.bytes.size, at => stream.ends_record(at))
  count_record_ends(bytes, offsets, stream)
  prove every i, at in offsets { has_record(offsets, stream, at) } by {
    has_start_of_record(offsets, stream, i)
  }
}

pub spec fn record_ends_in(bytes: [u8], offsets: [Int], stream: Stream) -> Int {
  delimiters_in(bytes, stream.delimiter)
    + Int(stream.has_bare_record() and offsets.has(stream.bytes.size - 1))
}

// What isn't inside is outside.
pub proof fn count_the_rest(inside: Tally, outside: Tally, offsets: [Int], stream: Stream) {
  require inside.bytes + outside.bytes == stream.bytes.size
  require inside.records + outside.records
    == delimiters_in(stream.bytes, stream.delimiter) + Int(stream.has_bare_record())
  claim if counts_inside(inside, offsets, stream) { counts_outside(outside, offsets, stream) }

  spec all = range_list(0, stream.bytes.size)
  count_record_ends(stream.bytes, all, stream)
  count_split(all, at => stream.ends_record(at), at => has_record(offsets, stream, at))
}

proof fn count_split(items: [Int], f: fn(Int) -> Bool, g: fn(Int) -> Bool) {
  claim items.count(f)
    == items.count(at => f(at) and g(at)) + items.count(at => f(at) and not g(at))
}

proof fn count_by_offset(offsets: [Int], size: Int, f: fn(Int) -> Bool) {
  require size >= 0, is_rising(offsets), every at in offsets { 0 <= at < size }
  claim offsets.count(f) == range_list(0, size).count(at => f(at) and offsets.has(at))
  decreases size

  if size == 0 { return }
  spec earlier = if offsets.last() == size - 1 { offsets[..offsets.size - 1] } else { offsets }
  count_by_offset(earlier, size - 1, f)
}

proof fn count_record_ends(bytes: [u8], offsets: [Int], stream: Stream) {
  require is_rising(offsets), is_excerpt(bytes, stream.bytes, offsets)
  claim offsets.count(at => stream.ends_record(at)) == record_ends_in(bytes, offsets, stream)
  decreases offsets.size

  if offsets.size > 0 {
    count_record_ends(bytes[..bytes.size - 1], offsets[..offsets.size - 1], stream)
  }
}

proof fn has_start_of_record(offsets: [Int], stream: Stream, i: Int) {
  require 0 <= i < offsets.size, splits_no_record(offsets, stream)
  claim has_record(offsets, stream, offsets[i])
  decreases i

  if i > 0 { has_start_of_record(offsets, stream, i - 1) }

  // This byte either starts a record, or follows one that's in the excerpt too.
  prove stream.is_boundary(offsets[i]) or (i > 0 and offsets[i - 1] == offsets[i] - 1)
}
