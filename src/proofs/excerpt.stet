// Why counting an excerpt's delimiters is enough to count its records.
part of excerpt

// An excerpt has a whole record for each of its delimiters, and one more if it has the end of an
// input that has ended, and whose last record has none.
pub proof fn count_excerpt(
  tally: Tally,
  bytes: [u8],
  offsets: [Int],
  stream: [u8],
  delimiter: u8,
  has_ended: Bool,
) {
  require is_rising(offsets), is_excerpt(bytes, stream, offsets)
  require splits_no_record(offsets, stream, delimiter)

  spec has_bare_record =
    has_ended and offsets.has(stream.size - 1) and not is_boundary(stream, stream.size, delimiter)

  require tally.bytes == bytes.size
  require tally.records == delimiters_in(bytes, delimiter) + Int(has_bare_record)

  claim counts_inside(tally, offsets, stream, delimiter, has_ended)

  count_by_offset(offsets, stream.size, _ => true)
  count_by_offset(offsets, stream.size, at => ends_record(stream, at, delimiter, has_ended))
  count_record_ends(bytes, offsets, stream, delimiter, has_ended)
  prove every i, at in offsets { has_record(offsets, stream, at, delimiter) } by {
    has_start_of_record(offsets, stream, i, delimiter)
  }
}

// What isn't inside is outside.
pub proof fn count_the_rest(
  inside: Tally,
  outside: Tally,
  offsets: [Int],
  stream: [u8],
  delimiter: u8,
  has_ended: Bool,
) {
  require counts_inside(inside, offsets, stream, delimiter, has_ended)
  require inside.bytes + outside.bytes == stream.size
  require inside.records + outside.records
    == delimiters_in(stream, delimiter)
      + Int(has_ended and not is_boundary(stream, stream.size, delimiter))
  claim counts_outside(outside, offsets, stream, delimiter, has_ended)

  spec all = range_list(0, stream.size)
  count_record_ends(stream, all, stream, delimiter, has_ended)
  count_split(
    all,
    at => ends_record(stream, at, delimiter, has_ended),
    at => has_record(offsets, stream, at, delimiter),
  )
}

proof fn count_split(items: [Int], f: fn(Int) -> Bool, g: fn(Int) -> Bool) {
  claim items.count(f)
    == items.count(at => f(at) and g(at)) + items.count(at => f(at) and not g(at))
}

proof fn count_by_offset(offsets: [Int], size: Int, f: fn(Int) -> Bool) {
  require size >= 0, is_rising(offsets), every at in offsets { 0 <= at < size }
  claim offsets.count(f) == range_list(0, size).count(at => f(at) and offsets.has(at))
  decreases size

  if size == 0 { return }
  spec earlier = if offsets.last() == size - 1 { offsets[..offsets.size - 1] } else { offsets }
  count_by_offset(earlier, size - 1, f)
}

proof fn count_record_ends(
  bytes: [u8],
  offsets: [Int],
  stream: [u8],
  delimiter: u8,
  has_ended: Bool,
) {
  require is_rising(offsets), is_excerpt(bytes, stream, offsets)
  claim offsets.count(at => ends_record(stream, at, delimiter, has_ended))
    == delimiters_in(bytes, delimiter) + Int(
      has_ended and offsets.has(stream.size - 1) and not is_boundary(stream, stream.size, delimiter)
    )
  decreases offsets.size

  if offsets.size > 0 {
    count_record_ends(
      bytes[..bytes.size - 1],
      offsets[..offsets.size - 1],
      stream,
      delimiter,
      has_ended,
    )
  }
}

proof fn has_start_of_record(offsets: [Int], stream: [u8], i: Int, delimiter: u8) {
  require 0 <= i < offsets.size, splits_no_record(offsets, stream, delimiter)
  claim has_record(offsets, stream, offsets[i], delimiter)
  decreases i

  if i > 0 { has_start_of_record(offsets, stream, i - 1, delimiter) }

  // This byte either starts a record, or follows one that's in the excerpt too.
  prove is_boundary(stream, offsets[i], delimiter) or (i > 0 and offsets[i - 1] == offsets[i] - 1)
}
