// The part of the stream that some reader still needs. All readers share it. Its newest
// bytes are in memory, and any older ones are on disk.
import ./records { Stream, Tally, count_delimiters, delimiters_in, is_boundary }
import ./ring { Capacity, Ring }
import ./spill_file { disk_is_faithful }
import ./spool { Spool }

pub type Backlog {
  pub readonly delimiter: u8,
  pub readonly memory: Ring,
  disk: Spool,
  // The offset of the oldest byte that's kept.
  pub readonly start: Size = 0,
  delimiter_count: Size = 0,
  // The offset after the stream's last delimiter.
  pub readonly whole_end: Size = 0,
  pub readonly has_ended: Bool = false,
}
  claim @start <= @memory.start
  // The bytes that are kept, and aren't in memory, were written to disk. No other file is kept.
  claim @disk.spans(@start, @memory.start) and @disk.is_from(@memory.stream)
  claim @delimiter_count == delimiters_in(@memory.stream, @delimiter)
  claim @whole_end <= @memory.end and is_boundary(@memory.stream, @whole_end, @delimiter)
  claim every at in @whole_end..@memory.end { @memory.stream[at] != @delimiter }

pub fn Backlog.new(capacity: Capacity, delimiter: u8, take disk: Spool) -> Backlog {
  require disk.is_empty()

  Backlog { delimiter, memory: Ring.new(capacity), disk }
}

pub fn Backlog.end(self) -> Size { @memory.end }

pub spec fn Backlog.stream(self) -> Stream {
  Stream { bytes: @memory.stream, delimiter: @delimiter, has_ended: @has_ended }
}

// Whether two backlogs differ only in which bytes they keep, and where.
pub spec fn Backlog.has_same_stream(self, other: Backlog) -> Bool {
  @memory.stream == other.memory.stream
    and @memory.capacity() == other.memory.capacity()
    and @delimiter == other.delimiter
    and @has_ended == other.has_ended
}

pub fn Backlog.append(edit self, bytes: [u8]) {
  proved require bytes.size <= @memory.free()
  claim @memory.stream == old @memory.stream + bytes

  if bytes.find_last(@delimiter) is some(last) { @whole_end = @end() + last + 1 }
  @delimiter_count += count_delimiters(bytes, @delimiter)
  @memory.append(bytes)
}

pub fn Backlog.mark_ended(edit self) { @has_ended = true }

// Forgets the bytes before `to`.
pub fn Backlog.trim(edit self, to: Size) {
  proved require @start <= to <= @end()
  claim @start == to

  @start = to
  prove @disk.is_from(@memory.stream)
  @disk.trim(to)
  prove @disk.is_from(@memory.stream)
  if to > @memory.start { @memory.trim(to) }
}

// Moves the oldest bytes in memory to disk: at least one, and at most `max_bytes`.
pub fn Backlog.spill(edit self, max_bytes: Size) {
  proved require 0 < max_bytes <= @end() - @memory.start

  piece = @memory.piece(@memory.start, @memory.start + max_bytes)

  // The piece goes to disk under the offset that it has in the stream.
  prove @disk.is_from(@memory.stream) and appears_at(@memory.stream, piece, @memory.start)
  @disk.add(@memory.start, piece)
  @memory.trim(@memory.start + piece.size)
}

// Returns the next bytes from `at` on: at least one, and at most `max_bytes`.
pub fn Backlog.read(self, at: Size, max_bytes: Size) -> List<u8> {
  proved require @start <= at < @end() and max_bytes > 0
  claim if succeeds { 0 < result.size <= min(max_bytes, @end() - at) }
  claim if at >= @memory.start { succeeds and result == @memory.stream[at..at + result.size] }
  claim if succeeds and disk_is_faithful() { result == @memory.stream[at..at + result.size] }

  if at < @memory.start { return @disk.read(at, min(max_bytes, @memory.start - at)) }
  @memory.read(at, min(at + max_bytes, @end()))
}

// Returns the offset after the first delimiter at or after `from`, if one has arrived.
pub fn Backlog.record_end(self, from: Size) -> Size? {
  proved require @memory.start <= from <= @end()
  claim (result is none) == (from >= @whole_end)
  claim if result is some(after) {
    from < after <= @whole_end
      and @memory.stream[after - 1] == @delimiter
      and every at in from..after - 1 { @memory.stream[at] != @delimiter }
  }

  var searched_to = from
  while searched_to < @whole_end {
    invariant every at in from..searched_to { @memory.stream[at] != @delimiter }

    piece = @memory.piece(searched_to, @whole_end)
    if piece.find(@delimiter) is some(index) { return searched_to + index + 1 }
    searched_to += piece.size
  }

  none
}

// Whether the input has ended with a record that has no delimiter.
pub fn Backlog.has_bare_record(self) -> Bool { @has_ended and @whole_end < @end() }

// Returns the size of the whole stream so far.
pub fn Backlog.total(self) -> Tally {
  claim result.bytes == @memory.stream.size
  claim result.records
    == delimiters_in(@memory.stream, @delimiter)
      + Int(@has_ended and not is_boundary(@memory.stream, result.bytes, @delimiter))

  Tally { bytes: @end(), records: @delimiter_count + if @has_bare_record() { 1 } else { 0 } }
}
