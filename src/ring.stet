// The newest part of the stream, kept in a fixed amount of memory. Bytes are named by their offset
// in the whole stream.
import ./records { count_delimiters, delimiters_in }

pub type Capacity = Int where 1 <= it <= 1 << 40

pub type Ring {
  cells: List<u8>,
  head: Size = 0,  // The cell that holds the byte at `start`.
  pub readonly start: Size = 0,
  pub readonly end: Size = 0,
  // Every byte that was ever appended. Only proofs see it, so it takes no memory.
  pub readonly stream: ProofOnly<List<u8>> = proof_only([]),
}
  claim @head < @cells.size <= 1 << 40
  claim @start <= @end <= @start + @cells.size
  claim @stream.size == @end
  // The ring holds the stream's bytes from `start` to `end`.
  claim every at in @start..@end {
    @cells[cell_of(@head + at - @start, @cells.size)] == @stream[at]
  }

spec fn cell_of(index: Int, capacity: Int) -> Int {
  if index < capacity { index } else { index - capacity }
}

pub fn Ring.new(capacity: Capacity) -> Ring {
  claim result.capacity() == capacity and result.end == 0

  Ring { cells: List.filled(capacity, u8(0)) }
}

pub fn Ring.capacity(self) -> Size { @cells.size }

pub fn Ring.free(self) -> Int { @cells.size - (@end - @start) }

fn Ring.cell(self, at: Size) -> Int {
  index = @head + (at - @start)
  if index < @cells.size { index } else { index - @cells.size }
}

pub fn Ring.append(edit self, bytes: [u8]) {
  proved require bytes.size <= @free()
  claim @stream == old @stream + bytes
  claim @start == old @start and @end == old @end + bytes.size and @capacity() == old @capacity()

  first = @cell(@end)
  before_wrap = min(bytes.size, @cells.size - first)
  @cells[first..first + before_wrap].copy_from(bytes[..before_wrap])
  @cells[..bytes.size - before_wrap].copy_from(bytes[before_wrap..])
  @end += bytes.size
  @stream = proof_only(@stream + bytes)
}

// Forgets the bytes before `to`.
pub fn Ring.trim(edit self, to: Size) {
  proved require @start <= to <= @end
  claim @start == to
  claim @stream == old @stream and @end == old @end and @capacity() == old @capacity()

  // An empty ring starts over, so that memory is only touched when a reader falls behind.
  @head = if to == @end { 0 } else { @cell(to) }
  @start = to
}

// Returns the bytes from `at` up to `to`, or up to where the ring wraps around if that comes first.
pub fn Ring.piece(self, at: Size, to: Size) -> [u8] {
  proved require @start <= at < to <= @end
  claim 0 < result.size <= to - at
  claim result == @stream[at..at + result.size]

  first = @cell(at)
  @cells[first..min(first + (to - at), @cells.size)]
}

// Returns a copy of the bytes from `at` up to `to`.
pub fn Ring.read(self, at: Size, to: Size) -> List<u8> {
  proved require @start <= at < to <= @end
  claim result == @stream[at..to]

  var bytes = copy @piece(at, to)
  if at + bytes.size < to { bytes.extend(@piece(at + bytes.size, to)) }
  bytes
}

// Returns the bytes from `from` up to `to`, split where the ring wraps around.
fn Ring.pieces(self, from: Size, to: Size) -> ([u8], [u8]) {
  proved require @start <= from <= to <= @end
  claim result.0.size + result.1.size == to - from
  claim result.0 == @stream[from..from + result.0.size]
  claim result.1 == @stream[from + result.0.size..to]

  first = @cell(from)
  before_wrap = min(to - from, @cells.size - first)
  (@cells[first..first + before_wrap], @cells[..to - from - before_wrap])
}

// Returns the offset of the first such byte from `from` up to `to`.
pub fn Ring.find(self, byte: u8, from: Size, to: Size) -> Size? {
  proved require @start <= from <= to <= @end
  claim if result is some(found) { from <= found < to and @stream[found] == byte }
  claim every at in from..(result else to) { @stream[at] != byte }

  (older, newer) = @pieces(from, to)
  if older.find(byte) is some(index) { return from + index }
  from + older.size + try newer.find(byte)
}

// Returns the offset of the last such byte from `from` up to `to`.
pub fn Ring.find_last(self, byte: u8, from: Size, to: Size) -> Size? {
  proved require @start <= from <= to <= @end
  claim match result {
    some(found) => from <= found < to
      and @stream[found] == byte
      and every at in found + 1..to { @stream[at] != byte }
    none => every at in from..to { @stream[at] != byte }
  }

  (older, newer) = @pieces(from, to)
  if newer.find_last(byte) is some(index) { return from + older.size + index }
  from + try older.find_last(byte)
}

// Returns how many such bytes there are from `from` on.
pub fn Ring.count_from(self, byte: u8, from: Size) -> Int {
  proved require @start <= from <= @end
  claim result == delimiters_in(@stream[from..], byte)

  (older, newer) = @pieces(from, @end)
  count_delimiters(older, byte) + count_delimiters(newer, byte)
}
