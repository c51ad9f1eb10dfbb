// The older part of the backlog, kept on disk as a queue of files.
import ./spill_file { SpillFile, disk_is_faithful }

// The oldest file can't be freed until all of it has been read. So files start small, and grow with
// the backlog until this many make up the largest allowance. That keeps both the waste and the
// number of open files small.
const files_per_allowance = 64
const first_file_bytes = 64 << 10

pub type Spool { folder: Path, max_file_bytes: Size, segments: Deque<Segment> = Deque() }
  claim every i in 0..@segments.size {
    @segments[i].start < @segments[i].end() <= @segments[@segments.size - 1].end()
  }

  // Each file starts where the one before it ends.
  claim every i in 1..@segments.size { @segments[i - 1].end() == @segments[i].start }

// A file that holds the stream's bytes from `start` on.
type Segment { file: SpillFile, start: Size }

fn Segment.end(self) -> Int { @start + @file.size }

// Whether it has the bytes from `from` up to `to`, and no file that's wholly outside them.
pub spec fn Spool.spans(self, from: Int, to: Int) -> Bool {
  if @segments.size == 0 { return from == to }
  @segments[0].start <= from < @segments[0].end()
    and from < to
    and @segments[@segments.size - 1].end() == to
}

// Whether what was written to each file is the part of this stream that belongs there.
pub spec fn Spool.is_from(self, stream: [u8]) -> Bool {
  every i in 0..@segments.size {
    appears_at(stream, @segments[i].file.written, @segments[i].start)
  }
}

pub fn Spool.new(folder: Path, largest_allowance: Size) -> Spool {
  claim result.is_empty()

  Spool { folder, max_file_bytes: largest_allowance / files_per_allowance }
}

pub fn Spool.is_empty(self) -> Bool { @segments.is_empty() }

// Returns the size at which the newest file is full.
fn Spool.file_bytes(self) -> Int {
  in_older_files = if @segments.last() is some(last) { last.start - @segments[0].start } else { 0 }
  file_bytes_after(in_older_files, @max_file_bytes)
}

fn file_bytes_after(in_older_files: Int, max_file_bytes: Size) -> Int {
  min(max(first_file_bytes, in_older_files / 4), max_file_bytes)
}

// Returns the most files that a spool has open, while it's within this allowance.
pub fn max_files(largest_allowance: Size) -> Int {
  var files = 0, bytes = 0
  while bytes < largest_allowance {
    // No file is empty, but just one byte of the oldest may still be needed.
    full = file_bytes_after(bytes, largest_allowance / files_per_allowance)
    bytes += if files == 0 { 1 } else { max(full, 1) }
    files += 1
  }

  files
}

// Adds the bytes at offset `at`, which follow any that it has. If it fails, it has none of them.
pub fn Spool.add(edit self, at: Size, bytes: [u8]) {
  require bytes.size > 0
  require @segments.last() is none or @segments.last()?.end() == at
  claim every from: Size {
    if (old self).spans(from, at) {
      @spans(from, if succeeds { at + bytes.size } else { at })
    }
  }

  claim every stream: List<u8> {
    if (old self).is_from(stream) and appears_at(stream, bytes, at) { @is_from(stream) }
  }

  file_bytes = @file_bytes()
  if edit @segments.last() is some(last) and last.file.size < file_bytes {
    return last.file.add(bytes)
  }

  var file = SpillFile.create(@folder)
  file.add(bytes)
  @segments.push_back(Segment { file, start: at })
}

// Frees the files that only hold bytes before `to`.
pub fn Spool.trim(edit self, to: Size) {
  claim every from: Size, end: Size {
    if (old self).spans(from, end) and from <= to { @spans(to, max(to, end)) }
  }

  claim every stream: List<u8> {
    if (old self).is_from(stream) { @is_from(stream) }
  }

  while @segments.first() is some(first) and first.end() <= to {
    spec gone = old @segments.size - @segments.size

    invariant gone >= 0
      and every i in 0..@segments.size { identical(@segments[i], (old @segments)[gone + i]) }
    invariant gone == 0 or (old @segments)[gone - 1].end() <= to

    _ = @segments.pop_front()
  }
}

// Returns the next bytes from `at` on: at least one, and at most `max_bytes`.
pub fn Spool.read(self, at: Size, max_bytes: Size) -> List<u8> {
  proved require max_bytes > 0
  claim if succeeds { 0 < result.size <= max_bytes }
  claim every stream: List<u8> {
    if succeeds and disk_is_faithful() and @is_from(stream) { appears_at(stream, result, at) }
  }

  for segment in @segments {
    if segment.start <= at < segment.end() {
      return segment.file.read(at - segment.start, min(max_bytes, segment.end() - at))
    }
  }

  panic("only bytes that were added, and not trimmed, are read")
}
