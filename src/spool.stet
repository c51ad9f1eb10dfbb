// The older part of the backlog, kept on disk. It's a queue of files that have no names, so the
// system frees each one when it's closed, however this program ends.
import file_changes
import io

// The oldest file can't be freed until all of it has been read. So this many files make up the
// largest allowance, which keeps both that waste and the number of open files small.
const files_per_allowance = 64

pub type Spool { folder: Path, file_bytes: Size, segments: Deque<Segment> = Deque() }

// A file that holds the stream's bytes from `start` up to `end`.
type Segment { file: io.File, start: Size, end: Size }

pub fn Spool.new(folder: Path, largest_allowance: Size) -> Spool {
  Spool { folder, file_bytes: largest_allowance / files_per_allowance }
}

// Adds the bytes at offset `at`, which follow any that it has. If it fails, it has none of them.
pub fn Spool.add(edit self, at: Size, bytes: [u8]) {
  require @segments.last() is none or @segments.last()?.end == at

  if edit @segments.last() is some(last) and last.end - last.start < @file_bytes {
    last.file.write_at(at - last.start, bytes)
    last.end += bytes.size
    return
  }

  file = file_changes.create_unnamed(@folder)
  file.write_at(0, bytes)
  @segments.push_back(Segment { file, start: at, end: at + bytes.size })
}

// Frees the files that only hold bytes before `to`.
pub fn Spool.trim(edit self, to: Size) {
  while @segments.first() is some(first) and first.end <= to { _ = @segments.pop_front() }
}

// Returns the next bytes from `at` on: at least one, and at most `max_bytes`.
pub fn Spool.read(self, at: Size, max_bytes: Size) -> List<u8> {
  proved require max_bytes > 0
  claim if succeeds { 0 < result.size <= max_bytes }

  for segment in @segments {
    if segment.start <= at < segment.end {
      bytes = segment.file.read_exact(at - segment.start, min(max_bytes, segment.end - at))
      return bytes else fail segment.file.error(:changed)
    }
  }

  panic("only bytes that were added, and not trimmed, are read")
}
