// The latest bytes that a reader was sent, which are kept so that a new start of its command can be
// sent them again. Offsets count each byte that it was sent once, and none that it skipped.
import ./policy { Replay }
import ./records { is_boundary }
import ./ring { Ring }

// How much of an unfinished record can be sent again, beyond the replay.
const max_unfinished = 1 << 20

// How far writing gets ahead of reading, unless a command enlarges its pipe.
const pipe_bytes = 64 << 10

pub type History {
  pub readonly delimiter: u8,
  pub readonly replay: Replay,
  pub readonly kept: Ring,
  // The latest start has been sent the bytes from `first` up to `next`.
  pub readonly first: Size = 0,
  pub readonly next: Size = 0,
  // The furthest that any earlier start read to.
  pub readonly furthest: Size = 0,
}
  claim @first <= @next and @kept.start <= @next <= @kept.end
  // A start begins at the beginning of a record, and leaves no gap after the earlier ones.
  claim @begins_record(@first) and @first <= @furthest <= @kept.end
  // Nothing is forgotten that a restart could need.
  claim @kept.capacity() > max_unfinished + @replay + pipe_bytes
    and @kept.start == max(@kept.end - @kept.capacity(), 0)

pub spec fn History.begins_record(self, at: Int) -> Bool {
  is_boundary(@kept.stream, at, @delimiter)
}

pub fn History.new(replay: Replay, delimiter: u8) -> History {
  // It takes one more byte to tell that a record begins after it.
  History { delimiter, replay, kept: Ring.new(max_unfinished + replay + pipe_bytes + 1) }
}

pub fn History.is_resending(self) -> Bool { @next < @kept.end }

// Returns the next bytes to send again.
pub fn History.pending(self) -> [u8] {
  proved require @is_resending()

  @kept.piece(@next, min(@next + pipe_bytes, @kept.end))
}

pub fn History.mark_resent(edit self, count: Size) {
  proved require @next + count <= @kept.end

  @next += count
}

// Keeps bytes that have been sent for the first time.
pub fn History.add(edit self, bytes: [u8]) {
  proved require not @is_resending()
  claim @kept.stream == old @kept.stream + bytes and not @is_resending()

  var added = 0
  while added < bytes.size {
    count = min(bytes.size - added, @kept.capacity())
    @kept.trim(max(@kept.end + count - @kept.capacity(), 0))
    @kept.append(bytes[added..added + count])
    added += count
  }

  @next = @kept.end
}

// Returns the furthest that any start has read to, if the latest left so many bytes in its pipe.
pub fn History.read_to(self, unread: Size) -> Size { max(@furthest, @next - unread) }

// Returns the bytes that no start has read, if the latest left these in its pipe.
pub fn History.never_read(self, unread: [u8]) -> List<u8> {
  claim result.size == @kept.end - @read_to(unread.size)
  claim if @kept.stream[..@next].ends_with(unread) {
    result == @kept.stream[@read_to(unread.size)..]
  }

  read_to = @read_to(unread.size)
  from = max(read_to, @next)
  var bytes = copy unread.last_items(from - read_to)
  if from < @kept.end { bytes.extend(@kept.read(from, @kept.end)) }
  bytes
}

// Whether a new start should begin here, once the earlier ones have read up to `read_to`: at the
// first record that begins within the replay, or at the unfinished one if that's further back.
pub spec fn History.resumes_at(self, at: Int, read_to: Int) -> Bool {
  at <= read_to
    and @begins_record(at)
    and if at >= read_to - @replay {
      every earlier in read_to - @replay..at { not @begins_record(earlier) }
    } else {
      every later in at + 1..=read_to { not @begins_record(later) }
    }
}

// Returns where a new start begins, or none if that's too far back.
fn History.resume_point(self, unread: Size) -> Size? {
  spec reach = @read_to(unread) - @replay - max_unfinished
  claim if result is some(at) {
    @resumes_at(at, @read_to(unread)) and at >= max(@kept.start, reach)
  }

  claim if result is none and @kept.end - @read_to(unread) <= pipe_bytes {
    every at in reach..=@read_to(unread) { not @begins_record(at) }
  }

  read_to = @read_to(unread)
  replay_from = read_to - @replay
  if replay_from <= @kept.start {
    return if @kept.start == 0 { 0 } else { none }
  }

  if @kept.find(@delimiter, replay_from - 1, read_to) is some(at) { return at + 1 }

  oldest = replay_from - max_unfinished
  if @kept.find_last(@delimiter, max(oldest - 1, @kept.start), replay_from) is some(at) {
    return at + 1
  }

  if oldest <= 0 and @kept.start == 0 { 0 } else { none }
}

// Whether a record would be sent again even if the latest start had read every byte.
pub fn History.has_replay(self) -> Bool {
  proved require not @is_resending()
  claim result == any at in @kept.end - @replay..@kept.end { @begins_record(at) }

  @resume_point(0) is some(at) and @kept.end - @replay <= at < @kept.end
}

// Goes back to where a new start begins, if the latest left so many bytes in its pipe. Returns
// false if that's too far back.
pub fn History.rewind(edit self, unread: Size) -> Bool {
  spec read_to = max(old @furthest, old @next - unread)
  claim if result {
    @furthest == read_to and @next == @first and @resumes_at(@first, read_to)
  } else {
    identical(self, old self)
  }

  // Every record that begins within the replay, or that no start read to its end, is sent again.
  claim if result {
    every at in 0..@first {
      at < read_to and (at < read_to - @replay or not @begins_record(at))
    }
  }

  // With an ordinary pipe, it only gives up on a record that began over 1M before the replay.
  claim if not result and @kept.end - read_to <= 64 << 10 {
    every at in read_to - @replay - (1 << 20)..=read_to { not @begins_record(at) }
  }

  first = @resume_point(unread) else return false
  @furthest = @read_to(unread)
  @first = first
  @next = first
  true
}
