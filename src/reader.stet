// One reader's position in the backlog, and what it has been sent.
import ./backlog { Backlog }
import ./excerpt { count_excerpt, counts_inside, is_excerpt, is_rising, splits_no_record }
import ./history { History }
import ./outbox { Outbox }
import ./policy { Terms }
import ./records { Tally, count_delimiters, delimiters_in, is_boundary }
import ./spill_file { disk_is_faithful }

// How much a reader takes from the backlog at a time, which is what a pipe holds.
pub const batch_bytes = 64 << 10

pub type Reader {
  pub readonly terms: Terms,
  // The offset of the first byte that it hasn't taken from the backlog.
  pub readonly position: Size = 0,
  // Whether it has skipped the start of the record at its position, and so has to skip the rest.
  pub readonly is_mid_record: Bool = false,
  pub readonly outbox: Outbox,
  pub readonly history: History? = none,  // Only a reader that can be restarted has one.
  batch_end: Size = 0,  // The offset after the last byte that was put in the outbox.
  // The offset of every byte that was put in the outbox. Only proofs see it, so it takes no memory.
  pub readonly offsets: ProofOnly<List<Int>> = proof_only([]),
}
  claim @offsets.size == @outbox.sent_bytes + @outbox.pending().size and is_rising(@offsets)
  claim @batch_end <= @position
    and @batch_end == if @offsets.size == 0 { 0 } else { @offsets[@offsets.size - 1] + 1 }
  // A lossless reader has no byte left out or sent twice.
  claim if @terms.policy is not :skip(_) {
    @offsets.size == @position and every i, at in @offsets { at == i }
  }

  claim match @history {
    some(history) => @terms.restart?.replay == history.replay
      and history.delimiter == @outbox.delimiter
      and history.kept.stream == @outbox.sent
    none => @terms.restart is none
  }

pub fn Reader.new(terms: Terms, delimiter: u8) -> Reader {
  history = terms.restart.map(restart => History.new(restart.replay, delimiter))
  Reader { terms, outbox: Outbox.new(delimiter), history }
}

// All that has been written to the latest start of its command.
pub spec fn Reader.written(self) -> [u8] {
  if @history is some(history) { @outbox.sent[history.first..history.next] } else { @outbox.sent }
}

pub fn Reader.written_bytes(self) -> Size {
  claim result == @written().size

  if @history is some(history) { history.next - history.first } else { @outbox.sent_bytes }
}

fn Reader.is_resending(self) -> Bool { @history is some(history) and history.is_resending() }

// Whether a new start would be sent anything again, even if the latest has read all that it was
// sent.
pub fn Reader.has_replay(self) -> Bool {
  proved require not @is_resending()

  @history is some(history) and history.has_replay()
}

// Whether the reader has been handed just what its policy says of this stream so far: for a
// lossless one its start, and for a skipping one some of its whole records.
pub spec fn Reader.is_intact(self, backlog: Backlog) -> Bool {
  stream = backlog.memory.stream
  handed = @outbox.sent + @outbox.pending()
  if @terms.policy is not :skip(_) {
    return @position <= stream.size and handed == stream[..@position]
  }

  is_excerpt(handed, stream, @offsets)
    and splits_no_record(@offsets, backlog.stream())
    and (is_boundary(stream, @batch_end, backlog.delimiter)
      or (backlog.has_ended and @batch_end == stream.size))
}

// Each start begins where a record of the stream does. A lossless reader's is sent the stream from
// there on, and earlier starts have read up to there.
pub proof fn starts_leave_no_gap(reader: Reader, backlog: Backlog) {
  require reader.is_intact(backlog) and reader.outbox.delimiter == backlog.delimiter

  spec stream = backlog.memory.stream
  claim if reader.history is some(history) and history.first < reader.offsets.size {
    is_boundary(stream, reader.offsets[history.first], backlog.delimiter)
  }

  claim if reader.history is some(history) and reader.terms.policy is not :skip(_) {
    is_boundary(stream, history.first, backlog.delimiter)
      and history.first <= history.furthest
      and reader.written() == stream[history.first..history.next]
  }
}

// What has to hold between the backlog and a reader that's still being fed.
pub spec fn Reader.follows(self, backlog: Backlog) -> Bool {
  stream = backlog.memory.stream
  is_at_boundary = is_boundary(stream, @position, backlog.delimiter)

  // All that it still needs is kept, and no more of that is on disk than it's allowed.
  backlog.start <= @position <= backlog.end()
    and backlog.memory.start - @position <= @terms.policy.disk_allowance()
    and match @terms.policy {
      :block | :spill(_) => true
      :skip(_) => if @is_mid_record {
        not is_at_boundary
      } else {
        is_at_boundary or (backlog.has_ended and @position == backlog.end())
      }
    }
}

// Whether the reader has been sent all that its policy promises of this stream.
pub spec fn Reader.has_had_all(self, stream: [u8]) -> Bool {
  @outbox.is_empty() and not @is_resending() and match @terms.policy {
    :block => @outbox.sent == stream
    :spill(_) => @outbox.sent_bytes == stream.size
    :skip(_) => @position == stream.size
  }
}

// If the outbox is empty, fills it with what's next in the backlog.
pub fn Reader.refill(edit self, backlog: Backlog) {
  proved require @follows(backlog)
  claim @follows(backlog) and @terms == old @terms
  claim if fails { identical(self, old self) }
  claim if (old self).is_intact(backlog)
      and (@terms.policy is not :spill(_) or disk_is_faithful()) {
    @is_intact(backlog)
  }

  // A lossless reader is never left idle while there are bytes for it.
  claim if succeeds and @terms.policy is not :skip(_) {
    not @outbox.is_empty() or @position == backlog.end()
  }

  if not @outbox.is_empty() or @position == backlog.end() { return }
  if @terms.policy is :skip(_) { return @take_whole_records(backlog) }
  @take_batch(backlog.read(@position, batch_bytes))
}

fn Reader.take_batch(edit self, take batch: List<u8>) {
  proved require @outbox.is_empty() and batch.size > 0

  @offsets = proof_only(@offsets + range_list(@position, @position + batch.size))
  @position += batch.size
  @batch_end = @position
  @outbox.fill(batch)
}

// The offset of a batch that has just been put in the outbox.
spec fn Reader.batch_start(self) -> Int { @position - @outbox.pending().size }

// A skipping reader only takes a record once all of it has arrived. The outbox then has its own
// copy, so a record that's half written can be finished however far the backlog moves on.
fn Reader.take_whole_records(edit self, backlog: Backlog) {
  proved require @terms.policy is :skip(_) and @follows(backlog) and @outbox.is_empty()
  claim @follows(backlog) and @terms == old @terms
  spec stream = backlog.memory.stream

  claim if (old self).is_intact(backlog) { @is_intact(backlog) }

  // It takes whole records, which come after any that it has had.
  claim @batch_start() >= old @position and @outbox.pending() == stream[@batch_start()..@position]
  claim if not @outbox.is_empty() {
    is_boundary(stream, @batch_start(), backlog.delimiter)
      and (is_boundary(stream, @position, backlog.delimiter)
        or (backlog.has_ended and @position == stream.size))
  }

  // It passes over no record here, and takes one if one is waiting.
  claim every at in old @position..@batch_start() { not is_boundary(stream, at, backlog.delimiter) }
  claim if @outbox.is_empty() { @position >= backlog.whole_end }

  if @is_mid_record {
    record_end = backlog.record_end(@position)
    @position = record_end else backlog.end()
    @is_mid_record = record_end is none
  }

  whole_end = if backlog.has_ended { backlog.end() } else { backlog.whole_end }
  if @position >= whole_end { return }
  batch_end = backlog.record_end(min(@position + batch_bytes, whole_end) - 1) else whole_end
  @take_batch(backlog.memory.read(@position, batch_end))
}

// Skips every record that starts before `to` and isn't in the outbox yet.
pub fn Reader.skip_to(edit self, backlog: Backlog, to: Int) {
  proved require @terms.policy is :skip(_) and @follows(backlog) and to <= backlog.end()
  claim @follows(backlog) and @terms == old @terms
  claim @position == max(old @position, to) and identical(@outbox, old @outbox)
  claim if (old self).is_intact(backlog) { @is_intact(backlog) }

  if to <= @position { return }
  @is_mid_record = backlog.memory.piece(to - 1, to)[0] != backlog.delimiter
  @position = to
}

// Returns the bytes to write next. Any that are to be sent again come before the outbox.
pub fn Reader.pending(self) -> [u8] {
  if @history is some(history) and history.is_resending() {
    history.pending()
  } else {
    @outbox.pending()
  }
}

pub fn Reader.mark_sent(edit self, count: Size) {
  require count <= @pending().size
  claim @outbox.sent + @outbox.pending() == old @outbox.sent + (old @outbox).pending()
  claim @written() == (old self).written() + (old self).pending()[..count]

  if edit @history is some(history) {
    if history.is_resending() { return history.mark_resent(count) }
    history.add(@outbox.pending()[..count])
  }

  @outbox.mark_sent(count)
}

// Goes back to where a new start begins, if the latest left so many bytes in its pipe. Returns
// false if that's too far back.
pub fn Reader.rewind(edit self, unread: Size) -> Bool {
  proved require @terms.restart is not none

  edit history = @history else panic("a reader that can be restarted has a history")
  history.rewind(unread)
}

// Returns how many records come before the one that a new start begins with, of those it's sent.
pub fn Reader.records_before_start(self) -> Int {
  proved require @written_bytes() == 0
  claim result == delimiters_in(@outbox.sent[..@history?.first else 0], @outbox.delimiter)

  history = @history else return 0
  @outbox.sent_delimiters - history.kept.count_from(@outbox.delimiter, history.next)
}

// Whether nothing is left to send to this reader, unless more input comes.
pub fn Reader.is_caught_up(self, backlog: Backlog) -> Bool {
  @position == backlog.end() and @outbox.is_empty() and not @is_resending()
}

// Whether these are the last bytes that went to the reader, as any that are still in its pipe are.
pub spec fn Reader.was_last_sent(self, unread: [u8]) -> Bool { @written().ends_with(unread) }

// How many different bytes its command's starts have read, if the latest left these in its pipe.
pub spec fn Reader.read_to(self, unread: [u8]) -> Int {
  match @history {
    some(history) => max(history.furthest, history.next - unread.size)
    none => @outbox.sent_bytes - unread.size
  }
}

// The offsets of those bytes.
pub spec fn Reader.received(self, unread: [u8]) -> [Int] { @offsets[..max(@read_to(unread), 0)] }

// Returns what the reader was sent, less the bytes that it left `unread` in its pipe. A record
// counts once all of it has gone, and what's sent again counts once.
pub fn Reader.sent(self, backlog: Backlog, unread: [u8]) -> Tally {
  proved require @outbox.delimiter == backlog.delimiter
  claim if @is_intact(backlog) and @was_last_sent(unread) {
    counts_inside(result, @received(unread), backlog.stream())
  } by {
    count_excerpt(result, @outbox.sent[..@read_to(unread)], @received(unread), backlog.stream())
  }

  never_read = if @history is some(history) { history.never_read(unread) } else { copy unread }
  has_bare_record = backlog.has_bare_record()
    and @batch_end == backlog.end()
    and @outbox.is_empty()
    and never_read.is_empty()
  delimiters = @outbox.sent_delimiters - count_delimiters(never_read, backlog.delimiter)
  Tally {
    bytes: @outbox.sent_bytes - never_read.size,
    records: delimiters + if has_bare_record { 1 } else { 0 },
  }
}
