// One reader's position in the backlog, and what it has been sent.
import ./backlog { Backlog }
import ./outbox { Outbox }
import ./policy { Terms }
import ./records { Tally }

// How much a reader takes from the backlog at a time, which is what a pipe holds.
pub const batch_bytes = 64 << 10

pub type Reader {
  pub readonly terms: Terms,
  // The offset of the first byte that it hasn't taken from the backlog.
  pub readonly position: Size = 0,
  // Whether it has skipped the start of the record at its position, and so has to skip the rest.
  pub readonly is_mid_record: Bool = false,
  pub readonly outbox: Outbox,
  batch_end: Size = 0,  // The offset after the last byte that was put in the outbox.
}
  // A lossless reader has no byte left out or sent twice.
  claim if @terms.policy is not :skip(_) {
    @outbox.sent_bytes + @outbox.pending().size == @position
  }

pub fn Reader.new(terms: Terms, delimiter: u8) -> Reader {
  Reader { terms, outbox: Outbox.new(delimiter) }
}

// If the outbox is empty, fills it with what's next in the backlog.
pub fn Reader.refill(edit self, backlog: Backlog) {
  require backlog.start <= @position <= backlog.end()

  if not @outbox.is_empty() or @position == backlog.end() { return }
  if @terms.policy is :skip(_) { return @take_whole_records(backlog) }
  @take_batch(backlog.read(@position, batch_bytes))
}

fn Reader.take_batch(edit self, take batch: List<u8>) {
  @position += batch.size
  @batch_end = @position
  @outbox.fill(batch)
}

// A skipping reader only takes a record once all of it has arrived. The outbox then has its own
// copy, so a record that's half written can be finished however far the backlog moves on.
fn Reader.take_whole_records(edit self, backlog: Backlog) {
  if @is_mid_record {
    record_end = backlog.record_end(@position)
    @position = record_end else backlog.end()
    @is_mid_record = record_end is none
  }

  whole_end = if backlog.has_ended { backlog.end() } else { backlog.whole_end }
  if @position >= whole_end { return }
  batch_end = backlog.record_end(min(@position + batch_bytes, whole_end) - 1) else whole_end
  @take_batch(backlog.memory.read(@position, batch_end))
}

// Skips every record that starts before `to` and isn't in the outbox yet.
pub fn Reader.skip_to(edit self, backlog: Backlog, to: Int) {
  require @terms.policy is :skip(_)

  if to <= @position { return }
  @is_mid_record = backlog.memory.piece(to - 1, to)[0] != backlog.delimiter
  @position = to
}

pub fn Reader.mark_sent(edit self, count: Size) {
  require count <= @outbox.pending().size

  @outbox.mark_sent(count)
}

// Whether the stream has ended, and nothing is left to send to this reader.
pub fn Reader.is_drained(self, backlog: Backlog) -> Bool {
  backlog.has_ended and @position == backlog.end() and @outbox.is_empty()
}

// Returns what the reader was sent, less the bytes that it left `unread` in its pipe. A record
// counts once all of it has gone.
pub fn Reader.sent(self, backlog: Backlog, unread: Tally) -> Tally {
  has_open_record = backlog.has_open_record()
    and @batch_end == backlog.end()
    and @outbox.is_empty()
    and unread.bytes == 0
  Tally {
    bytes: @outbox.sent_bytes - unread.bytes,
    records: @outbox.sent_delimiters - unread.records + if has_open_record { 1 } else { 0 },
  }
}
