// One reader's position in the backlog, and what it has been sent.
import ./backlog { Backlog }
import ./outbox { Outbox }
import ./policy { Terms }
import ./records { Tally }

// How much a reader takes from the backlog at a time, which is what a pipe holds.
pub const batch_bytes = 64 << 10

pub type Reader {
  pub readonly terms: Terms,
  // The offset of the first byte that it hasn't taken from the backlog.
  pub readonly position: Size = 0,
  pub readonly outbox: Outbox,
}
  // No byte is left out or sent twice.
  claim @outbox.sent_bytes + @outbox.pending().size == @position

pub fn Reader.new(terms: Terms, delimiter: u8) -> Reader {
  Reader { terms, outbox: Outbox.new(delimiter) }
}

// If the outbox is empty, fills it with what's next in the backlog.
pub fn Reader.refill(edit self, backlog: Backlog) {
  require backlog.start() <= @position <= backlog.end()

  if not @outbox.is_empty() or @position == backlog.end() { return }
  batch = backlog.read(@position, batch_bytes)
  @position += batch.size
  @outbox.fill(batch)
}

pub fn Reader.mark_sent(edit self, count: Size) {
  require count <= @outbox.pending().size

  @outbox.mark_sent(count)
}

// Whether the stream has ended, and nothing is left to send to this reader.
pub fn Reader.is_drained(self, backlog: Backlog) -> Bool {
  backlog.has_ended and @position == backlog.end() and @outbox.is_empty()
}

// Returns what the reader was sent, less the bytes that it left `unread` in its pipe. A record
// counts once all of it has gone.
pub fn Reader.sent(self, backlog: Backlog, unread: Tally) -> Tally {
  has_open_record =
    backlog.has_open_record() and @outbox.sent_bytes == backlog.end() and unread.bytes == 0
  Tally {
    bytes: @outbox.sent_bytes - unread.bytes,
    records: @outbox.sent_delimiters - unread.records + if has_open_record { 1 } else { 0 },
  }
}
