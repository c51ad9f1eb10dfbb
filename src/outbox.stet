// The bytes that are on their way to one reader, and a count of those that have gone.
import ./records { count_delimiters, delimiters_in }

pub type Outbox {
  pub readonly delimiter: u8,
  batch: List<u8> = [],
  written: Size = 0,  // How much of the batch has gone.
  pub readonly sent_bytes: Size = 0,
  pub readonly sent_delimiters: Size = 0,
  // Every byte that has gone. Only proofs see it, so it takes no memory.
  pub readonly sent: ProofOnly<List<u8>> = proof_only([]),
}
  claim @written <= @batch.size
  claim @sent_bytes == @sent.size and @sent_delimiters == delimiters_in(@sent, @delimiter)

pub fn Outbox.new(delimiter: u8) -> Outbox { Outbox { delimiter } }

pub fn Outbox.pending(self) -> [u8] { @batch[@written..] }

pub fn Outbox.is_empty(self) -> Bool { @written == @batch.size }

pub fn Outbox.fill(edit self, take batch: List<u8>) {
  proved require @is_empty()
  claim @pending() == old batch and @sent == old @sent

  @batch = batch
  @written = 0
}

// Records that the first `count` pending bytes have gone.
pub fn Outbox.mark_sent(edit self, count: Size) {
  proved require count <= @pending().size
  claim @sent == old @sent + (old self).pending()[..count]
  claim @pending() == (old self).pending()[count..]

  bytes = @batch[@written..@written + count]
  @sent = proof_only(@sent + bytes)
  @sent_delimiters += count_delimiters(bytes, @delimiter)
  @sent_bytes += count
  @written += count
}
