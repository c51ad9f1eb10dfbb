// What each reader was sent and what it missed.
import unicode
import ./ending { Ending }
import ./excerpt { count_the_rest, counts_inside, counts_outside }
import ./hub { Hub, Stop }
import ./policy { Terms }
import ./reader { Reader }
import ./records { Tally, delimiters_in }
import ./seat { Failure, Seat, Status }

// What became of a reader's command, and what it left in its pipe. It has no ending if it never
// started, and `unread` is none if there's no telling.
pub data Outcome { ending: Ending? = none, unread: List<u8>? = [] }

pub data Entry {
  terms: Terms,
  status: Status,
  ending: Ending?,  // That of its last start.
  restarts: Size,
  sent: Tally,
  missed: Tally,
}

pub data Account { offered: Tally, has_input_ended: Bool, stop: Stop?, entries: List<Entry> }

// Whether the entry counts as sent just the bytes and the whole records that the reader's command
// read, and as missed just the rest of the stream. That rests on the disk and the pipe having given
// back what went into them.
pub spec fn Entry.has_true_counts(self, hub: Hub, reader: Reader, unread: [u8]) -> Bool {
  if reader.was_last_sent(unread) and not (hub.has_misread and reader.terms.policy is :spill(_)) {
    counts_inside(@sent, reader.received(unread), hub.backlog.stream())
      and counts_outside(@missed, reader.received(unread), hub.backlog.stream())
  }
}

// Whether the command exited with 0 and, if the reader is lossless, missed no byte.
pub spec fn Entry.has_ended_well(self) -> Bool {
  @ending == :exited(0) and (@terms.policy is :skip(_) or @missed.bytes == 0)
}

// Whether a stop that's blamed on a reader came from an essential one's own failure, and nobody was
// cut off for a stop that didn't happen.
pub spec fn Account.explains_stop(self) -> Bool {
  opaque

  match @stop {
    some(:essential_failed(_)) => any entry in @entries {
      entry.terms.is_essential and entry.status is :failed(failure) and failure is not :run_stopped
    }
    some(:input_failed(_) | :interrupted) => true
    none => every entry in @entries { entry.status is not :failed(:run_stopped) }
  }
}

pub fn Account.of(hub: Hub, outcomes: [Outcome]) -> Account {
  require outcomes.size == hub.seats.size

  // Every reader is in the account, with its own status.
  claim result.entries.size == hub.seats.size and every index, seat in hub.seats {
    result.entries[index].terms == seat.reader.terms and result.entries[index].status == seat.status
  }

  claim every index, entry in result.entries {
    entry.has_true_counts(hub, hub.seats[index].reader, outcomes[index].unread else [])
  }

  claim result.offered == hub.backlog.total() and every entry in result.entries {
    entry.sent.records + entry.missed.records == result.offered.records
      and entry.sent.bytes + entry.missed.bytes == result.offered.bytes
  }

  // A record whose end hasn't arrived is never counted.
  claim result.has_input_ended
    or result.offered.records == delimiters_in(hub.backlog.memory.stream, hub.backlog.delimiter)

  claim result.stop == hub.stop and result.explains_stop()
  claim result.has_input_ended == hub.backlog.has_ended
  claim every index, entry in result.entries {
    entry.ending == outcomes[index].ending
      and entry.restarts == hub.seats[index].restarts
      and entry.sent.bytes == hub.seats[index].reader.read_to(outcomes[index].unread else [])
  }

  var entries = List<Entry>()
  for index in 0..hub.seats.size { entries.push(entry_for(hub, index, outcomes[index])) }
  Account {
    offered: hub.backlog.total(),
    has_input_ended: hub.backlog.has_ended,
    stop: hub.stop,
    entries,
  }
}

fn entry_for(hub: Hub, index: Size, outcome: Outcome) -> Entry {
  require index < hub.seats.size
  spec reader = hub.seats[index].reader
  spec unread = outcome.unread else []
  claim result.has_true_counts(hub, reader, unread) by {
    count_the_rest(result.sent, result.missed, reader.received(unread), hub.backlog.stream())
  }

  claim result.sent.records + result.missed.records == hub.backlog.total().records
  claim result.sent.bytes + result.missed.bytes == hub.backlog.total().bytes

  seat = hub.seats[index]
  offered = hub.backlog.total()
  sent = seat.reader.sent(hub.backlog, outcome.unread else [])
  missed = Tally { bytes: offered.bytes - sent.bytes, records: offered.records - sent.records }
  Entry {
    terms: seat.reader.terms,
    status: seat.status,
    ending: outcome.ending,
    restarts: seat.restarts,
    sent,
    missed,
  }
}

pub fn Account.exit_code(self) -> u8 {
  // Success means that every essential reader finished.
  claim if result == 0 {
    every entry in @entries {
      if entry.terms.is_essential { entry.status is :complete }
    }
  }

  // An optional reader can't spoil it.
  claim if @stop is none and result != 0 {
    any entry in @entries { entry.terms.is_essential and entry.status is not :complete }
  }

  claim result is 0 | 1 | 3 and (result == 3) == (@stop is some(:input_failed(_)))

  if @stop is some(:input_failed(_)) { return 3 }
  if @entries.any(entry => entry.terms.is_essential and entry.status is not :complete) {
    1
  } else {
    0
  }
}

pub fn Account.text(self) -> Text {
  var rows: List<List<Text>> = [
    ["reader", "role", "policy", "records sent", "missed", "bytes sent", "missed", "result"],
  ]
  for entry in @entries {
    rows.push([
      entry.terms.name,
      entry.terms.role(),
      entry.terms.policy.name(),
      entry.sent.records.with_commas(),
      entry.missed.records.with_commas(),
      entry.sent.bytes.with_commas(),
      entry.missed.bytes.with_commas(),
      entry.result(),
    ])
  }

  table_text = unicode.format_table(rows, [:left, :left, :left, :right, :right, :right, :right])
  "{@headline()}\n{table_text.trim_end()}"
}

fn Account.headline(self) -> Text {
  amount = "{@offered.records.with_noun("record")} ({@offered.bytes.with_noun("byte")})"
  if @stop is some(stop) {
    return "stopped after {amount}, because {describe_stop(stop)}"
  }

  if @has_input_ended {
    "read {amount}"
  } else {
    "stopped after {amount}, because no reader was left"
  }
}

fn Entry.result(self) -> Text {
  if @restarts == 0 { @last_result() } else { "{@last_result()}, restarts: {@restarts}" }
}

fn Entry.last_result(self) -> Text {
  :failed(failure) = @status else return @status.name()
  ending = @ending else return "failed: {describe_failure(failure)}"
  "failed: {describe_failure(failure)} ({ending.describe()})"
}

pub fn describe_stop(stop: Stop) -> Text {
  match stop {
    :essential_failed(name) => "{name} failed"
    :interrupted => "a signal arrived"
    :input_failed(reason) => "the input couldn't be read: {reason}"
  }
}

pub fn describe_failure(failure: Failure) -> Text {
  match failure {
    :not_started(reason) => "couldn't be started: {reason}"
    :quit => "quit before the end of the stream"
    :bad_exit => "ended with an error"
    :unchecked => "couldn't check what it had read"
    :record_too_long => "its unfinished record was too long to send again"
    :stalled => "stalled"
    :over_allowance => "used up its disk allowance"
    :disk_failed(reason) => "the disk failed: {reason}"
    :out_of_drain_time => "ran out of time to drain"
    :run_stopped => "cut off when the run stopped"
  }
}
