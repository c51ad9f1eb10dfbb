// What each reader was sent and what it missed.
import unicode
import ./hub { Hub, Stop }
import ./policy { Terms }
import ./records { Tally }
import ./seat { Failure, Seat, Status }

// How a command ended: with an exit code, or by a signal.
pub type Ending = exited(Int) | killed(Int)

// What became of a reader's command, and what it left in its pipe. It has no ending if it never
// started, and `unread` is none if there's no telling.
pub data Outcome { ending: Ending? = none, unread: List<u8>? = [] }

pub data Entry { terms: Terms, status: Status, ending: Ending?, sent: Tally, missed: Tally }

pub data Account { offered: Tally, has_input_ended: Bool, stop: Stop?, entries: List<Entry> }

pub fn Account.of(hub: Hub, outcomes: [Outcome]) -> Account {
  require outcomes.size == hub.seats.size

  // Every reader is in the account, with its own status.
  claim result.entries.size == hub.seats.size and every index, seat in hub.seats {
    result.entries[index].terms == seat.reader.terms and result.entries[index].status == seat.status
  }

  var entries = List<Entry>()
  for index, seat in hub.seats { entries.push(entry_for(hub, seat, outcomes[index])) }
  Account {
    offered: hub.backlog.total(),
    has_input_ended: hub.backlog.has_ended,
    stop: hub.stop,
    entries,
  }
}

fn entry_for(hub: Hub, seat: Seat, outcome: Outcome) -> Entry {
  claim result.sent.records + result.missed.records == hub.backlog.total().records
  claim result.sent.bytes + result.missed.bytes == hub.backlog.total().bytes

  offered = hub.backlog.total()
  sent = seat.reader.sent(hub.backlog, outcome.unread else [])
  missed = Tally { bytes: offered.bytes - sent.bytes, records: offered.records - sent.records }
  Entry { terms: seat.reader.terms, status: seat.status, ending: outcome.ending, sent, missed }
}

pub fn Account.exit_code(self) -> u8 {
  // Success means that every essential reader finished.
  claim if result == 0 {
    every entry in @entries {
      if entry.terms.is_essential { entry.status is :complete }
    }
  }

  // An optional reader can't spoil it.
  claim if @stop is none and result != 0 {
    any entry in @entries { entry.terms.is_essential and entry.status is not :complete }
  }

  if @stop is some(:input_failed(_)) { return 3 }
  if @entries.any(entry => entry.terms.is_essential and entry.status is not :complete) {
    1
  } else {
    0
  }
}

pub fn Account.text(self) -> Text {
  var rows: List<List<Text>> = [
    ["reader", "role", "policy", "records sent", "missed", "bytes sent", "missed", "result"],
  ]
  for entry in @entries {
    rows.push([
      entry.terms.name,
      entry.terms.role(),
      entry.terms.policy.name(),
      entry.sent.records.with_commas(),
      entry.missed.records.with_commas(),
      entry.sent.bytes.with_commas(),
      entry.missed.bytes.with_commas(),
      entry.result(),
    ])
  }

  table_text = unicode.format_table(rows, [:left, :left, :left, :right, :right, :right, :right])
  "{@headline()}\n{table_text.trim_end()}"
}

fn Account.headline(self) -> Text {
  amount = "{@offered.records.with_noun("record")} ({@offered.bytes.with_noun("byte")})"
  if @stop is some(stop) {
    return "stopped after {amount}, because {describe_stop(stop)}"
  }

  if @has_input_ended {
    "read {amount}"
  } else {
    "stopped after {amount}, because no reader was left"
  }
}

fn Entry.result(self) -> Text {
  :failed(failure) = @status else return @status.name()
  ending = match @ending {
    some(:exited(code)) => " (exit code {code})"
    some(:killed(signal)) => " (signal {signal})"
    none => ""
  }

  "failed: {describe_failure(failure)}{ending}"
}

pub fn describe_stop(stop: Stop) -> Text {
  match stop {
    :essential_failed(name) => "{name} failed"
    :interrupted => "a signal arrived"
    :input_failed(reason) => "the input couldn't be read: {reason}"
  }
}

pub fn describe_failure(failure: Failure) -> Text {
  match failure {
    :not_started(reason) => "couldn't be started: {reason}"
    :quit => "quit before the end of the stream"
    :bad_exit => "ended with an error"
    :unchecked => "couldn't check what it had read"
    :over_allowance => "used up its disk allowance"
    :disk_failed(reason) => "the disk failed: {reason}"
    :too_slow => "ran out of time to drain"
    :run_stopped => "cut off when the run stopped"
  }
}
