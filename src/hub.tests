import clock { FakeRandom }
import system { FakeDisk }
import ./policy { Policy, Replay, Restart, Times }
import ./records { Tally }
import ./spool { Spool }
import ./seat { Failure, Seat, Status }

with Fs, Disk, FileInfo, FileControl = FakeDisk.new(), Random = FakeRandom.new()

fn essential(policy: Policy) -> Terms { Terms { name: "essential", policy, is_essential: true } }

fn optional(policy: Policy) -> Terms { Terms { name: "optional", policy, is_essential: false } }

fn hub_of(memory: Capacity, readers: [Terms]) -> Hub {
  Hub.new(readers, Backlog.new(memory, '\n', Spool.new(".", 256)))
}

// Offers input while no reader reads, and returns how much was let in.
fn Hub.offer(edit self, input: [u8]) -> Int {
  var taken = 0
  loop {
    count = @admit(input[taken..])
    if count == 0 { return taken }
    taken += count
  }
}

// Sends a reader all that's waiting for it, up to `max_bytes`, and returns that.
fn Hub.send(edit self, index: Size, max_bytes: Int = 1000) -> List<u8> {
  var sent = List<u8>()
  loop {
    @refill(index)
    bytes = copy @pending(index).first_items(max_bytes - sent.size)
    if bytes.is_empty() { return sent }
    @mark_sent(index, bytes.size)
    sent.extend(bytes)
  }
}

// Has a reader's command exit, with its result to be given at once.
fn Hub.exit(edit self, index: Size, has_succeeded: Bool, left_unread: Bool = false) {
  if @has_sent_all(index) and not left_unread {
    @finish(index, has_succeeded)
  } else {
    @fall_short(index, has_succeeded)
  }
}

fn Hub.statuses(self) -> List<Status> { @seats.map(seat => seat.status) }

test "the slowest blocking reader holds the input up, and the backlog is trimmed behind it" {
  var hub = hub_of(4, [essential(:block), optional(:block)])
  expect hub.offer("abcdef") == 4
  expect hub.send(0) == "abcd"
  expect hub.offer("ef") == 0 and hub.backlog.start == 0
  expect hub.send(1) == "abcd"
  expect hub.backlog.start == 4 and hub.offer("ef") == 2
  expect hub.send(0) == "ef" and hub.send(1) == "ef"
}

test "an optional reader that quits no longer holds the input up" {
  var hub = hub_of(4, [essential(:block), optional(:block)])
  expect hub.offer("abcdef") == 4 and hub.send(0) == "abcd"
  hub.exit(1, has_succeeded: true)
  expect hub.offer("ef") == 2 and hub.send(0) == "ef"
  hub.end_input()
  hub.exit(0, has_succeeded: true)
  expect hub.statuses() == [:complete, :failed(:quit)] and hub.stop is none
}

test "an essential reader that quits stops the run" {
  var hub = hub_of(4, [essential(:block), optional(:block)])
  hub.exit(0, has_succeeded: true)
  expect hub.statuses() == [:failed(:quit), :failed(:run_stopped)]
  expect hub.stop == :essential_failed("essential") and not hub.wants_input()
}

test "a reader that exits with 0 when it has caught up is left for the input to decide" {
  var hub = hub_of(4, [essential(:block), optional(:skip(none)), optional(:block)])
  expect hub.offer("a\n") == 2 and hub.send(0) == "a\n" and hub.send(1) == "a\n"
  for index in 0..3 { hub.note_exit(index, has_succeeded: true) }
  expect hub.statuses() == [:active, :active, :failed(:quit)] and hub.wants_input()
  if each(false, true) {
    hub.end_input()
    expect hub.has_sent_all(0) and hub.has_sent_all(1)
  } else {
    hub.drop_undecided()
    expect hub.statuses() == [:failed(:quit), :failed(:quit), :failed(:quit)]
    expect hub.stop == :essential_failed("essential")
  }
}

test "once the input has ended, the others finish without an essential reader" {
  var hub = hub_of(4, [essential(:block), optional(:block)])
  expect hub.offer("abc") == 3 and hub.send(0) == "abc"
  hub.end_input()
  hub.exit(0, has_succeeded: false)
  expect hub.send(1) == "abc"
  hub.exit(1, has_succeeded: true)
  expect hub.statuses() == [:failed(:bad_exit), :complete]
}

test "a reader that leaves bytes in its pipe hasn't completed" {
  var hub = hub_of(4, [essential(:block)])
  expect hub.offer("abc") == 3 and hub.send(0) == "abc"
  hub.end_input()
  hub.exit(0, has_succeeded: true, left_unread: true)
  expect hub.statuses() == [:failed(:quit)]
}

// Offers input a byte at a time to a reader that keeps up, and returns what it's sent.
fn Hub.trickle(edit self, index: Size, input: [u8]) -> List<u8> {
  var sent = List<u8>()
  for byte in input {
    expect @offer([byte]) == 1
    sent.extend(@send(index))
  }

  sent
}

test "a skipping reader loses its oldest whole records, and holds nobody up" {
  var hub = hub_of(8, [essential(:skip(none))])
  expect hub.offer("one\ntwo\nthree\nx\n") == 16
  expect hub.send(0) == "three\nx\n"
  expect hub.offer("four\nfive\n") == 10
  expect hub.send(0) == "five\n"
}

test "a record that's half written is finished before any are skipped" {
  var hub = hub_of(8, [optional(:skip(none))])
  expect hub.offer("first\n") == 6 and hub.send(0, max_bytes: 2) == "fi"
  expect hub.offer("second\nthird\nlast\n") == 18
  expect hub.send(0) == "rst\nlast\n"
}

test "a record that's longer than the memory is skipped whole" {
  var hub = hub_of(4, [optional(:skip(none))])
  expect hub.trickle(0, "a\nvery long\nb\n") == "a\nb\n"
}

test "a last record without a delimiter is sent once the input ends, unless it's too long" {
  (last, expected) = each(("end", "end"), ("endless", ""))
  var hub = hub_of(4, [optional(:skip(none))])
  expect hub.trickle(0, "a\n{last}") == "a\n"
  hub.end_input()
  expect hub.send(0) == expected and hub.has_sent_all(0)
}

test "a limit on lag skips records that are still in memory" {
  var hub = hub_of(100, [optional(:skip(4)), optional(:skip(none))])
  expect hub.offer("a\nb\nc\nd\n") == 8 and hub.offer("e\n") == 2
  expect hub.send(0) == "c\nd\ne\n"
  expect hub.send(1) == "a\nb\nc\nd\ne\n"
}

test "a limit on lag doesn't skip a long record for a reader that keeps up" {
  var hub = hub_of(100, [optional(:skip(0))])
  expect hub.trickle(0, "a long record\nb\n") == "a long record\nb\n"
}

test "spilling readers share one copy on disk" {
  var hub = hub_of(4, [essential(:spill(8)), optional(:spill(8))])
  Fs.free_bytes = 8
  expect hub.offer("abcdefghijkl") == 12
  expect hub.send(0) == "abcdefghijkl" and hub.send(1) == "abcdefghijkl"
  expect hub.backlog.start == 12
}

test "an optional reader is dropped at the first byte over its allowance" {
  var hub = hub_of(4, [optional(:spill(3)), essential(:spill(100))])
  expect hub.offer("abcdefg") == 7 and hub.statuses() == [:active, :active]
  expect hub.offer("h") == 1 and hub.statuses() == [:failed(:over_allowance), :active]
  expect hub.must_cut_off(0) and not hub.must_cut_off(1)
  expect hub.send(0) == "" and hub.send(1) == "abcdefgh"
}

test "an essential reader that has used up its allowance holds the input up" {
  var hub = hub_of(4, [essential(:spill(3))])
  expect hub.offer("abcdefghi") == 7
  expect hub.send(0) == "abcdefg"
  expect hub.offer("hi") == 2 and hub.send(0) == "hi"
}

test "on a full disk, an optional reader is dropped and an essential one holds the input up" {
  var hub = hub_of(4, [optional(:spill(100)), essential(:spill(100))])
  Fs.free_bytes = 0
  expect hub.offer("abcdefghij") == 4 and hub.statuses() == [:active, :active]
  expect hub.send(1) == "abcd"
  expect hub.offer("efghij") == 4
  expect hub.statuses() is [:failed(:disk_failed(_)), :active]

  Fs.free_bytes = 100
  expect hub.offer("ij") == 2 and hub.send(1) == "efghij"
}

test "a reader fails if its bytes can't be read back" {
  var hub = hub_of(4, [optional(:spill(100))])
  expect hub.offer("abcdefgh") == 8
  Disk.read_at.answer_next(:failed(:other))
  expect hub.send(0) == ""
  expect hub.statuses() is [:failed(:disk_failed(_))]
}

fn Terms.restarting(self, times: Times, replay: Replay = 0) -> Terms {
  Terms { ..self, restart: Restart { times, replay } }
}

// Has a reader's command crash with so many bytes in its pipe, and returns whether it's restarted.
fn Hub.crash(edit self, index: Size, unread: Size) -> Bool {
  @exit(index, has_succeeded: false, left_unread: unread > 0)
  if @seats[index].awaits_restart() { @rewind(index, unread) }
  if @seats[index].awaits_restart() { @mark_restarted(index) }
  @seats[index].is_up()
}

test "an essential reader that crashes only stops the run once it has no restart left" {
  var hub = hub_of(16, [essential(:block).restarting(1), optional(:block)])
  expect hub.offer("one\ntwo\n") == 8 and hub.send(0) == "one\ntwo\n"
  expect hub.crash(0, unread: 2) and hub.stop is none
  expect hub.offer("six\n") == 4 and hub.send(0) == "two\nsix\n"
  expect not hub.crash(0, unread: 0) and hub.statuses() == [:failed(:quit), :failed(:run_stopped)]
}

test "a reader isn't restarted if it exits with 0, or has been cut off" {
  var hub = hub_of(4, [optional(:skip(none)).restarting(9), optional(:spill(0)).restarting(9)])
  expect hub.offer("abcde") == 5
  hub.exit(0, has_succeeded: true)
  expect not hub.crash(1, unread: 0)
  expect hub.statuses() == [:failed(:quit), :failed(:over_allowance)]
}

test "once the input has ended, a reader is only restarted if there's something to send it" {
  (replay, unread, again) = each((0, 0, ""), (2, 0, ""), (3, 0, "two"), (0, 1, "two"))
  var hub = hub_of(16, [essential(:block).restarting(9, replay)])
  expect hub.offer("one\ntwo") == 7 and hub.send(0) == "one\ntwo"
  hub.end_input()
  expect hub.crash(0, unread) == (again != "") and not hub.has_sent_all(0)
  expect hub.send(0) == again
  expect if again == "" { hub.statuses() == [:failed(:bad_exit)] } else { hub.has_sent_all(0) }
}

test "a reader that stalls is restarted whatever it exits with, until it has no restart left" {
  var hub = hub_of(16, [essential(:block).restarting(1), optional(:block)])
  expect hub.offer("one\ntwo\n") == 8 and hub.send(0, max_bytes: 6) == "one\ntw"
  hub.stall(0, Clock.monotonic())
  expect hub.must_cut_off(0) and not hub.must_cut_off(1) and hub.send(0) == ""
  hub.exit(0, has_succeeded: each(false, true), left_unread: true)
  hub.rewind(0, unread: 1)
  hub.mark_restarted(0)
  expect not hub.must_cut_off(0) and hub.send(0, max_bytes: 3) == "two"
  hub.stall(0, Clock.monotonic())
  expect hub.statuses() == [:failed(:stalled), :failed(:run_stopped)]
}

test "a reader that's down is merely slow" {
  readers = [essential(:block), optional(:spill(2)), optional(:skip(none))]
  var hub = hub_of(4, readers.map(terms => terms.restarting(1)))
  for index in 0..3 { hub.exit(index, has_succeeded: false) }
  expect hub.offer("a\nb\nc\nd\n") == 4 and hub.statuses() == [:active, :active, :active]
  hub.mark_restarted(0)
  expect hub.send(0) == "a\nb\n" and hub.offer("c\nd\n") == 4
  hub.mark_restarted(2)
  expect hub.send(2) == "c\nd\n" and hub.statuses() == [:active, :failed(:over_allowance), :active]
}

test "what a skipping reader left unread is sent again, and what it skipped stays skipped" {
  var hub = hub_of(4, [optional(:skip(none)).restarting(1)])
  expect hub.offer("a\nb\n") == 4 and hub.send(0) == "a\nb\n"
  expect hub.offer("c\nd\ne\n") == 6 and hub.send(0, max_bytes: 3) == "d\ne"
  expect hub.crash(0, unread: 4) and hub.send(0) == "b\nd\ne\n"
  expect hub.seats[0].reader.sent(hub.backlog, []) == Tally { bytes: 8, records: 4 }
}

test "a reader fails if it crashes over 1M into a record" {
  record = "x".repeat((1 << 20) + 1)
  var hub = hub_of(2 << 20, [essential(:block).restarting(1)])
  expect hub.offer(record) == record.size and hub.send(0, record.size) == record
  expect not hub.crash(0, unread: 0)
  expect hub.statuses() == [:failed(:record_too_long)]
    and hub.stop == :essential_failed("essential")
}

type Small = Int where 1 <= it <= 12
type Kind = block | spill | skip | skip_soon
data Choice { kind: Kind, size: Small, is_essential: Bool }

type Step =
  | input(letters: Small, ends_record: Bool)
  | send(reader: u8, bytes: Small)
  | quit(reader: u8)
  | set_disk(is_full: Bool)

fn Choice.terms(self) -> Terms {
  policy: Policy = match @kind {
    :block => :block
    :spill => :spill(@size)
    :skip => :skip(none)
    :skip_soon => :skip(@size)
  }

  Terms { name: "reader", policy, is_essential: @is_essential }
}

fn records_of(bytes: [u8]) -> List<List<u8>> {
  var records = List<List<u8>>(), record = List<u8>()
  for byte in bytes {
    record.push(byte)
    if byte == '\n' { records.push(replace(edit record, [])) }
  }

  if not record.is_empty() { records.push(record) }
  records
}

// Returns how many whole records of the stream a reader got. They have to be in order, and only a
// reader that failed may have been left with the start of another.
fn whole_records(stream: [u8], received: [u8], may_be_cut: Bool) -> Int {
  var rest = Deque.of(records_of(stream)), count = 0
  for record in records_of(received) {
    if may_be_cut and record.last() != '\n' and received != stream {
      expect rest.any(original => original.starts_with(record))
      break
    }

    while rest.first() is some(next) and next != record { rest.pop_front() }
    expect rest.pop_front() is not none
    count += 1
  }

  count
}

// A hub, with a plain record of all that went in and came out.
type Trial { hub: Hub, stream: List<u8> = [], received: List<List<u8>> }

fn Trial.play(edit self, step: Step) {
  match step {
    :input(letters, ends_record) => {
      // Counting up makes it unlikely that two records are alike.
      var input = List.filled_by(letters, i => u8('A' + (@stream.size + i) % 50))
      if ends_record { input.push('\n') }
      @hub.drop_undecided()
      taken = @hub.offer(input)
      @stream.extend(input[..taken])
      if taken < input.size { expect @hub.seats.any(seat => may_hold_input(seat)) }
    }
    :send(reader, bytes) => @send(Int(reader) % @received.size, bytes)
    :quit(reader) => {
      index = Int(reader) % @received.size
      if not @hub.seats[index].reader.terms.is_essential { @hub.note_exit(index, true) }
    }
    :set_disk(is_full) => Fs.free_bytes = if is_full { 0 } else { 1 << 20 }
  }
}

fn Trial.send(edit self, index: Size, max_bytes: Int) {
  @received[index].extend(@hub.send(index, max_bytes))
}

fn may_hold_input(seat: Seat) -> Bool {
  policy = seat.reader.terms.policy
  seat.status is :active
    and (policy is :block or (policy is :spill(_) and seat.reader.terms.is_essential))
}

test "in any order of events, each reader gets what its policy promises" (
  memory: Small,
  choices: [Choice; 3],
  steps: List<Step>,
  left_in_pipe: Small,
) {
  var trial = Trial {
    hub: hub_of(memory, choices.map(choice => choice.terms())),
    received: List.filled(3, []),
  }

  for step in steps { trial.play(step) }

  // Until the input ends, only a delimiter ends a record.
  expect trial.hub.backlog.total().records == trial.stream.count(byte => byte == '\n')
  for index, received in trial.received {
    expect trial.hub.seats[index].reader.sent(trial.hub.backlog, [])
      == Tally { bytes: received.size, records: received.count(byte => byte == '\n') }
  }

  trial.hub.end_input()
  for index in 0..3 {
    trial.send(index, 1 << 20)
    trial.hub.exit(index, has_succeeded: true)
  }

  Trial { hub, stream, received } = take trial
  expect hub.backlog.start == stream.size
  expect hub.backlog.total() == Tally { bytes: stream.size, records: records_of(stream).size }
  for index, seat in hub.seats {
    is_complete = seat.status is :complete
    if choices[index].is_essential { expect is_complete }
    if choices[index].kind is :block | :spill {
      expect if is_complete {
        stream == received[index]
      } else {
        stream.starts_with(received[index])
      }
    }

    records = whole_records(stream, received[index], may_be_cut: not is_complete)
    expect seat.reader.sent(hub.backlog, []) == Tally { bytes: received[index].size, records }

    unread = received[index].last_items(left_in_pipe)
    taken = received[index][..received[index].size - unread.size]
    expect seat.reader.sent(hub.backlog, unread)
      == Tally { bytes: taken.size, records: whole_records(stream, taken, may_be_cut: true) }
  }
}

// A reader's starts, with a plain record of them. Offsets are in `once`, which has each byte that
// was sent the first time that it was.
type Starts { once: List<u8> = [], first: Int = 0, latest: List<u8> = [], furthest: Int = 0 }

fn Starts.receive(edit self, bytes: [u8]) {
  for byte in bytes {
    at = @first + @latest.size
    if at < @once.size { expect byte == @once[at] } else { @once.push(byte) }
    @latest.push(byte)
  }
}

// Ends the latest start with up to so many bytes in its pipe, and returns those.
fn Starts.leave(edit self, max_unread: Size) -> List<u8> {
  unread = copy @latest.last_items(max_unread)
  @furthest = max(@furthest, @first + @latest.size - unread.size)
  unread
}

fn Starts.begin_again(edit self, replay: Replay) {
  var beginnings: List<Int> = [0]
  for at, byte in @once {
    if byte == '\n' { beginnings.push(at + 1) }
  }

  unfinished = beginnings.last_where(at => at <= @furthest) else panic("0 is one")
  @first = min(unfinished, beginnings.first_where(at => at >= @furthest - replay) else unfinished)
  @latest = []
}

type Event = step(Step) | crash(max_unread: SmallOrNone, has_stalled: Bool)
type SmallOrNone = Int where 0 <= it <= 20

test "in any order of events, each start resumes at the right record, and nothing counts twice" (
  memory: Small,
  choice: Choice,
  replay: SmallOrNone,
  events: List<Event>,
  left_in_pipe: SmallOrNone,
) {
  terms = Terms { ..choice.terms(), is_essential: true }.restarting(1_000_000, replay)
  var trial = Trial { hub: hub_of(memory, [terms]), received: [[]] }, starts = Starts {}
  for event in events {
    match event {
      :step(step) => trial.play(step)
      :crash(max_unread, has_stalled) => {
        if has_stalled { trial.hub.stall(0, Clock.monotonic()) }
        unread = starts.leave(max_unread)
        expect trial.hub.seats[0].reader.sent(trial.hub.backlog, unread).bytes == starts.furthest
        expect trial.hub.crash(0, unread.size)
        starts.begin_again(replay)
        expect trial.hub.seats[0].reader.records_before_start()
          == records_of(starts.once[..starts.first]).size
      }
    }

    starts.receive(replace(edit trial.received[0], []))
  }

  trial.hub.end_input()
  starts.receive(trial.hub.send(0, 1 << 20))
  expect trial.hub.has_sent_all(0) and starts.first + starts.latest.size == starts.once.size
  if choice.kind is :block | :spill { expect starts.once == trial.stream }
  _ = whole_records(trial.stream, starts.once, may_be_cut: false)

  unread = starts.leave(left_in_pipe)
  taken = starts.once[..starts.furthest]
  records = whole_records(trial.stream, taken, may_be_cut: taken != starts.once)
  expect trial.hub.seats[0].reader.sent(trial.hub.backlog, unread)
    == Tally { bytes: taken.size, records }
}
