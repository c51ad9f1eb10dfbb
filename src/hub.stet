// The backlog with all of its readers: how much input may come in, what each reader is sent next,
// and who has failed. It knows nothing of processes or pipes.
import ./backlog { Backlog }
import ./history { History }
import ./policy { Terms }
import ./reader { Reader }
import ./ring { Capacity }
import ./seat { Failure, Seat, Status }
import ./spill_file { SpillFile, disk_is_faithful }

// Why a run ended early.
pub type Stop = essential_failed(name: Text) | input_failed(reason: Text) | interrupted

pub type Hub {
  pub readonly backlog: Backlog,
  pub readonly seats: List<Seat>,
  pub readonly stop: Stop? = none,
  // Why the disk last refused an essential reader's bytes, if it ever has.
  pub readonly disk_trouble: Text? = none,
  // Whether the disk has ever given back the wrong bytes, which only proofs can know.
  pub readonly has_misread: ProofOnly<Bool> = proof_only(false),
}
  claim every seat in @seats { seat.is_sound(@backlog) }
  claim every seat in @seats { seat.reader.outbox.delimiter == @backlog.delimiter }
  claim every seat in @seats {
    seat.reader.is_intact(@backlog) or (seat.reader.terms.policy is :spill(_) and @has_misread)
  }

  // No reader is restarted more often than the user allowed.
  claim every seat in @seats {
    seat.restarts + Int(seat.setback is not none) <= (seat.reader.terms.restart?.times else 0)
  }

  // Only a reader that was given a time to stall ever does.
  claim every seat in @seats {
    if seat.status is :failed(:stalled) or seat.setback is some(:stall(_)) {
      seat.reader.terms.stall_time is not none
    }
  }

  // An essential reader is only blamed for a stop if it failed by itself.
  claim if @stop is some(:essential_failed(name)) {
    any seat in @seats { seat.can_stop_run() and seat.reader.terms.name == name }
  }

  // A stop leaves nobody active, and without one, a reader only fails for a reason of its own.
  claim every seat in @seats {
    if @stop is none {
      seat.status is not :failed(:run_stopped)
    } else {
      seat.status is not :active
    }
  }

  claim every method { @comes_after(old self) }
  claim every method {
    if disk_is_faithful() { @has_misread == old @has_misread }
  }

// Whether nobody has joined or left, and neither a stop nor a reader's result has been changed.
pub spec fn Hub.comes_after(self, before: Hub) -> Bool {
  if before.stop is not none and @stop != before.stop { return false }
  @seats.size == before.seats.size and every index, seat in before.seats {
    @seats[index].reader.terms == seat.reader.terms
      and (seat.status is :active or @seats[index].status == seat.status)
  }
}

// Whether making room for input has dropped nobody but optional readers that spill.
spec fn only_drops_optional_spillers(before: [Seat], after: [Seat]) -> Bool {
  after.size == before.size and every index, seat in before {
    terms = seat.reader.terms
    after[index].reader.terms == terms
      and (after[index].status == seat.status
        or (terms.policy is :spill(_)
          and not terms.is_essential
          and not after[index].status.took_whole_stream()))
  }
}

// Whether work on one reader has left the run and every other reader alone. Only an essential
// reader's failure may do more.
pub spec fn Hub.changes_one_seat_or_stops(self, before: Hub, index: Int) -> Bool {
  @seats.size == before.seats.size
    and 0 <= index < @seats.size
    and @backlog.has_same_stream(before.backlog)
    and ((@seats[index].can_stop_run() and @stop is some(:essential_failed(_)))
      or (@stop == before.stop
        and every other, seat in @seats { other == index or identical(seat, before.seats[other]) }))
}

// Whether no other reader has moved or been sent anything, even if the run has stopped.
pub spec fn Hub.moves_no_other_reader(self, before: Hub, index: Int) -> Bool {
  @seats.size == before.seats.size and every other, seat in @seats {
    other == index or identical(seat.reader, before.seats[other].reader)
  }
}

// Whether nobody has newly been found to have taken the whole stream.
pub spec fn Hub.completes_nobody(self, before: Hub) -> Bool {
  @seats.size == before.seats.size and every index, seat in @seats {
    if seat.status.took_whole_stream() { before.seats[index].status == seat.status }
  }
}

pub spec fn Hub.is_held_up(self) -> Bool {
  any seat in @seats { seat.is_in_the_way(@backlog) }
}

pub fn Hub.new(readers: [Terms], take backlog: Backlog) -> Hub {
  require backlog.end() == 0

  seats = readers.map(terms => Seat { reader: Reader.new(terms, backlog.delimiter) })
  Hub { backlog, seats }
}

pub fn Hub.wants_input(self) -> Bool {
  not @backlog.has_ended and @seats.any(seat => seat.status is :active)
}

// Whether the time for --drain runs: no more input is wanted, and only optional readers, if any,
// have yet to finish.
pub fn Hub.is_draining(self) -> Bool {
  not @wants_input()
    and not @seats.any(seat => seat.status is :active and seat.reader.terms.is_essential)
}

// Returns how many more bytes the readers that hold the input up will let in.
fn Hub.room(self) -> Int {
  spec memory = @backlog.memory.capacity()
  claim 0 <= result <= memory
  claim every seat in @seats { result <= seat.room(@backlog) }
  claim if result == 0 { @is_held_up() }

  var room: Int = @backlog.memory.capacity()
  for seat in @seats { room = min(room, seat.room(@backlog)) }
  room
}

// Records that more input has come, so any reader that has already exited has quit.
pub fn Hub.drop_undecided(edit self) {
  claim @backlog.has_same_stream(old @backlog)
  claim @stop == old @stop or @stop is some(:essential_failed(_))
  claim every index, seat in old @seats {
    if seat.is_undecided() {
      @seats[index].status is :failed(:quit)
    } else {
      @seats[index].status == seat.status or @seats[index].status is :failed(:run_stopped)
    }
  }

  for index in 0..@seats.size {
    invariant @seats.size == old @seats.size and every other, seat in old @seats {
      if seat.is_undecided() {
        @seats[other].status is :failed(:quit) or (other >= index and @seats[other].is_undecided())
      } else {
        not @seats[other].is_undecided()
          and (@seats[other].status == seat.status or @seats[other].status is :failed(:run_stopped))
      }
    }

    if @seats[index].is_undecided() { @fail_reader(index, :quit) }
  }
}

// Adds as much of `input` to the stream as there's room for, and returns how much that was.
pub fn Hub.admit(edit self, input: [u8]) -> Size {
  require not @backlog.has_ended
  proved require every seat in @seats { not seat.is_undecided() }
  claim result <= input.size
    and @backlog.memory.stream == old @backlog.memory.stream + input[..result]
  claim only_drops_optional_spillers(old @seats, @seats) and @stop == old @stop

  // A reader is only dropped if this input would take it over its own allowance, or the disk fails.
  claim Backlog.spill failed _ or every index, seat in old @seats {
    @seats[index].status == seat.status
      or not seat.allows(old @backlog.end() + input.size - @backlog.memory.capacity())
  }

  // Neither a skipping reader nor an optional one that spills ever holds the input up.
  claim if result == 0 and input.size > 0 { @is_held_up() }

  // With at most half of the memory replaced at a time, a record that fits in the other half is
  // seen whole by a skipping reader that keeps up.
  count = min(min(input.size, @room()), @backlog.memory.capacity().ceil_div(2))
  if count == 0 { return 0 }
  memory_start = @backlog.end() + count - @backlog.memory.capacity()
  for edit seat in @seats { seat.apply_policy(@backlog, memory_start) }
  @trim()
  @free_memory(count)
  admitted = min(count, @backlog.memory.free())
  @backlog.append(input[..admitted])
  @trim()  // There may be no reader left to need even these bytes.
  admitted
}

// Spills until `count` bytes of memory are free. If the disk fails, the reader that's furthest
// behind is treated as if it had used up its allowance: an optional one is dropped, and an
// essential one holds the input up.
fn Hub.free_memory(edit self, count: Size) {
  spec memory_start = old @backlog.end() + count - old @backlog.memory.capacity()
  proved require count <= @backlog.memory.capacity()
  proved require every seat in @seats { seat.allows(memory_start) }
  claim @backlog.has_same_stream(old @backlog)
  claim only_drops_optional_spillers(old @seats, @seats) and @stop == old @stop
  claim Backlog.spill failed _ or identical(@seats, old @seats)
  claim if count > 0 and @backlog.memory.free() == 0 { @is_held_up() }

  while @backlog.memory.free() < count {
    invariant every seat in @seats { seat.is_sound(@backlog) and seat.allows(memory_start) }

    @backlog.spill(count - @backlog.memory.free()) catch e {
      index = @furthest_behind() else panic("the backlog is empty unless a reader is active")
      if @seats[index].reader.terms.is_essential {
        @disk_trouble = "{e}"
        return
      }

      @fail_reader(index, :disk_failed("{e}"))
    }
  }
}

// Returns an active reader that needs the oldest byte in the backlog, and an essential one if it
// can.
fn Hub.furthest_behind(self) -> Size? {
  @seats.find_where(seat => seat.is_active_at(@backlog.start) and seat.reader.terms.is_essential)
    else @seats.find_where(seat => seat.is_active_at(@backlog.start))
}

pub fn Hub.end_input(edit self) { @backlog.mark_ended() }

// Forgets the bytes that no active reader needs.
fn Hub.trim(edit self) {
  claim @backlog.has_same_stream(old @backlog)
  claim identical(@seats, old @seats) and @stop == old @stop

  // Nothing is kept that nobody needs.
  claim @backlog.start == @backlog.end() or any seat in @seats { seat.is_active_at(@backlog.start) }

  var needed_from = @backlog.end()
  for seat in @seats {
    if seat.status is :active { needed_from = min(needed_from, seat.reader.position) }
  }

  @backlog.trim(needed_from)
}

// Makes a reader's next bytes pending, if it has none.
pub fn Hub.refill(edit self, index: Size) {
  claim @changes_one_seat_or_stops(old self, index) and @completes_nobody(old self)
  claim @seats[index].reader.outbox.sent == old @seats[index].reader.outbox.sent
  claim @moves_no_other_reader(old self, index)
  claim @seats[index].reader.written() == (old @seats[index].reader).written()
  claim @seats[index].status == old @seats[index].status or SpillFile.read failed _
  claim (old @seats[index].reader).pending().is_empty()
    or not @seats[index].reader.pending().is_empty()

  edit seat = @seats[index]
  if seat.status is not :active { return }
  seat.reader.refill(@backlog) catch e { return @fail_reader(index, :disk_failed("{e}")) }
  @has_misread = proof_only(@has_misread or not seat.reader.is_intact(@backlog))
  @trim()
}

// Returns the bytes to write to a reader next.
pub fn Hub.pending(self, index: Size) -> [u8] {
  seat = @seats[index]
  if seat.is_up() { seat.reader.pending() } else { [] }
}

pub fn Hub.mark_sent(edit self, index: Size, count: Size) {
  claim @moves_no_other_reader(old self, index)
  claim if count == 0 { @pending(index).size == (old self).pending(index).size }

  @seats[index].reader.mark_sent(count)
}

// Whether a reader has been sent all that it's due, so that its input can be closed.
pub fn Hub.has_sent_all(self, index: Size) -> Bool {
  spec seat = @seats[index]
  claim result
    == (seat.is_up() and @backlog.has_ended and seat.reader.has_had_all(@backlog.memory.stream))

  @seats[index].is_up() and @backlog.has_ended and @seats[index].reader.is_caught_up(@backlog)
}

// Records that a reader's shell has exited, before anything is known of its pipe. If it has quit or
// crashed, it mustn't hold the input up while it's cut off and checked.
pub fn Hub.note_exit(edit self, index: Size, has_succeeded: Bool) {
  if @has_sent_all(index) { return }
  edit seat = @seats[index]
  if has_succeeded and seat.is_up() and seat.reader.is_caught_up(@backlog) {
    seat.exited_early = true
  } else {
    @fall_short(index, has_succeeded)
  }
}

// Records that a reader has exited without taking the whole stream. How it exited no longer matters
// if it's already down.
pub fn Hub.fall_short(edit self, index: Size, has_succeeded: Bool) {
  claim @changes_one_seat_or_stops(old self, index) and @completes_nobody(old self)
  claim not @seats[index].is_up()

  // It's restarted if it crashed with a restart to spare, and otherwise it has quit.
  claim if not (old @seats[index]).is_up() {
    identical(self, old self)
  } else if not has_succeeded and (old @seats[index]).has_restarts_left() {
    @seats[index].awaits_restart()
  } else {
    @seats[index].status is :failed(:quit)
  }

  if not @seats[index].is_up() { return }
  if not has_succeeded and @seats[index].has_restarts_left() {
    @seats[index].setback = :crash
  } else {
    @fail_reader(index, :quit)
  }
}

// Records that a reader has exited, having read the whole stream.
pub fn Hub.finish(edit self, index: Size, has_succeeded: Bool) {
  proved require index < @seats.size and @has_sent_all(index)
  claim @changes_one_seat_or_stops(old self, index) and not @seats[index].is_up()
  claim (@seats[index].status is :complete) == has_succeeded

  // It's restarted just if it crashed with a restart to spare, and a replay to be sent.
  claim @seats[index].awaits_restart()
    == (not has_succeeded
      and (old @seats[index]).has_restarts_left()
      and (old @seats[index].reader).has_replay())

  edit seat = @seats[index]
  if has_succeeded {
    seat.status = :complete
  } else if seat.has_restarts_left() and seat.reader.has_replay() {
    seat.setback = :crash
  } else {
    @fail_reader(index, :bad_exit)
  }
}

// Records that a reader has stalled.
pub fn Hub.stall(edit self, index: Size, now: MonotonicTime) {
  proved require index < @seats.size and @seats[index].is_up()
  proved require @seats[index].reader.terms.stall_time is not none
  claim @changes_one_seat_or_stops(old self, index)
    and @completes_nobody(old self)
    and @must_cut_off(index)
  claim @moves_no_other_reader(old self, index)
  claim every other, seat in @seats { other == index or seat.setback == old @seats[other].setback }

  // It fails just if it has no restart to spare, and then the input never waits for it again.
  claim if (old @seats[index]).has_restarts_left() {
    @seats[index].awaits_restart() and @seats[index].setback == :stall(now)
  } else {
    @seats[index].status is :failed(:stalled) and not @seats[index].is_in_the_way(@backlog)
  }

  if @seats[index].has_restarts_left() {
    @seats[index].setback = :stall(now)
  } else {
    @fail_reader(index, :stalled)
  }
}

// Takes a reader that's down back to where its next start begins, given how many bytes it left in
// its pipe. It fails if that's too far back.
pub fn Hub.rewind(edit self, index: Size, unread: Size) {
  proved require index < @seats.size and @seats[index].awaits_restart()
  claim @changes_one_seat_or_stops(old self, index)
  claim if @seats[index].status is :active {
    @seats[index].awaits_restart()
      and @seats[index].reader.written_bytes() == 0
      and @seats[index].reader.history is some(history)
      and old @seats[index].reader.history is some(before)
      and history.furthest == max(before.furthest, before.next - unread)
      and history.resumes_at(history.first, history.furthest)
  } else {
    @seats[index].status is :failed(:record_too_long) and History.rewind returned false
  }

  if not @seats[index].reader.rewind(unread) { @fail_reader(index, :record_too_long) }
}

// Records that a reader's command is being started again.
pub fn Hub.mark_restarted(edit self, index: Size) {
  proved require index < @seats.size and @seats[index].awaits_restart()

  @seats[index].setback = none
  @seats[index].exited_early = false
  @seats[index].restarts += 1
}

// Gives up on a reader, if it's still active. Without an essential one there's no use in reading
// on, but once the whole stream is in, the others may as well have it.
pub fn Hub.fail_reader(edit self, index: Size, failure: Failure) {
  require index < @seats.size
  proved require failure is not :run_stopped
  proved require if failure is :stalled { @seats[index].reader.terms.stall_time is not none }
  claim @backlog.has_same_stream(old @backlog) and @seats.size == old @seats.size
  claim @seats[index].status is not :active
    and @seats[index].reader.terms == old @seats[index].reader.terms

  claim if old @seats[index].status is :active { @seats[index].status == :failed(failure) }
  claim @changes_one_seat_or_stops(old self, index)
  claim every other, seat in @seats {
    if seat.status.took_whole_stream() and other != index {
      old @seats[other].status == seat.status
    }
  }

  claim identical(@seats[index].reader, old @seats[index].reader)
    and @moves_no_other_reader(old self, index)

  claim every other, seat in old @seats {
    other == index
      or identical(@seats[other], seat)
      or @seats[other].status == seat.stopped_status()
  }

  // An optional reader's failure touches no other reader.
  claim if not @seats[index].reader.terms.is_essential {
    @stop == old @stop
      and every other, seat in @seats { other == index or identical(seat, old @seats[other]) }
  }

  edit seat = @seats[index]
  if seat.status is not :active { return }
  seat.status = :failed(failure)
  if seat.reader.terms.is_essential and not @backlog.has_ended {
    @stop_run(:essential_failed(seat.reader.terms.name))
  }

  @trim()
}

// Gives up on every reader that's still active.
pub fn Hub.stop_run(edit self, stop: Stop) {
  proved require if stop is :essential_failed(name) {
    any seat in @seats { seat.can_stop_run() and seat.reader.terms.name == name }
  }

  claim @stop == (old @stop else old stop)
  claim every index, seat in old @seats { @seats[index].status == seat.stopped_status() }

  if @stop is none { @stop = stop }
  for edit seat in @seats {
    if seat.status is :active {
      seat.status = :failed(if seat.is_undecided() { :quit } else { :run_stopped })
    }
  }

  @trim()
}

// Whether a reader's command should be ended. One that only closed its input may finish its work.
pub fn Hub.must_cut_off(self, index: Size) -> Bool {
  @stop is not none
    or @seats[index].awaits_restart()
    or (@seats[index].status is :failed(failure) and failure is not :quit)
}
