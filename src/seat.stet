// A reader with its status, and what its policy asks of the input and of the reader itself.
import ./backlog { Backlog }
import ./reader { Reader }

pub type Status = active | complete | failed(Failure)

pub fn Status.name(self) -> Str {
  match self {
    :active => "active"
    :complete => "complete"
    :failed(_) => "failed"
  }
}

// Whether the reader is known to have read all that it was due, whatever its exit code.
pub fn Status.took_whole_stream(self) -> Bool { self is :complete | :failed(:bad_exit) }

pub type Failure =
  | not_started(reason: Text)
  | quit             // It exited, or closed its input, before it had read all that it was due.
  | bad_exit         // It read all that it was due, but didn't exit with 0.
  | unchecked        // There's no telling what it left in its pipe.
  | record_too_long  // It crashed or stalled in a record whose beginning is no longer kept.
  | stalled          // Its pipe took nothing for too long.
  | over_allowance
  | disk_failed(reason: Text)
  | out_of_drain_time  // It was still going when the time for --drain ran out.
  | run_stopped

// Why a reader is down, with its command to be started again. Neither makes the reader fail.
pub type Setback = crash | stall(at: MonotonicTime)

pub data Seat {
  reader: Reader,
  status: Status = :active,
  setback: Setback? = none,  // It has one until its command has been started again.
  restarts: Size = 0,
  // Whether its latest start exited with 0 before the input ended, with nothing left to be sent.
  exited_early: Bool = false,
}

pub fn Seat.is_up(self) -> Bool { @status is :active and @setback is none }

pub fn Seat.awaits_restart(self) -> Bool { @status is :active and @setback is not none }

// Whether the reader has exited, and it's left to the input to decide its result. It has quit if
// another byte comes, or the run stops. If the input ends first, it has been sent the whole stream.
pub fn Seat.is_undecided(self) -> Bool { @is_up() and @exited_early }

pub fn Seat.has_restarts_left(self) -> Bool {
  @reader.terms.restart is some(restart) and @restarts < restart.times
}

// An active reader can go on from where it is, and a complete one was sent all that it was due.
pub spec fn Seat.is_sound(self, backlog: Backlog) -> Bool {
  match @status {
    :active => @reader.follows(backlog) and (not @is_undecided() or @reader.is_caught_up(backlog))
    :complete => backlog.has_ended and @reader.has_had_all(backlog.memory.stream)
    :failed(_) => true
  }
}

// What a stop of the run makes of this reader.
pub spec fn Seat.stopped_status(self) -> Status {
  if @status is not :active { return @status }
  if @is_undecided() { :failed(:quit) } else { :failed(:run_stopped) }
}

// Whether this is an essential reader that has failed, and not just because the run stopped.
pub spec fn Seat.can_stop_run(self) -> Bool {
  @reader.terms.is_essential and @status is :failed(failure) and failure is not :run_stopped
}

// Whether the input is ever meant to wait for this reader, and it's at least a full memory behind.
pub spec fn Seat.is_in_the_way(self, backlog: Backlog) -> Bool {
  terms = @reader.terms
  @status is :active
    and (terms.policy is :block or (terms.policy is :spill(_) and terms.is_essential))
    and backlog.end() - @reader.position >= backlog.memory.capacity()
}

pub fn Seat.room(self, backlog: Backlog) -> Int {
  capacity = backlog.memory.capacity()
  if @status is :active and @reader.terms.holds_input_at(capacity) is some(max_lag) {
    max_lag - (backlog.end() - @reader.position)
  } else {
    capacity
  }
}

// Whether memory can start at `memory_start` without this reader going over its allowance.
pub spec fn Seat.allows(self, memory_start: Int) -> Bool {
  if @status is :active {
    memory_start - @reader.position <= @reader.terms.policy.disk_allowance()
  }
}

// Deals with a reader that will be too far behind once the memory starts at `memory_start`.
pub fn Seat.apply_policy(edit self, backlog: Backlog, memory_start: Int) {
  proved require @is_sound(backlog) and not @is_undecided() and memory_start <= backlog.end()
  proved require memory_start + backlog.memory.capacity() - backlog.end() <= @room(backlog)
  claim @is_sound(backlog) and @allows(memory_start) and @reader.terms == old @reader.terms
  claim if (old @reader).is_intact(backlog) { @reader.is_intact(backlog) }
  claim @status == old @status
    or (@status is :failed(:over_allowance)
      and @reader.terms.policy is :spill(_)
      and not @reader.terms.is_essential
      and not (old self).allows(memory_start))

  if @status is not :active { return }
  match @reader.terms.policy {
    :block => {}
    // An essential reader is never this far behind, because it holds the input up first.
    :spill(allowance) => if memory_start - @reader.position > allowance {
      @status = :failed(:over_allowance)
    }
    :skip(max_lag) => {
      @reader.skip_to(backlog, memory_start)

      // A record that's still arriving isn't stale, however long it is.
      if max_lag is some(lag) {
        @reader.skip_to(backlog, min(backlog.end() - lag, backlog.whole_end))
      }
    }
  }
}

pub fn Seat.is_active_at(self, position: Size) -> Bool {
  @status is :active and @reader.position == position
}
