// Each reader's command: how it's started, and when it's cut off.
part of relay

type Job =
  | started(Process, Phase)
  | waiting(ending: Ending, until: MonotonicTime)  // It's to be started again.
  | ended(Outcome)

type Phase =
  // For a reader that can stall, it has the time since which its pipe has taken none of the bytes
  // that there are to write.
  | running(stuck_since: MonotonicTime?)
  | after_exit(Ending, Step)  // The steps are in exits.stet.

spec fn Job.ending(self) -> Ending? {
  match self {
    :started(_, :running(_)) => none
    :started(_, :after_exit(ending, _)) | :waiting(ending, _) => ending
    :ended(outcome) => outcome.ending
  }
}

// Whether the shell has exited, and a check or a cut-off is under way. No event tells how those go.
fn Job.is_polled(self) -> Bool {
  self is :started(process, :after_exit(_, step))
    and (step is not :checked(_) or process.is_being_cut_off())
}

fn start_job(edit hub: Hub, index: Size, command: Str) -> Job {
  proved require index < hub.seats.size and hub.seats[index].reader.written_bytes() == 0

  // Each start has the whole time to stall.
  claim result is :started(_, :running(none)) | :ended(_)

  terms = hub.seats[index].reader.terms

  // An optional reader that blocks would hold everyone up if it closed its input unnoticed.
  notices_close = terms.policy is :block and not terms.is_essential
  process = Process.start(
    command,
    notices_close,
    variables_for(hub.seats[index]),
  ) catch StartFailure(failure) {
    hub.fail_reader(index, :not_started(failure.reason))
    return :ended(Outcome {})
  }

  :started(process, :running(none))
}

// Returns what a new start is told in its environment.
fn variables_for(seat: Seat) -> List<exec.EnvVar> {
  proved require seat.reader.written_bytes() == 0

  if seat.reader.terms.restart is none { return [] }
  first_record = if seat.reader.terms.policy is :skip(_) {
    exec.unset("FANOUT_FIRST_RECORD")
  } else {
    exec.any_env("FANOUT_FIRST_RECORD", "{seat.reader.records_before_start() + 1}")
  }

  [exec.any_env("FANOUT_RESTARTS", "{seat.restarts}"), first_record]
}

// Returns when a job next has something to do that no event will tell of.
fn Relay.deadline_of(self, index: Size, now: MonotonicTime) -> MonotonicTime? {
  seat = @hub.seats[index]
  match @jobs[index] {
    :started(process, :running(stuck_since)) => earlier(
      stall_deadline(seat.reader.terms, stuck_since),
      process.deadline(@drain.deadline, now),
    )
    :started(process, :after_exit(_, _)) => if @jobs[index].is_polled() {
      process.deadline(@drain.deadline, now)
    } else {
      none
    }
    :waiting(_, until) => earlier(if seat.status is :active { until } else { now }, @drain.deadline)
    :ended(_) => none
  }
}

fn earlier(a: MonotonicTime?, b: MonotonicTime?) -> MonotonicTime? {
  if a is some(first) and b is some(second) { min(first, second) } else { a else b }
}

// Takes the next step of each cut-off that's due, and never waits.
fn Relay.cut_off_failed(edit self) {
  claim @hub.stop == old @hub.stop and @hub.backlog.has_same_stream(old @hub.backlog)
  claim identical(@hub, old @hub) or (old @hub).is_draining()
  claim every index, job in @jobs {
    if @hub.must_cut_off(index) and job is :started(process, :running(_)) {
      not process.is_left_alone()
    }
  }

  // If a reader has failed or is down, what its shell has left running is cut off, though not in
  // the middle of a check.
  claim every index, job in @jobs {
    if not @hub.seats[index].is_up()
        and job
          is :started(process, :after_exit(_, :reaped | :uncounted | :checked(_) | :clearing(_))) {
      not process.is_left_alone()
    }
  }

  now = Clock.monotonic()
  is_overdue = @drain.enforce(edit @hub, now)
  for index, edit job in @jobs {
    match edit job {
      :started(process, :running(_)) => if is_overdue or @hub.must_cut_off(index) {
        process.cut_off(@orphans, now)
      }
      // A holder would hold the pipe that a count is reading to its end.
      :started(_, :after_exit(_, :probing(_) | :counting(_))) => {}
      :started(process, :after_exit(_, _)) => if not @hub.seats[index].is_up() {
        process.cut_off(@orphans, now)
      }
      :waiting(_, _) | :ended(_) => {}
    }
  }
}
