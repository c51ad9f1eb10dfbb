// Each reader's command: how it's started, and when it's cut off.
part of relay

type Job =
  | started(Process, Phase)
  | waiting(ending: Ending, until: MonotonicTime)  // It's to be started again.
  | ended(Outcome)

type Phase =
  // For a reader that can stall, it has the time since which its pipe has taken none of the bytes
  // that there are to write.
  | running(stuck_since: MonotonicTime?)
  // The shell has ended. What it left running is cut off if the reader has failed or is to be
  // restarted.
  | exited(Ending)
  | checking(Check)
  | checked(Outcome)  // It stays so for as long as the input has yet to decide.
  // What it left running is cut off, since it may not have had the whole stream, or is to be
  // restarted.
  | clearing(Outcome)

fn start_job(edit hub: Hub, index: Size, command: Str) -> Job {
  proved require index < hub.seats.size and hub.seats[index].reader.written_bytes() == 0

  // Each start has the whole time to stall.
  claim result is :started(_, :running(none)) | :ended(_)

  terms = hub.seats[index].reader.terms

  // An optional reader that blocks would hold everyone up if it closed its input unnoticed.
  notices_close = terms.policy is :block and not terms.is_essential
  process = Process.start(
    command,
    notices_close,
    variables_for(hub.seats[index]),
  ) catch StartFailure(failure) {
    hub.fail_reader(index, :not_started(failure.reason))
    return :ended(Outcome {})
  }

  :started(process, :running(none))
}

// Returns what a new start is told in its environment.
fn variables_for(seat: Seat) -> List<exec.EnvVar> {
  proved require seat.reader.written_bytes() == 0

  if seat.reader.terms.restart is none { return [] }
  first_record = if seat.reader.terms.policy is :skip(_) {
    exec.unset("FANOUT_FIRST_RECORD")
  } else {
    exec.any_env("FANOUT_FIRST_RECORD", "{seat.reader.records_before_start() + 1}")
  }

  [exec.any_env("FANOUT_RESTARTS", "{seat.restarts}"), first_record]
}

fn Relay.cut_off_failed(edit self) {
  claim @hub.stop == old @hub.stop and @hub.backlog.has_same_stream(old @hub.backlog)
  claim identical(@hub, old @hub) or (old @hub).is_draining()
  claim every index, job in @jobs {
    if @hub.must_cut_off(index) and job is :started(process, :running(_)) {
      not process.is_left_alone()
    }
  }

  // If a reader has failed or is down, what its shell has left running is cut off, though not in
  // the middle of a check.
  claim every index, job in @jobs {
    if not @hub.seats[index].is_up()
        and job is :started(process, :exited(_) | :checked(_) | :clearing(_)) {
      not process.is_left_alone()
    }
  }

  now = Clock.monotonic()
  is_overdue = @drain.enforce(edit @hub, now)
  for index, edit job in @jobs {
    :started(process, phase) = edit job else continue
    is_due = match phase {
      :running(_) => is_overdue or @hub.must_cut_off(index)
      :exited(_) | :checked(_) | :clearing(_) => not @hub.seats[index].is_up()
      :checking(_) => false  // A holder would hold the pipe that the check is reading to its end.
    }

    if is_due { process.cut_off(@orphans, now) }
  }
}
