// What follows the exit of a reader's shell. The steps are below in this order, and a job never
// goes back to an earlier one.
// 1. Reap the shell. A reader that wasn't sent all that it's due has quit or crashed at once. If it
//    exited with 0 and has had all that there is so far, the hub leaves it for the input to decide.
// 2. Probe the pipe, if the reader is still up and has left commands running.
// 3. Count what's in the pipe, unless the probe did, once no command could see the pipe end.
// 4. Settle the reader's result. One that took the whole stream is done, and keeps its commands.
// 5. Clear away any other's commands.
// 6. Restart it, if that's due.
//
// None of them waits. From the moment that a reader has failed or is to be restarted,
// `Relay.cut_off_failed` works on its commands between the steps.
part of relay

// How long a reader waits for its new start: from a stall, or once all that a crash left running
// has gone.
const restart_delay = 1s

// How far a job has got. `unread` is what was left in the pipe, or none if there's no telling.
type Step =
  | reaped
  | probing(Probe)
  | uncounted
  | counting(Count)
  | checked(unread: List<u8>?)
  | clearing(unread: List<u8>?)

// Whether a start that ended like this crashed, or had stalled.
spec fn may_restart(seat: Seat, ending: Ending) -> Bool {
  ending != :exited(0) or seat.setback is some(:stall(_))
}

// Step 1.
fn Relay.reap(edit self, index: Size) {
  claim @hub.changes_one_seat_or_stops(old @hub, index)

  // The ending is the one that the system gave, and only a reader that ended early fails here.
  claim if old @jobs[index] is :started(_, :running(_))
      and @jobs[index] is :started(_, :after_exit(noted, _)) {
    any ending_of returned ending { ending == noted }
  }

  claim identical(@hub, old @hub)
    or (ending_of returned some(_) and not (old @hub).has_sent_all(index))

  // Exiting with 0 is no fault in a reader that has been sent all that there is so far.
  claim if ending_of returned some(:exited(0))
      and (old @hub.seats[index]).is_up()
      and (old @hub.seats[index].reader).has_had_all(@hub.backlog.memory.stream) {
    @hub.seats[index].is_up() and @hub.stop == old @hub.stop
  }

  :started(process, phase) = edit @jobs[index] else return
  if phase is not :running(_) { return }
  ending = process.reap(Clock.monotonic()) else return
  phase = :after_exit(ending, :reaped)
  @hub.note_exit(index, ending == :exited(0))
}

// Step 1, for shells that exited while the others were starting. Whether a crash leads to a restart
// depends on whether the input has ended, so those that have one to spare are left for the loop.
fn Relay.reap_before_first_read(edit self) {
  claim @hub.stop == old @hub.stop or @hub.stop is some(:essential_failed(_))

  for index in 0..@jobs.size {
    if not @hub.seats[index].has_restarts_left() { @reap(index) }
  }
}

// Takes every job through as many of the other steps as it's ready for.
fn Relay.follow_exits(edit self) {
  claim @hub.stop == old @hub.stop or @hub.stop is some(:essential_failed(_))

  @look_at_orphans()
  for index in 0..@jobs.size { @follow_exit(index) }
  for index in 0..@jobs.size { @restart(index) }
}

fn Relay.look_at_orphans(edit self) {
  // An older look would miss what a shell has only just left behind.
  has_new_exit = @jobs.any(job => job is :started(_, :after_exit(_, :reaped)))
  interval = if @jobs.any(job => job.is_polled()) { look_interval } else { reap_interval }
  now = Clock.monotonic()
  if has_new_exit or now >= @orphans.looked_at + interval { @orphans.look(now) }
}

fn Relay.follow_exit(edit self, index: Size) {
  claim @jobs[index].ending() == (old @jobs[index]).ending()

  @start_probe(index)
  @end_probe(index)
  @start_count(index)
  @end_count(index)
  @settle(index)
  @clear(index)
}

// Step 2. A reader that's still up may get to keep its commands, so they mustn't see the pipe end.
fn Relay.start_probe(edit self, index: Size) {
  claim identical(@hub, old @hub)
  claim before Process.start_probe(_, _, _) {
    old @jobs[index] is :started(_, :after_exit(_, :reaped)) and (old @hub.seats[index]).is_up()
  }

  :started(process, :after_exit(_, step)) = edit @jobs[index] else return
  if step is not :reaped { return }
  step = if @hub.seats[index].is_up() and process.has_leftovers(@orphans) {
    :probing(process.start_probe(@hub.seats[index].reader.written_bytes(), Clock.monotonic()))
  } else {
    :uncounted
  }
}

fn Relay.end_probe(edit self, index: Size) {
  claim @jobs[index].ending() == (old @jobs[index]).ending()
  claim @hub.changes_one_seat_or_stops(old @hub, index) and @hub.completes_nobody(old @hub)
  claim Probe.poll returned :not_empty or identical(@hub, old @hub)
  claim if @jobs[index] is :started(_, :after_exit(_, :checked(unread)))
      and old @jobs[index] is not :started(_, :after_exit(_, :checked(_))) {
    any Probe.poll returned :counted(found) { found == unread }
  }

  :started(_, :after_exit(ending, step)) = edit @jobs[index] else return
  :probing(probe) = edit step else return
  match probe.poll(Clock.monotonic()) {
    :pending => {}
    :counted(unread) => step = :checked(unread)
    :not_empty => {
      @hub.fall_short(index, ending == :exited(0))
      step = :uncounted
    }
  }
}

// Step 3.
fn Relay.start_count(edit self, index: Size) {
  claim identical(@hub, old @hub)

  // The input stays open until the reader's commands have gone. If it had already been closed, it's
  // enough that they're paused.
  claim before Process.start_count(process, _, _) {
    old @jobs[index] is :started(_, :after_exit(_, :uncounted))
      and (process.is_gone()
        or process.is_paused_at_end()
        or ((old @hub.seats[index]).is_up() and Process.has_leftovers returned false))
  }

  :started(process, :after_exit(_, step)) = edit @jobs[index] else return
  if step is not :uncounted { return }
  now = Clock.monotonic()
  can_empty = if @hub.seats[index].is_up() {
    not process.has_leftovers(@orphans)
  } else {
    process.has_gone(@orphans, now) or process.is_paused_at_end()
  }

  written = @hub.seats[index].reader.written_bytes()
  if can_empty { step = :counting(process.start_count(written, now)) }
}

fn Relay.end_count(edit self, index: Size) {
  claim identical(@hub, old @hub)
  claim if @jobs[index] is :started(_, :after_exit(_, :checked(unread)))
      and old @jobs[index] is not :started(_, :after_exit(_, :checked(_))) {
    any Count.poll returned :counted(found) { found == unread }
  }

  :started(_, :after_exit(_, step)) = edit @jobs[index] else return
  :counting(count) = edit step else return
  if count.poll(Clock.monotonic()) is :counted(unread) { step = :checked(unread) }
}

// Step 4. A job stays at this step for as long as the hub has no result for its reader.
fn Relay.settle(edit self, index: Size) {
  claim @jobs[index].ending() == (old @jobs[index]).ending()
  claim @hub.changes_one_seat_or_stops(old @hub, index)

  // A reader is complete just if it was sent all that it's due, read it all and exited with 0.
  claim if old @jobs[index] is :started(_, :after_exit(ending, :checked(unread)))
      and old @hub.seats[index].status is :active {
    (@hub.seats[index].status is :complete)
      == ((old @hub).has_sent_all(index) and ending == :exited(0) and unread is some([]))
  }

  // It doesn't matter how long after such an exit the input ends.
  claim if old @jobs[index] is :started(_, :after_exit(:exited(0), :checked(some([]))))
      and (old @hub.seats[index]).is_undecided() {
    @hub.seats[index].status == if @hub.backlog.has_ended { :complete } else { :active }
  }

  claim old @jobs[index] is :started(_, :after_exit(_, :checked(_))) or identical(@hub, old @hub)

  // Only a reader that took the whole stream keeps what it left running, and it always does, unless
  // a replay has it restarted.
  claim if old @jobs[index] is not :ended(_) {
    (@jobs[index] is :ended(_)) == @hub.seats[index].status.took_whole_stream()
  }

  claim if old @jobs[index] is :started(_, :after_exit(_, :checked(unread))) {
    @hub.seats[index].status.took_whole_stream()
      == ((old @hub).has_sent_all(index)
        and unread is some([])
        and not @hub.seats[index].awaits_restart())
  }

  // What's kept has never been through any step of a cut-off.
  claim if @jobs[index] is :ended(_) and old @jobs[index] is :started(process, _) {
    process.is_left_alone()
  }

  :started(_, :after_exit(ending, step)) = edit @jobs[index] else return
  :checked(unread) = step else return
  match unread {
    some([]) => if @hub.has_sent_all(index) { @hub.finish(index, ending == :exited(0)) }
    some(_) => @hub.fall_short(index, ending == :exited(0))
    none => @hub.fail_reader(index, :unchecked)
  }

  if @hub.seats[index].status.took_whole_stream() {
    @jobs[index] = :ended(Outcome { ending, unread: copy unread })
  } else if not @hub.seats[index].is_up() {
    step = :clearing(copy unread)
  }
}

// Step 5. Once all that a reader left running has gone, its job ends or waits for a new start.
fn Relay.clear(edit self, index: Size) {
  claim @jobs[index].ending() == (old @jobs[index]).ending()
  claim @hub.changes_one_seat_or_stops(old @hub, index)
  claim identical(@hub, old @hub) or (old @hub.seats[index]).awaits_restart()
  claim if @jobs[index] is :ended(_) {
    old @jobs[index] is :ended(_) or Process.has_gone returned true
  }

  // A reader goes back by just what was found in its pipe, and only fails if it can't.
  claim before Hub.rewind(_, reader, count) {
    reader == index
      and old @jobs[index] is :started(_, :after_exit(_, :clearing(unread)))
      and unread?.size == count
      and Process.has_gone returned true
  }

  claim Hub.rewind called
    or @jobs[index] is not :waiting(_, _)
    or old @jobs[index] is :waiting(_, _)
  claim @hub.seats[index].status == old @hub.seats[index].status
    or @hub.seats[index].status is :failed(:record_too_long)

  // It only waits once all has gone, so that no two starts run at once. The second counts from
  // then, or from the stall.
  claim if @jobs[index] is :waiting(_, until) and old @jobs[index] is not :waiting(_, _) {
    any Process.has_gone(_, _, now) returned true {
      until == if old @hub.seats[index].setback is some(:stall(at)) { at + 1s } else { now + 1s }
    }
  }

  :started(process, :after_exit(ending, :clearing(unread))) = edit @jobs[index] else return
  now = Clock.monotonic()
  if not process.has_gone(@orphans, now) { return }
  if @hub.seats[index].awaits_restart() and unread is some(bytes) { @hub.rewind(index, bytes.size) }

  @jobs[index] = if @hub.seats[index].awaits_restart() {
    wait_from = if @hub.seats[index].setback is some(:stall(at)) { at } else { now }
    :waiting(ending, wait_from + restart_delay)
  } else {
    :ended(Outcome { ending, unread: copy unread })
  }
}

// Step 6. The command starts again once its wait is over, unless the reader has failed meanwhile.
fn Relay.restart(edit self, index: Size) {
  claim @hub.changes_one_seat_or_stops(old @hub, index)
  claim before Process.start(_, _, _) {
    (old @hub.seats[index]).awaits_restart()
      and old @jobs[index] is :waiting(_, until)
      and any Clock.monotonic returned now { now >= until }
  }

  // Every start is counted, and a reader only fails here if its command can't be started.
  claim @hub.seats[index].status == old @hub.seats[index].status or Process.start failed _
  claim Process.start.calls.size == @hub.seats[index].restarts - old @hub.seats[index].restarts

  :waiting(ending, until) = @jobs[index] else return
  if not @hub.seats[index].awaits_restart() {
    @jobs[index] = :ended(Outcome { ending })
  } else if Clock.monotonic() >= until {
    if @hub.seats[index].setback is some(:crash) { @notices.add_crash(@hub.seats[index], ending) }
    @hub.mark_restarted(index)
    @jobs[index] = start_job(edit @hub, index, @commands[index])
  }
}
