// The event loop, which moves bytes from standard input through the hub to the readers' commands.
import exec
import net
import tasks
import unix { ProcessControl }
import ./account { Account, Outcome }
import ./backlog { Backlog }
import ./drain { Drain }
import ./ending { Ending, ending_of }
import ./events { wait_for_any }
import ./hub { Hub, Stop }
import ./notices { Notices }
import ./orphans { Orphans, look_interval, reap_interval }
import ./policy { Request }
import ./process { Process, StartFailure }
import ./reader { batch_bytes }
import ./seat { Seat }
import ./spill_file { SpillFile }
import ./witness { Check }

// How long a reader waits for its new start: from a stall, or once all that a crash left running
// has gone.
const restart_delay = 1s

type Job =
  | started(Process, Phase)
  | waiting(ending: Ending, until: MonotonicTime)  // It's to be started again.
  | ended(Outcome)

type Phase =
  // For a reader that can stall, it has the time since which its pipe has taken none of the bytes
  // that there are to write.
  | running(stuck_since: MonotonicTime?)
  // The shell has ended. What it left running is cut off if the reader has failed or is to be
  // restarted.
  | exited(Ending)
  | checking(Check)
  | checked(Outcome)  // It stays so for as long as the input has yet to decide.
  // What it left running is cut off, since it may not have had the whole stream, or is to be
  // restarted.
  | clearing(Outcome)

spec fn Job.stuck_since(self) -> MonotonicTime? {
  if self is :started(_, :running(since)) { since } else { none }
}

type Relay {
  hub: Hub,
  commands: List<Text>,
  jobs: List<Job>,
  // The bytes that have been read from the input, and how many of them the hub has admitted.
  inbox: List<u8> = [],
  admitted: Size = 0,
  has_waited: Bool = false,
  drain: Drain,
  orphans: Orphans,
  notices: Notices = Notices.new(),
}
  // Each reader has a job. Until it finishes, fails, crashes or stalls, none of its commands is cut
  // off, and its shell runs unless the input has ended or is to decide.
  claim @jobs.size == @hub.seats.size and every index, seat in @hub.seats {
    if seat.is_up() {
      @jobs[index] is :started(process, phase)
        and process.is_left_alone()
        and (phase is :running(_)
          or (phase is not :clearing(_) and (@hub.backlog.has_ended or seat.exited_early)))
    }
  }

  // One that has crashed or stalled is on its way to a new start.
  claim every index, job in @jobs {
    if @hub.seats[index].awaits_restart() {
      match job {
        :started(_, :running(_)) => @hub.seats[index].setback is some(:stall(_))
        :started(_, :exited(ending)) | :waiting(ending, _) => may_restart(@hub.seats[index], ending)
        :started(_, :checking(check)) => may_restart(@hub.seats[index], check.ending)
        :started(_, :checked(outcome)) =>
          outcome.ending is some(ending) and may_restart(@hub.seats[index], ending)
        :started(_, :clearing(outcome)) => outcome
            is Outcome { ending: some(ending), unread: some(_) }
          and may_restart(@hub.seats[index], ending)
        :ended(_) => false
      }
    }
  }

  // Only a crash or a stall leads to a new start, and that hasn't been sent anything yet.
  claim every index, job in @jobs {
    if job is :waiting(ending, _) {
      may_restart(@hub.seats[index], ending) and @hub.seats[index].reader.written_bytes() == 0
    }
  }

  claim every job in @jobs {
    if job is :started(process, phase) { phase is :running(_) or process.has_exited() }
  }

  claim every job in @jobs {
    if job is :started(_, :checked(outcome)) { outcome.ending is not none }
  }

  // Nothing is cut off for a reader that took the whole stream.
  claim every index, job in @jobs {
    if @hub.seats[index].status.took_whole_stream() { job is :ended(_) }
  }

  // A complete reader's command exited with 0, and its pipe was found empty.
  claim every index, job in @jobs {
    if @hub.seats[index].status is :complete {
      job is :ended(Outcome { ending: some(:exited(0)), unread: some([]) })
    }
  }

  // The time to drain only runs for optional readers.
  claim if @drain.deadline is not none { @hub.is_draining() }
  claim @admitted <= @inbox.size and if @hub.backlog.has_ended { @admitted == @inbox.size }
  claim every method { @hub.comes_after(old @hub) }

// All that has been read from the input.
spec fn Relay.input(self) -> [u8] { @hub.backlog.memory.stream + @inbox[@admitted..] }

spec fn Relay.sent_to(self, index: Int) -> [u8] { @hub.seats[index].reader.written() }

// Whether a reader's pipe has been stuck for all of its time to stall.
spec fn Relay.is_out_of_time(self, index: Int, now: MonotonicTime) -> Bool {
  @jobs[index].stuck_since() is some(since)
    and @hub.seats[index].reader.terms.stall_time is some(time)
    and now - since >= time
}

// Whether a start that ended like this crashed, or had stalled.
spec fn may_restart(seat: Seat, ending: Ending) -> Bool {
  ending != :exited(0) or seat.setback is some(:stall(_))
}

// Whether a stop that's blamed on the input or a signal really came from there.
spec fn is_founded(stop: Stop?) -> Bool {
  (stop is not some(:input_failed(_)) or Stdin.read returned :failed(_) | :malformed)
    and (stop is not some(:interrupted) or is_interrupted returned true)
}

// Copies standard input to the readers, until all of their commands have ended. If the task is
// canceled, it cuts them off, and still gives an account.
pub fn run(requests: [Request], take backlog: Backlog, drain_time: Duration?) -> Account {
  proved require not backlog.has_ended

  // Every reader is in the account, and has finished or failed.
  claim result.entries.size == requests.size and every index, entry in result.entries {
    entry.terms == requests[index].terms and entry.status is not :active
  }

  // An optional reader never stops the run. That takes a signal, a failed read of the input or an
  // essential reader's own failure.
  claim is_founded(result.stop) and result.explains_stop()

  // Nobody is complete unless the input really ended.
  claim not result.has_input_ended or Stdin.read returned :closed
  claim every entry in result.entries {
    if entry.status is :complete { result.has_input_ended and entry.has_ended_well() }
  }

  // Nothing goes around the claims on reading the input, feeding a reader and closing its input.
  claim never uses Stdin except [Relay.wait]
  claim never uses Hub.end_input except [Relay.wait]
  claim never uses Hub.admit except [Relay.pump]
  claim never uses Hub.drop_undecided except [Relay.pump]
  claim never uses Relay.feed except [Relay.feed_and_watch]
  claim never uses Hub.stall except [Relay.feed_and_watch]
  claim never uses Process.write except [Relay.feed]
  claim never uses Hub.mark_sent except [Relay.feed]
  claim never uses Process.close_input except [Relay.feed]
  claim never uses Check.start except [Relay.start_check]
  claim never uses Process.start except [Relay.start, Relay.restart]
  claim never uses Hub.rewind except [Relay.clear]

  // A command may answer a pause by stopping itself, so what's kept gets no signal at all. Only a
  // cut-off sends any.
  claim never uses ProcessControl except [Process.cut_off]
  claim never uses Exec.signal except [Process.cut_off]

  var relay = Relay.start(requests, backlog, drain_time)
  relay.run()
  if not relay.is_done() { relay.wind_down() }
  relay.notices.print_rest()
  relay.account()
}

fn Relay.start(requests: [Request], take backlog: Backlog, drain_time: Duration?) -> Relay {
  proved require not backlog.has_ended
  claim not result.hub.backlog.has_ended
  claim result.hub.stop is none | some(:essential_failed(_))
  claim result.hub.seats.size == requests.size
    and every index, seat in result.hub.seats { seat.reader.terms == requests[index].terms }

  orphans = Orphans.adopt(Clock.monotonic())
  var hub = Hub.new(requests.map(request => request.terms), backlog), jobs = List<Job>()
  for index, request in requests {
    invariant jobs.size == index and hub.seats.size == requests.size
    invariant every earlier, job in jobs {
      if hub.seats[earlier].status is :active {
        job is :started(process, :running(_)) and process.is_left_alone()
      }
    }

    invariant every seat in hub.seats {
      not seat.status.took_whole_stream() and seat.setback is none
    }

    jobs.push(start_job(edit hub, index, request.command))
  }

  commands = requests.map(request => request.command)
  Relay { hub, commands, jobs, drain: Drain.new(drain_time), orphans }
}

fn start_job(edit hub: Hub, index: Size, command: Str) -> Job {
  proved require index < hub.seats.size and hub.seats[index].reader.written_bytes() == 0

  // Each start has the whole time to stall.
  claim result is :started(_, :running(none)) | :ended(_)

  terms = hub.seats[index].reader.terms

  // An optional reader that blocks would hold everyone up if it closed its input unnoticed.
  notices_close = terms.policy is :block and not terms.is_essential
  process = Process.start(
    command,
    notices_close,
    variables_for(hub.seats[index]),
  ) catch StartFailure(failure) {
    hub.fail_reader(index, :not_started(failure.reason))
    return :ended(Outcome {})
  }

  :started(process, :running(none))
}

// Returns what a new start is told in its environment.
fn variables_for(seat: Seat) -> List<exec.EnvVar> {
  proved require seat.reader.written_bytes() == 0

  if seat.reader.terms.restart is none { return [] }
  first_record = if seat.reader.terms.policy is :skip(_) {
    exec.unset("FANOUT_FIRST_RECORD")
  } else {
    exec.any_env("FANOUT_FIRST_RECORD", "{seat.reader.records_before_start() + 1}")
  }

  [exec.any_env("FANOUT_RESTARTS", "{seat.restarts}"), first_record]
}

fn Relay.is_done(self) -> Bool { @jobs.all(job => job is :ended(_)) }

// Whether a reader has exited and read all that it was sent, so that only the input can tell if
// it's complete. What it left running runs on meanwhile, and isn't shown an end of input.
fn Relay.awaits_input(self, index: Size) -> Bool {
  @jobs[index] is :started(_, :checked(Outcome { unread: some([]), .. }))
    and @hub.seats[index].is_undecided()
    and not @hub.backlog.has_ended
}

// A signal cancels this task, but only when it lets the others run.
fn is_interrupted() -> Bool { not tasks.yield_now() }

fn Relay.run(edit self) {
  claim @is_done() or is_interrupted returned true
  claim @input().starts_with((old self).input())
  claim @hub.backlog.has_ended == old @hub.backlog.has_ended or Stdin.read returned :closed
  claim @hub.stop == old @hub.stop or is_founded(@hub.stop)

  // A print would hold every reader up for as long as nobody read it.
  claim never uses Log
  claim never uses Stdout

  // So would a wait for any one pipe, timer or child. The loop waits for all of them together.
  claim never uses Net except [Net.peek, Net.read_some, Net.write_some, Net.close, Relay.wait]
  claim never uses tasks except [is_interrupted, exec.start, Relay.wait]
  claim never uses Exec.wait except [ending_of, Relay.wait]

  while not is_interrupted() {
    // No result is ever taken back.
    invariant @hub.comes_after(old @hub)

    // Nor is any input.
    invariant @input().starts_with((old self).input())
    invariant @hub.stop == old @hub.stop or is_founded(@hub.stop)

    spec input = @input()
    var has_new_exit = false
    for index in 0..@jobs.size {
      if @reap(index) { has_new_exit = true }
    }

    @look_at_orphans(has_new_exit)
    for index in 0..@jobs.size {
      @start_check(index)
      @end_check(index)
      @settle(index)
      @clear(index)
    }

    for index in 0..@jobs.size { @restart(index) }
    @pump()
    if @is_done() { return }
    @cut_off_failed()
    @notices.print_new(@hub)

    // Only the wait touches the input.
    prove @input() == input
    @wait()

    // It only adds to it.
    prove @input().starts_with(input)
  }
}

// Cuts every reader off after a signal, and waits until their commands have ended.
fn Relay.wind_down(edit self) {
  claim @hub.stop == (old @hub.stop else :interrupted)
  claim @hub.backlog.has_ended == old @hub.backlog.has_ended or Stdin.read returned :closed

  @hub.stop_run(:interrupted)
  tasks.uncanceled(forever, () => @run())
}

fn Relay.account(self) -> Account {
  claim result.stop == @hub.stop and result.explains_stop()
  claim result.has_input_ended == @hub.backlog.has_ended
  claim result.entries.size == @hub.seats.size and every index, entry in result.entries {
    entry.terms == @hub.seats[index].reader.terms and entry.status is not :active
  }

  claim every entry in result.entries {
    if entry.status is :complete { result.has_input_ended and entry.has_ended_well() }
  }

  outcomes = @jobs.map(job => {
    :ended(outcome) = job else panic("the loop runs until every command has ended")
    outcome
  })

  Account.of(@hub, outcomes)
}

// Returns whether a reader's shell has just ended.
fn Relay.reap(edit self, index: Size) -> Bool {
  claim @hub.changes_one_seat_or_stops(old @hub, index)

  // The ending is the one that the system gave, and only a reader that ended early fails here.
  claim if old @jobs[index] is :started(_, :running(_))
      and @jobs[index] is :started(_, :exited(noted)) {
    any ending_of returned ending { ending == noted }
  }

  claim identical(@hub, old @hub)
    or (ending_of returned some(_) and not (old @hub).has_sent_all(index))

  // Exiting with 0 is no fault in a reader that has been sent all that there is so far.
  claim if ending_of returned some(:exited(0))
      and (old @hub.seats[index]).is_up()
      and (old @hub.seats[index].reader).has_had_all(@hub.backlog.memory.stream) {
    @hub.seats[index].is_up() and @hub.stop == old @hub.stop
  }

  :started(process, phase) = edit @jobs[index] else return false
  if phase is not :running(_) { return false }

  // A restart depends on whether the input has ended, which only the first wait can tell.
  if not @has_waited and @hub.seats[index].has_restarts_left() { return false }
  ending = process.reap(Clock.monotonic()) else return false
  phase = :exited(ending)
  @hub.note_exit(index, ending == :exited(0))
  true
}

// An older look would miss what a shell has only just left behind.
fn Relay.look_at_orphans(edit self, has_new_exit: Bool) {
  var is_awaited = false
  for index, job in @jobs {
    :started(_, phase) = job else continue
    if phase is not :running(_) and not @awaits_input(index) { is_awaited = true }
  }

  interval = if is_awaited { look_interval } else { reap_interval }
  now = Clock.monotonic()
  if has_new_exit or now >= @orphans.looked_at + interval { @orphans.look(now) }
}

// Starts to check what a reader left in its pipe.
fn Relay.start_check(edit self, index: Size) {
  claim identical(@hub, old @hub)

  // The input of a reader that has failed or is down stays open until its commands have gone. If it
  // had already been closed, it's enough that they're paused.
  claim before Process.start_check(process, ending, _, _, _) {
    old @jobs[index] is :started(_, :exited(noted))
      and ending == noted
      and ((old @hub.seats[index]).is_up() or process.is_gone() or process.is_paused_at_end())
  }

  :started(process, phase) = edit @jobs[index] else return
  :exited(ending) = phase else return
  now = Clock.monotonic()
  written = @hub.seats[index].reader.written_bytes()
  if @hub.seats[index].is_up() or process.has_gone(@orphans, now) or process.is_paused_at_end() {
    phase = :checking(process.start_check(ending, written, @orphans, now))
  }
}

// If a reader's check is over, notes what it found.
fn Relay.end_check(edit self, index: Size) {
  claim @hub.changes_one_seat_or_stops(old @hub, index) and @hub.completes_nobody(old @hub)
  claim Check.poll returned some(:not_empty) or identical(@hub, old @hub)
  claim if @jobs[index] is :started(_, :checked(outcome))
      and old @jobs[index] is not :started(_, :checked(_)) {
    any Check.poll returned some(:counted(found)) { found == outcome }
  }

  :started(process, phase) = edit @jobs[index] else return
  :checking(check) = edit phase else return
  ending = check.ending
  match check.poll(process.witness, Clock.monotonic()) {
    some(:counted(outcome)) => phase = :checked(outcome)
    // That's counted by a second check, during the cut-off.
    some(:not_empty) => {
      @hub.finish(index, ending == :exited(0), left_unread: true)
      phase = :exited(ending)
    }
    none => {}
  }
}

// Gives a reader whose pipe has been checked its result, unless the input has yet to decide that.
fn Relay.settle(edit self, index: Size) {
  claim @hub.changes_one_seat_or_stops(old @hub, index)

  // A reader is complete just if it was sent all that it's due, read it all and exited with 0.
  claim if old @jobs[index] is :started(_, :checked(outcome))
      and old @hub.seats[index].status is :active {
    (@hub.seats[index].status is :complete)
      == ((old @hub).has_sent_all(index)
        and outcome is Outcome { ending: some(:exited(0)), unread: some([]) })
  }

  // It doesn't matter how long after such an exit the input ends.
  claim if old @jobs[index]
        is :started(_, :checked(Outcome { ending: some(:exited(0)), unread: some([]) }))
      and (old @hub.seats[index]).is_undecided() {
    @hub.seats[index].status == if @hub.backlog.has_ended { :complete } else { :active }
  }

  claim old @jobs[index] is :started(_, :checked(_)) or identical(@hub, old @hub)

  // Only a reader that took the whole stream keeps what it left running, and it always does, unless
  // a replay has it restarted.
  claim if old @jobs[index] is not :ended(_) {
    (@jobs[index] is :ended(_)) == @hub.seats[index].status.took_whole_stream()
  }

  claim if old @jobs[index] is :started(_, :checked(outcome)) {
    @hub.seats[index].status.took_whole_stream()
      == ((old @hub).has_sent_all(index)
        and outcome.unread is some([])
        and not @hub.seats[index].awaits_restart())
  }

  // What's kept has never been through any step of a cut-off.
  claim if @jobs[index] is :ended(_) and old @jobs[index] is :started(process, _) {
    process.is_left_alone()
  }

  if @awaits_input(index) { return }
  :started(_, phase) = edit @jobs[index] else return
  :checked(outcome) = phase else return
  if outcome.unread is some(unread) {
    @hub.finish(index, outcome.ending == :exited(0), left_unread: not unread.is_empty())
  } else {
    @hub.fail_reader(index, :unchecked)
  }

  if @hub.seats[index].status.took_whole_stream() {
    @jobs[index] = :ended(copy outcome)
  } else {
    phase = :clearing(copy outcome)
  }
}

// Once all that a reader left running has gone, ends its job or has it wait for a new start.
fn Relay.clear(edit self, index: Size) {
  claim @hub.changes_one_seat_or_stops(old @hub, index)
  claim identical(@hub, old @hub) or (old @hub.seats[index]).awaits_restart()
  claim if @jobs[index] is :ended(_) {
    old @jobs[index] is :ended(_) or Process.has_gone returned true
  }

  // A reader goes back by just what was found in its pipe, and only fails if it can't.
  claim before Hub.rewind(_, reader, count) {
    reader == index
      and old @jobs[index] is :started(_, :clearing(outcome))
      and outcome.unread?.size == count
      and Process.has_gone returned true
  }

  claim Hub.rewind called
    or @jobs[index] is not :waiting(_, _)
    or old @jobs[index] is :waiting(_, _)
  claim @hub.seats[index].status == old @hub.seats[index].status
    or @hub.seats[index].status is :failed(:record_too_long)

  // It only waits once all has gone, so that no two starts run at once. The second counts from
  // then, or from the stall.
  claim if @jobs[index] is :waiting(_, until) and old @jobs[index] is not :waiting(_, _) {
    any Process.has_gone(_, _, now) returned true {
      until == if old @hub.seats[index].setback is some(:stall(at)) { at + 1s } else { now + 1s }
    }
  }

  :started(process, phase) = edit @jobs[index] else return
  :clearing(outcome) = phase else return
  now = Clock.monotonic()
  if not process.has_gone(@orphans, now) { return }
  if @hub.seats[index].awaits_restart() and outcome.unread is some(unread) {
    @hub.rewind(index, unread.size)
  }

  @jobs[index] = if @hub.seats[index].awaits_restart() and outcome.ending is some(ending) {
    wait_from = if @hub.seats[index].setback is some(:stall(at)) { at } else { now }
    :waiting(ending, wait_from + restart_delay)
  } else {
    :ended(copy outcome)
  }
}

// Starts a reader's command again once its wait is over, unless it has failed meanwhile.
fn Relay.restart(edit self, index: Size) {
  claim @hub.changes_one_seat_or_stops(old @hub, index)
  claim before Process.start(_, _, _) {
    (old @hub.seats[index]).awaits_restart()
      and old @jobs[index] is :waiting(_, until)
      and any Clock.monotonic returned now { now >= until }
  }

  // Every start is counted, and a reader only fails here if its command can't be started.
  claim @hub.seats[index].status == old @hub.seats[index].status or Process.start failed _
  claim Process.start.calls.size == @hub.seats[index].restarts - old @hub.seats[index].restarts

  :waiting(ending, until) = @jobs[index] else return
  if not @hub.seats[index].awaits_restart() {
    @jobs[index] = :ended(Outcome { ending })
  } else if Clock.monotonic() >= until {
    if @hub.seats[index].setback is some(:crash) { @notices.add_crash(@hub.seats[index], ending) }
    @hub.mark_restarted(index)
    @jobs[index] = start_job(edit @hub, index, @commands[index])
  }
}

// Feeds the readers and admits input, until the inbox is empty or a reader holds it up.
fn Relay.pump(edit self) {
  claim @hub.stop == old @hub.stop or @hub.stop is some(:essential_failed(_))
  claim @admitted == @inbox.size or @hub.is_held_up()

  // A reader that has exited is only taken to have quit if another byte has come.
  claim before Hub.drop_undecided(_) { old @admitted < old @inbox.size }
  claim @input() == (old self).input() and @hub.backlog.has_ended == old @hub.backlog.has_ended

  loop {
    invariant old @admitted <= @admitted and @inbox == old @inbox

    for index in 0..@jobs.size { @feed_and_watch(index) }
    if @admitted == @inbox.size { return }
    @hub.drop_undecided()
    count = @hub.admit(@inbox[@admitted..])
    if count == 0 { return }
    @admitted += count
  }
}

// Feeds a reader, and gives up on it if it has stalled. Only a write that's refused after the time
// is up shows that, since this program may itself have been kept from writing.
fn Relay.feed_and_watch(edit self, index: Size) {
  require index < @jobs.size
  spec allowed = old @hub.seats[index].reader.terms.stall_time
  claim @hub.changes_one_seat_or_stops(old @hub, index) and @hub.completes_nobody(old @hub)
  claim @hub.seats[index].status == old @hub.seats[index].status
    or Net.write_some returned :closed
    or SpillFile.read failed _
    or Hub.stall called

  // The clock is read once before the write, and at most once after it.
  claim before Process.write(_, _) { allowed is none or Clock.monotonic.calls.size == 1 }
  claim Clock.monotonic.calls.size <= 2

  // A reader only stalls if its time was up before a write, and its pipe took none of that.
  claim before Hub.stall(_, reader, at) {
    reader == index
      and Process.write returned some(0)
      and Clock.monotonic.calls.size == 1
      and Clock.monotonic returned at
      and (old self).is_out_of_time(index, at)
  }

  // It then always does.
  claim if Process.write returned some(0) and @hub.seats[index].is_up() {
    every Clock.monotonic returned now { not (old self).is_out_of_time(index, now) }
  }

  // The time runs just while there's something to write, and starts afresh if the pipe takes any.
  claim if allowed is not none
      and @hub.seats[index].is_up()
      and @jobs[index] is :started(_, :running(noted)) {
    (noted is none) == @hub.pending(index).is_empty()
      and if noted is some(since) {
        if (old @jobs[index]).stuck_since() is some(earlier)
            and @sent_to(index) == (old self).sent_to(index) {
          since == earlier
        } else {
          Clock.monotonic.calls.size == 2 and last Clock.monotonic returned since
        }
      }
  }

  stall_time = @hub.seats[index].reader.terms.stall_time else return @feed(index)
  written = @hub.seats[index].reader.written_bytes()
  tried_at = Clock.monotonic()
  @feed(index)

  :started(_, :running(stuck_since)) = edit @jobs[index] else return
  if @hub.pending(index).is_empty() {
    stuck_since = none
  } else if stuck_since is some(since) and @hub.seats[index].reader.written_bytes() == written {
    if tried_at - since < stall_time { return }
    @hub.stall(index, tried_at)
    if @hub.seats[index].awaits_restart() { @notices.add_stall(@hub.seats[index]) }
  } else {
    stuck_since = Clock.monotonic()
  }
}

// Writes to a reader just once, so that one with a long way to catch up can't starve the rest.
fn Relay.feed(edit self, index: Size) {
  require index < @jobs.size
  claim @hub.changes_one_seat_or_stops(old @hub, index) and @hub.completes_nobody(old @hub)

  // What counts as sent is just what the pipe took, and a reader that refuses it has failed.
  claim Process.write.calls.size <= 1
  claim Process.write called or @sent_to(index) == (old self).sent_to(index)
  claim every Process.write(_, bytes) returned taken {
    @sent_to(index) == (old self).sent_to(index) + bytes[..taken else 0]
      and (taken is not none or @hub.seats[index].status is not :active)
  }

  // What the pipe refuses is still there to write, and the time to stall is left as it was.
  claim if Process.write returned some(0) and @hub.seats[index].is_up() {
    @jobs[index] is :started(_, :running(_)) and not @hub.pending(index).is_empty()
  }

  claim @jobs[index].stuck_since() == (old @jobs[index]).stuck_since()

  // It only fails here if it has closed its input, or its bytes can't be read back.
  claim @hub.seats[index].status == old @hub.seats[index].status
    or Net.write_some returned :closed
    or SpillFile.read failed _

  // A reader is only shown the end of its input once it has had all that it's due.
  claim before Process.close_input(_) { last Hub.has_sent_all(_, index) returned true }

  if edit @jobs[index] is :started(process, :running(_)) {
    @hub.refill(index)
    if not @hub.pending(index).is_empty() {
      count = process.write(@hub.pending(index)) else return @hub.fail_reader(index, :quit)
      @hub.mark_sent(index, count)
      @hub.refill(index)
    }

    if @hub.has_sent_all(index) { process.close_input() }
  }
}

fn Relay.cut_off_failed(edit self) {
  claim @hub.stop == old @hub.stop and @hub.backlog.has_same_stream(old @hub.backlog)
  claim identical(@hub, old @hub) or (old @hub).is_draining()
  claim every index, job in @jobs {
    if @hub.must_cut_off(index) and job is :started(process, :running(_)) {
      not process.is_left_alone()
    }
  }

  // If a reader has failed or is down, what its shell has left running is cut off, though not in
  // the middle of a check.
  claim every index, job in @jobs {
    if not @hub.seats[index].is_up()
        and job is :started(process, :exited(_) | :checked(_) | :clearing(_)) {
      not process.is_left_alone()
    }
  }

  now = Clock.monotonic()
  is_overdue = @drain.enforce(edit @hub, now)
  for index, edit job in @jobs {
    :started(process, phase) = edit job else continue
    is_due = match phase {
      :running(_) => is_overdue or @hub.must_cut_off(index)
      :exited(_) | :checked(_) | :clearing(_) => not @hub.seats[index].is_up()
      :checking(_) => false  // A keeper would hold the pipe that the check is reading to its end.
    }

    if is_due { process.cut_off(@orphans, now) }
  }
}

// Waits until a pipe has room, a command ends, a deadline passes or input arrives.
fn Relay.wait(edit self) {
  proved require @admitted == @inbox.size or @hub.is_held_up()
  claim @hub.stop == old @hub.stop or is_founded(@hub.stop)
  claim if @hub.stop is none { identical(@hub.seats, old @hub.seats) }

  // While any reader wants more, the input is read, unless one that may hold it up is far behind.
  claim if not old @hub.backlog.has_ended and not (old @hub).is_held_up() {
    Stdin.read called or every seat in old @hub.seats { seat.status is not :active }
  }

  // Every byte that's read joins the stream, and no other does.
  claim Stdin.read.calls.size <= 1
  claim every Stdin.read returned answer {
    if answer is :ok(bytes) { @input() == (old self).input() + bytes }
  }

  claim Stdin.read returned :ok(_) or @input() == (old self).input()
  claim @input().starts_with((old self).input())
  claim @hub.backlog.has_ended == (old @hub.backlog.has_ended or Stdin.read returned :closed)

  @has_waited = true
  now = Clock.monotonic()
  var awaited = List<exec.Awaited>(), timeout = @orphans.looked_at + reap_interval - now
  if @notices.awaited() is some(room) { awaited.push(room) }
  for index, job in @jobs {
    if job is :waiting(_, until) {
      due = if @hub.seats[index].status is :active { until } else { now }
      timeout = min(timeout, min(due, @drain.deadline else due) - now)
    }

    :started(process, phase) = job else continue
    if @awaits_input(index) { continue }
    if phase is :running(stuck_since) {
      awaited.append(process.awaited(has_pending: not @hub.pending(index).is_empty()))
      if stuck_since is some(since) and @hub.seats[index].reader.terms.stall_time is some(time) {
        timeout = min(timeout, since + time - now)
      }
    }

    if process.deadline(@drain.deadline, now) is some(deadline) {
      timeout = min(timeout, deadline - now)
    }
  }

  if @admitted < @inbox.size or not @hub.wants_input() { return wait_for_any(awaited, timeout) }

  (_, input) = tasks.race(() => wait_for_any(awaited, timeout), () => Stdin.read(batch_bytes))
  match take input {
    :ok(bytes) => {
      @inbox = bytes
      @admitted = 0
    }
    :closed => @hub.end_input()
    :failed(reason) => @hub.stop_run(:input_failed("{reason}"))
    :malformed => @hub.stop_run(:input_failed("the read broke"))
    :timed_out | :canceled => {}
  }
}
