// The event loop, which moves bytes from standard input through the hub to the readers' commands.
// What it does at each turn is in its parts.
part relay/jobs, relay/feeding, relay/stall_clock, relay/exits

import exec
import net
import tasks
import unix { ProcessControl }
import ./account { Account, Outcome }
import ./backlog { Backlog }
import ./count { Count }
import ./drain { Drain }
import ./ending { Ending, ending_of }
import ./events { wait_for_any }
import ./hub { Hub, Stop }
import ./notices { Notices }
import ./orphans { Orphans, look_interval, reap_interval }
import ./policy { Request, Terms }
import ./probe { Probe }
import ./process { Process, StartFailure }
import ./reader { batch_bytes }
import ./seat { Seat }
import ./spill_file { SpillFile }

type Relay {
  hub: Hub,
  commands: List<Text>,
  jobs: List<Job>,
  // The bytes that have been read from the input, and how many of them the hub has admitted.
  inbox: List<u8> = [],
  admitted: Size = 0,
  drain: Drain,
  orphans: Orphans,
  notices: Notices = Notices.new(),
}
  // Each reader has a job. Until it finishes, fails, crashes or stalls, none of its commands is cut
  // off, and its shell runs unless the input has ended or is to decide.
  claim @jobs.size == @hub.seats.size and every index, seat in @hub.seats {
    if seat.is_up() {
      match @jobs[index] {
        :started(process, :running(_)) => process.is_left_alone()
        :started(process, :after_exit(_, step)) => process.is_left_alone()
          and step is not :clearing(_)
          and (seat.is_undecided()
            or (@hub.backlog.has_ended and seat.reader.is_caught_up(@hub.backlog)))
        :waiting(_, _) | :ended(_) => false
      }
    }
  }

  // One that has crashed or stalled is on its way to a new start.
  claim every index, job in @jobs {
    if @hub.seats[index].awaits_restart() {
      match job {
        :started(_, :running(_)) => @hub.seats[index].setback is some(:stall(_))
        :started(_, :after_exit(_, :clearing(none))) | :ended(_) => false
        :started(_, :after_exit(ending, _)) | :waiting(ending, _) =>
          may_restart(@hub.seats[index], ending)
      }
    }
  }

  // Only a crash or a stall leads to a new start, and that hasn't been sent anything yet.
  claim every index, job in @jobs {
    if job is :waiting(ending, _) {
      may_restart(@hub.seats[index], ending) and @hub.seats[index].reader.written_bytes() == 0
    }
  }

  claim every job in @jobs {
    if job is :started(process, :after_exit(_, _)) { process.has_exited() }
  }

  // Nothing is cut off for a reader that took the whole stream.
  claim every index, job in @jobs {
    if @hub.seats[index].status.took_whole_stream() { job is :ended(_) }
  }

  // A complete reader's command exited with 0, and its pipe was found empty.
  claim every index, job in @jobs {
    if @hub.seats[index].status is :complete {
      job is :ended(Outcome { ending: some(:exited(0)), unread: some([]) })
    }
  }

  // The time to drain only runs for optional readers.
  claim if @drain.deadline is not none { @hub.is_draining() }
  claim @admitted <= @inbox.size and if @hub.backlog.has_ended { @admitted == @inbox.size }
  claim every method { @hub.comes_after(old @hub) }

// All that has been read from the input.
spec fn Relay.input(self) -> [u8] { @hub.backlog.memory.stream + @inbox[@admitted..] }

// Whether a stop that's blamed on the input or a signal really came from there.
spec fn is_founded(stop: Stop?) -> Bool {
  (stop is not some(:input_failed(_)) or Stdin.read returned :failed(_) | :malformed)
    and (stop is not some(:interrupted) or is_interrupted returned true)
}

// Copies standard input to the readers, until all of their commands have ended. If the task is
// canceled, it cuts them off, and still gives an account.
pub fn run(requests: [Request], take backlog: Backlog, drain_time: Duration?) -> Account {
  proved require not backlog.has_ended

  // Every reader is in the account, and has finished or failed.
  claim result.entries.size == requests.size and every index, entry in result.entries {
    entry.terms == requests[index].terms and entry.status is not :active
  }

  // An optional reader never stops the run. That takes a signal, a failed read of the input or an
  // essential reader's own failure.
  claim is_founded(result.stop) and result.explains_stop()

  // Nobody is complete unless the input really ended.
  claim not result.has_input_ended or Stdin.read returned :closed
  claim every entry in result.entries {
    if entry.status is :complete { result.has_input_ended and entry.has_ended_well() }
  }

  // Nothing goes around the claims on reading the input, feeding a reader and closing its input.
  claim never uses Stdin except [Relay.wait]
  claim never uses Hub.end_input except [Relay.wait]
  claim never uses Hub.admit except [Relay.pump]
  claim never uses Hub.drop_undecided except [Relay.pump]
  claim never uses Relay.feed except [Relay.feed_and_watch]
  claim never uses Hub.stall except [Relay.feed_and_watch]
  claim never uses Process.write except [Relay.feed]
  claim never uses Hub.mark_sent except [Relay.feed]
  claim never uses Process.close_input except [Relay.feed]
  claim never uses Probe.start except [Relay.start_probe]
  claim never uses Count.start except [Relay.start_count]
  claim never uses Process.start except [Relay.start, Relay.restart]
  claim never uses Hub.rewind except [Relay.clear]

  // A command may answer a pause by stopping itself, so what's kept gets no signal at all. Only a
  // cut-off sends any.
  claim never uses ProcessControl except [Process.cut_off]
  claim never uses Exec.signal except [Process.cut_off]

  var relay = Relay.start(requests, backlog, drain_time)
  relay.run()
  if not relay.is_done() { relay.wind_down() }
  relay.notices.print_rest()
  relay.account()
}

fn Relay.start(requests: [Request], take backlog: Backlog, drain_time: Duration?) -> Relay {
  proved require not backlog.has_ended
  claim not result.hub.backlog.has_ended
  claim result.hub.stop is none | some(:essential_failed(_))
  claim result.hub.seats.size == requests.size
    and every index, seat in result.hub.seats { seat.reader.terms == requests[index].terms }

  orphans = Orphans.adopt(Clock.monotonic())
  var hub = Hub.new(requests.map(request => request.terms), backlog), jobs = List<Job>()
  for index, request in requests {
    invariant jobs.size == index and hub.seats.size == requests.size
    invariant every other, job in jobs {
      if hub.seats[other].status is :active {
        job is :started(process, :running(_)) and process.is_left_alone()
      }
    }

    invariant every seat in hub.seats {
      not seat.status.took_whole_stream() and seat.setback is none
    }

    jobs.push(start_job(edit hub, index, request.command))
  }

  commands = requests.map(request => request.command)
  Relay { hub, commands, jobs, drain: Drain.new(drain_time), orphans }
}

fn Relay.is_done(self) -> Bool { @jobs.all(job => job is :ended(_)) }

// A signal cancels this task, but only when it lets the others run.
fn is_interrupted() -> Bool { not tasks.yield_now() }

fn Relay.run(edit self) {
  claim @is_done() or is_interrupted returned true
  claim @input().starts_with((old self).input())
  claim @hub.backlog.has_ended == old @hub.backlog.has_ended or Stdin.read returned :closed
  claim @hub.stop == old @hub.stop or is_founded(@hub.stop)

  // A print would hold every reader up for as long as nobody read it.
  claim never uses Log
  claim never uses Stdout

  // So would a wait for any one pipe, timer or child. The loop waits for all of them together.
  claim never uses Net except [Net.peek, Net.read_some, Net.write_some, Net.close, Relay.wait]
  claim never uses tasks except [is_interrupted, exec.start, Relay.wait]
  claim never uses Exec.wait except [ending_of, Relay.wait]

  if is_interrupted() { return }
  @reap_before_first_read()
  loop {
    // No result is ever taken back.
    invariant @hub.comes_after(old @hub)

    // Nor is any input.
    invariant @input().starts_with((old self).input())
    invariant @hub.stop == old @hub.stop or is_founded(@hub.stop)

    spec input = @input()
    @follow_exits()
    @pump()
    if @is_done() { return }
    @cut_off_failed()
    @notices.print_new(@hub)

    // Only the wait touches the input.
    prove @input() == input
    @wait()

    // It only adds to it.
    prove @input().starts_with(input)
    if is_interrupted() { return }
    for index in 0..@jobs.size { @reap(index) }
  }
}

// Cuts every reader off after a signal, and waits until their commands have ended.
fn Relay.wind_down(edit self) {
  claim @hub.stop == (old @hub.stop else :interrupted)
  claim @hub.backlog.has_ended == old @hub.backlog.has_ended or Stdin.read returned :closed

  @hub.stop_run(:interrupted)
  tasks.uncanceled(forever, () => @run())
}

fn Relay.account(self) -> Account {
  claim result.stop == @hub.stop and result.explains_stop()
  claim result.has_input_ended == @hub.backlog.has_ended
  claim result.entries.size == @hub.seats.size and every index, entry in result.entries {
    entry.terms == @hub.seats[index].reader.terms and entry.status is not :active
  }

  claim every entry in result.entries {
    if entry.status is :complete { result.has_input_ended and entry.has_ended_well() }
  }

  outcomes = @jobs.map(job => {
    :ended(outcome) = job else panic("the loop runs until every command has ended")
    outcome
  })

  Account.of(@hub, outcomes)
}

// Waits until a pipe has room, a command ends, a deadline passes or input arrives.
fn Relay.wait(edit self) {
  proved require @admitted == @inbox.size or @hub.is_held_up()
  claim @hub.stop == old @hub.stop or is_founded(@hub.stop)
  claim if @hub.stop is none { identical(@hub.seats, old @hub.seats) }

  // While any reader wants more, the input is read, unless one that may hold it up is far behind.
  claim if not old @hub.backlog.has_ended and not (old @hub).is_held_up() {
    Stdin.read called or every seat in old @hub.seats { seat.status is not :active }
  }

  // Every byte that's read joins the stream, and no other does.
  claim Stdin.read.calls.size <= 1
  claim every Stdin.read returned answer {
    if answer is :ok(bytes) { @input() == (old self).input() + bytes }
  }

  claim Stdin.read returned :ok(_) or @input() == (old self).input()
  claim @input().starts_with((old self).input())
  claim @hub.backlog.has_ended == (old @hub.backlog.has_ended or Stdin.read returned :closed)

  now = Clock.monotonic()
  var awaited = List<exec.Awaited>(), timeout = @orphans.looked_at + reap_interval - now
  if @notices.awaited() is some(room) { awaited.push(room) }
  for index, job in @jobs {
    if job is :started(process, :running(_)) {
      awaited.append(process.awaited(has_pending: not @hub.pending(index).is_empty()))
    }

    if @deadline_of(index, now) is some(deadline) { timeout = min(timeout, deadline - now) }
  }

  if @admitted < @inbox.size or not @hub.wants_input() { return wait_for_any(awaited, timeout) }

  (_, input) = tasks.race(() => wait_for_any(awaited, timeout), () => Stdin.read(batch_bytes))
  match take input {
    :ok(bytes) => {
      @inbox = bytes
      @admitted = 0
    }
    :closed => @hub.end_input()
    :failed(reason) => @hub.stop_run(:input_failed("{reason}"))
    :malformed => @hub.stop_run(:input_failed("the read broke"))
    :timed_out | :canceled => {}
  }
}
