// The event loop, which moves bytes from standard input through the hub to the readers' commands.
import exec
import net
import tasks
import ./account { Account, Outcome }
import ./backlog { Backlog }
import ./hub { Hub }
import ./notices { Notices }
import ./policy { Terms }
import ./process { Process, StartFailure }
import ./reader { batch_bytes }

// A reader as the user asked for it. Its command is a line for the shell.
pub data Request { terms: Terms, command: Text }

type Job = running(Process) | ended(Outcome)

type Relay {
  hub: Hub,
  jobs: List<Job> = [],  // There's one for each of the hub's seats.
  // The bytes that have been read from the input, and how many of them the hub has admitted.
  inbox: List<u8> = [],
  admitted: Size = 0,
  drain_time: Duration?,
  drain_deadline: MonotonicTime? = none,
  notices: Notices = Notices.new(),
}

// Copies standard input to the readers, until all of their commands have ended. If the task is
// canceled, it cuts them off, and still gives an account.
pub fn run(requests: [Request], take backlog: Backlog, drain_time: Duration?) -> Account {
  var relay = Relay { hub: Hub.new(requests.map(request => request.terms), backlog), drain_time }
  for request in requests { relay.start(request) }
  relay.run()
  if not relay.is_done() {
    relay.hub.stop_run(:interrupted)
    tasks.uncanceled(forever, () => relay.run())
  }

  outcomes = relay.jobs.map(job => {
    :ended(outcome) = job else panic("the loop runs until every command has ended")
    outcome
  })

  Account.of(relay.hub, outcomes)
}

fn Relay.start(edit self, request: Request) {
  // An optional reader that blocks would hold everyone up if it closed its input unnoticed.
  notices_close = request.terms.policy is :block and not request.terms.is_essential
  started = Process.start(request.command, notices_close) catch StartFailure(failure) {
    @hub.fail_reader(@jobs.size, :not_started(failure.reason))
    return @jobs.push(:ended(Outcome {}))
  }

  @jobs.push(:running(started))
}

fn Relay.is_done(self) -> Bool { @jobs.all(job => job is :ended(_)) }

fn Relay.run(edit self) {
  while tasks.yield_now() {
    for index in 0..@jobs.size { @reap(index) }
    @pump()
    if @is_done() { return }
    @cut_off_failed()
    @notices.print_new(@hub)
    @wait()
  }
}

fn Relay.reap(edit self, index: Size) {
  :running(process) = edit @jobs[index] else return
  written = @hub.seats[index].reader.outbox.sent_bytes
  outcome = process.reap(written) else return
  @jobs[index] = :ended(outcome)
  unread = outcome.unread else return @hub.fail_reader(index, :unchecked)
  @hub.finish(index, outcome.ending == :exited(0), left_unread: not unread.is_empty())
}

// Feeds the readers and admits input, until the inbox is empty or a reader holds it up.
fn Relay.pump(edit self) {
  loop {
    for index in 0..@jobs.size { @feed(index) }
    if @admitted == @inbox.size { return }
    count = @hub.admit(@inbox[@admitted..])
    if count == 0 { return }
    @admitted += count
  }
}

// Writes to a reader just once, so that one with a long way to catch up can't starve the rest.
fn Relay.feed(edit self, index: Size) {
  // A reader is only shown the end of its input once it has had all that it's due.
  claim before Process.close_input(_) { last Hub.is_drained(_, index) returned true }

  if edit @jobs[index] is :running(process) {
    @hub.refill(index)
    if not @hub.pending(index).is_empty() {
      count = process.write(@hub.pending(index)) else return @hub.fail_reader(index, :quit)
      @hub.mark_sent(index, count)
      @hub.refill(index)
    }

    if @hub.is_drained(index) { process.close_input() }
  }
}

fn Relay.cut_off_failed(edit self) {
  now = Clock.monotonic()
  if @drain_deadline is none and @hub.is_draining() and @drain_time is some(time) {
    @drain_deadline = now + time
  }

  is_overdue = @drain_deadline is some(deadline) and now >= deadline
  for index, edit job in @jobs {
    if is_overdue { @hub.fail_reader(index, :too_slow) }
    if edit job is :running(process) and (is_overdue or @hub.must_cut_off(index)) {
      process.cut_off(now)
    }
  }
}

// Waits until a pipe has room, a command ends, a deadline passes or input arrives.
fn Relay.wait(edit self) {
  var awaited = List<exec.Awaited>(), timeout = forever
  now = Clock.monotonic()
  for index, job in @jobs {
    :running(process) = job else continue
    awaited.append(process.awaited(has_pending: not @hub.pending(index).is_empty()))
    if process.deadline(@drain_deadline, now) is some(deadline) {
      timeout = min(timeout, deadline - now)
    }
  }

  if @admitted < @inbox.size or not @hub.wants_input() { return wait_for_any(awaited, timeout) }

  (_, input) = tasks.race(() => wait_for_any(awaited, timeout), () => Stdin.read(batch_bytes))
  match take input {
    :ok(bytes) => {
      @inbox = bytes
      @admitted = 0
    }
    :closed => @hub.end_input()
    :failed(reason) => @hub.stop_run(:input_failed("{reason}"))
    :malformed => @hub.stop_run(:input_failed("the read broke"))
    :timed_out | :canceled => {}
  }
}

fn wait_for_any(awaited: [exec.Awaited], timeout: Duration) {
  tasks.limit_waits(timeout, () => {
    match Exec.wait_for_any(awaited) {
      :ready(indexes) => if not indexes.all(index => is_false_alarm(awaited[index])) { return }
      :unknown => {}
      else => return
    }

    // The system can't wait for all of these at once, so each gets a task.
    tasks.each_index(awaited.size, index => {
      match awaited[index] {
        :child(child) => _ = Exec.wait_without_reaping(child)
        :readable(pipe) => _ = Net.wait_for_any([pipe], [])
        :writable(pipe) => _ = Net.wait_for_any([], [pipe])
      }

      tasks.cancel_siblings()
    })
  })
}

// A command that has ever been paused is reported as ready from then on.
fn is_false_alarm(ready: exec.Awaited) -> Bool {
  ready is :child(child) and not Exec.has_ended(child)
}
