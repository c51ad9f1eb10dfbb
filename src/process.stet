// A reader's command, and the pipe to its standard input.
import exec
import net
import ./count { Count }
import ./ending { Ending, ending_of }
import ./family { Family }
import ./holder { PipelineHolder }
import ./orphans { Orphans, look_interval }
import ./pipe_access { PipeAccess }
import ./probe { Probe }
import ./proxy { Proxy }

// How long a command has to exit, between SIGTERM and SIGKILL.
const grace = 5s

// How long to try to pause a reader and hold its pipes, which usually takes milliseconds. No event
// tells of that work, so it's polled.
const pause_limit = 5s
const poll_interval = 1ms

// How long to wait after SIGKILL for what a shell left behind, since some may be out of reach.
const kill_limit = 2s

pub const max_cut_off_time = pause_limit + grace + pause_limit

pub type Process {
  child: exec.Child,
  input: net.Conn?,
  access: PipeAccess,
  family: Family,
  holder: PipelineHolder? = none,
  stage: Stage = :running,
}
  // A holder is only started for processes that were found and paused, and for all of those. It
  // then stays for as long as they may run.
  claim match @stage {
    :running | :pausing(_) => @holder is none
    :holding(_) => not @family.paused_ids().is_empty()
      and (if @holder is some(holder) { holder.pids == @family.paused_ids() })
    :signaling(_) | :terminating(_) | :killing(_) => @holder is not none
    :killed(_) => true
    :gone => @holder is none and @family.is_orphaned
  }

// The steps of a cut-off, each with the time at which it's over at the latest.
type Stage =
  | running
  | pausing(until: MonotonicTime)      // The commands are paused, so that they make no new pipes.
  | holding(until: MonotonicTime)      // The holder takes hold of the pipes that they have.
  | signaling(until: MonotonicTime)    // SIGTERM is on its way to them.
  | terminating(until: MonotonicTime)  // They run again, and may tidy up.
  | killing(until: MonotonicTime)      // They're paused, so that none sees another die.
  | killed(until: MonotonicTime)
  | gone  // The shell has ended, and nothing within reach is left.

// Whether the command hasn't begun to be cut off.
pub spec fn Process.is_left_alone(self) -> Bool { @stage is :running }

pub spec fn Process.has_exited(self) -> Bool { @family.is_orphaned }

pub spec fn Process.is_gone(self) -> Bool { @stage is :gone }

pub fn Process.is_being_cut_off(self) -> Bool { @stage is not :running }

pub data StartFailure { reason: Text }

// Starts a shell line. Writes only notice that the command has closed its input if it
// `notices_close`, which takes one more process.
pub fn Process.start(command: Str, notices_close: Bool, settings: [exec.EnvVar] = []) -> Process {
  claim if succeeds { result.is_left_alone() }

  (reading_end, writing_end) = match Exec.pipe() {
    :ok(reading, writing) => (reading, writing)
    :failed(reason) => fail StartFailure { reason: "{reason}" }
  }

  options = exec.Start {
    input: :conn(reading_end.id()),
    output: :inherit,
    error: :inherit,
    // Cutting a reader off has to end its whole pipeline, and not just the shell.
    group: :tree_until_exit,
    settings,
    input_permit: exec.any_input(),
  }

  access: PipeAccess = if notices_close {
    :by_proxy(Proxy.start(writing_end) else fail StartFailure { reason: "its helper can't be run" })
  } else {
    :direct(reading_end)
  }

  child = match exec.start(exec.any_shell("/bin/sh", command), options) {
    :started(started) => started
    :not_runnable => fail StartFailure { reason: "the shell can't be run" }
    :failed(reason) => fail StartFailure { reason: "{reason}" }
  }

  family = Family.of(Exec.pid(child))
  Process { child, input: writing_end, access, family }
}

// Writes as much as the pipe has room for, and returns how much that was. Returns none if the
// command has closed its input.
pub fn Process.write(self, bytes: [u8]) -> Size? {
  claim before Net.write_some(_, data) { data == bytes and Net.write_some never called }
  claim if result is some(count) { Net.write_some returned :sent(count) }

  input = @input else panic("nothing is written after the end of the input")
  match Net.write_some(input, bytes) {
    :sent(count) => count
    :closed => none
    :secured => panic("a pipe doesn't use TLS")
  }
}

// Shows the command the end of its input.
pub fn Process.close_input(edit self) {
  if @input.take() is not none { @access.stop_writing() }
}

// SIGTERM is only sent once some processes are paused, and the holder of just those has answered.
spec fn Process.may_terminate(self) -> Bool {
  paused = @family.paused_ids()
  @stage is :holding(_)
    and not paused.is_empty()
    and any PipelineHolder.has_just_answered(holder) returned true { holder.pids == paused }
}

// Takes the next step towards ending the command, and never waits. Its input and the pipes inside
// it stay open, so that no part of it can mistake this for the end of the stream.
pub fn Process.cut_off(edit self, orphans: Orphans, now: MonotonicTime) {
  claim before Family.terminate(_) { (old self).may_terminate() }
  claim before Exec.signal(_, kind, _) {
    kind == :kill or (kind == :term and (old self).may_terminate())
  }

  claim if @stage is :holding(_) { old @stage is :holding(_) or Family.pause returned true }

  // Paused processes only run again after SIGTERM.
  claim before Family.release(_, kind) { kind == :kill or old @stage is :signaling(_) }
  claim if @stage is :signaling(_) {
    old @stage is :signaling(_) or Exec.signal(kind: :term) called or Family.terminate called
  }

  // They then have the whole grace to tidy up.
  claim if old @stage is :signaling(_) {
    @stage is :signaling(_) or @stage == :terminating(now + grace)
  }

  claim if old @stage is :terminating(until) and now < until {
    @stage == old @stage
      and Exec.signal never called
      and ProcessControl.signal_exact never called
      and ProcessControl.signal_group never called
  }

  claim not @is_left_alone() and @has_exited() == (old self).has_exited()

  // The command's own input stays open.
  claim (@input is none) == (old @input is none)
  claim never uses PipeAccess.stop_writing

  // A signal fails only if the command is gone or isn't ours to signal, and then we can only wait.
  // A look at /proc that fails is tried again at the next call.
  match @stage {
    :running => @stage = :pausing(now + pause_limit)
    // With its pipes not held, it's safer for the command not to run again.
    :pausing(until) | :holding(until) if now >= until => @kill(now)
    :pausing(until) => if (@family.pause(orphans) catch _ { false }) { @stage = :holding(until) }
    :holding(until) => if @holds_pipes() {
      if @family.is_orphaned { @family.terminate() } else { _ = Exec.signal(@child, :term, true) }
      @stage = :signaling(until)
    }
    :signaling(until) => if now >= until or (@family.has_been_told() catch _ { false }) {
      @family.release(:cont)
      @stage = :terminating(now + grace)
    }
    :terminating(until) => if now >= until { @stage = :killing(now + pause_limit) }
    :killing(until) => if now >= until or (@family.pause(orphans) catch _ { false }) { @kill(now) }
    :killed(_) | :gone => {}
  }
}

// Starts the holder if it has to, and returns whether the paused commands' pipes are held.
fn Process.holds_pipes(edit self) -> Bool {
  proved require @stage is :holding(_)

  if @holder is none { @holder = PipelineHolder.start(@family.paused_ids()) }
  @holder is some(holder) and holder.has_just_answered()
}

fn Process.kill(edit self, now: MonotonicTime) {
  @family.release(:kill)
  if not @family.is_orphaned { _ = Exec.signal(@child, :kill, true) }
  @stage = :killed(now + kill_limit)
}

// Returns when there's next something to do, if a cut-off is due to start at `cut_off_at`.
pub fn Process.deadline(self, cut_off_at: MonotonicTime?, now: MonotonicTime) -> MonotonicTime? {
  match @stage {
    :running => if @family.is_orphaned { now + poll_interval } else { cut_off_at }
    :pausing(_) | :holding(_) | :signaling(_) | :killing(_) | :gone => now + poll_interval
    :terminating(_) | :killed(_) if @family.is_orphaned => now + look_interval
    :terminating(until) => until
    :killed(_) => none
  }
}

// Returns what to wait for: the command's exit and, if there's something to write, room for it.
pub fn Process.awaited(self, has_pending: Bool) -> List<exec.Awaited> {
  var awaited: List<exec.Awaited> = [:child(@child.id())]
  if has_pending and @input is some(input) { awaited.push(:writable(input.id())) }
  awaited
}

// Returns how the shell ended, or none if it's still running.
pub fn Process.reap(edit self, now: MonotonicTime) -> Ending? {
  claim ending_of returned _ and every ending_of returned ending { ending == result }
  claim @is_left_alone() == (old self).is_left_alone() and (result is none or @has_exited())

  ending = try ending_of(@child)
  @family.mark_orphaned()

  // If it exited by itself just as it was being paused, the others may have been missed.
  if @stage is :holding(_) | :signaling(_) {
    @holder = none
    @stage = :pausing(now + pause_limit)
  }

  ending
}

// Whether a cut-off has paused the commands, and nothing more was to be written to their pipe.
pub fn Process.is_paused_at_end(self) -> Bool {
  @input is none and @stage is :holding(_) and @holder is none
}

// Returns whether all that the shell left running has gone, or has been given up on after SIGKILL.
// If so, it lets go of the pipes that were held.
pub fn Process.has_gone(edit self, orphans: Orphans, now: MonotonicTime) -> Bool {
  proved require @has_exited()
  claim @has_exited() and result == @is_gone()
  claim if result {
    (old self).is_gone()
      or Family.has_gone returned true
      or (old @stage is :killed(until) and now >= until)
  }

  if @family.has_gone(orphans) or (@stage is :killed(until) and now >= until) {
    @holder = none
    @stage = :gone
  }

  @stage is :gone
}

// Whether the shell may have left something running.
pub fn Process.has_leftovers(self, orphans: Orphans) -> Bool {
  proved require @has_exited()
  claim result or Family.has_gone returned true

  not @family.has_gone(orphans)
}

// Starts to check the pipe, and leaves it as open as it was.
pub fn Process.start_probe(self, written: Size, now: MonotonicTime) -> Probe {
  proved require @has_exited()

  Probe.start(@access, written, now)
}

// Closes the pipe and starts to empty it, so a command that read from it now would see it end.
pub fn Process.start_count(edit self, written: Size, now: MonotonicTime) -> Count {
  proved require @has_exited()

  @input = none
  Count.start(@access, written, now)
}
