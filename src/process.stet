// A reader's command, and the pipe to its standard input.
import exec
import net
import ./account { Ending, Outcome }
import ./records { Tally, count_delimiters }

// How long a command has to exit, between SIGTERM and SIGKILL.
pub const grace = 5s

pub type Process {
  child: exec.Child,
  input: net.Conn?,
  // Our own copy of the pipe's reading end, from which we learn what the command left unread.
  witness: net.Conn?,
  stage: Stage = :running,
}

type Stage = running | terminating(kill_at: MonotonicTime) | killed

pub data StartFailure { reason: Text }

// Starts a shell line. If it `counts_unread`, writes don't notice that the command has closed its
// input, since the pipe still has a reader.
pub fn Process.start(command: Str, counts_unread: Bool) -> Process {
  (reading_end, writing_end) = match Exec.pipe() {
    :ok(reading, writing) => (reading, writing)
    :failed(reason) => fail StartFailure { reason: "{reason}" }
  }

  options = exec.Start {
    input: :conn(reading_end.id()),
    output: :inherit,
    error: :inherit,
    // Cutting a reader off has to end its whole pipeline, and not just the shell.
    group: :tree_until_exit,
    input_permit: exec.any_input(),
  }

  child = match exec.start(exec.any_shell("/bin/sh", command), options) {
    :started(started) => started
    :not_runnable => fail StartFailure { reason: "the shell can't be run" }
    :failed(reason) => fail StartFailure { reason: "{reason}" }
  }

  Process { child, input: writing_end, witness: if counts_unread { reading_end } else { none } }
}

// Writes as much as the pipe has room for, and returns how much that was. Returns none if the
// command has closed its input.
pub fn Process.write(self, bytes: [u8]) -> Size? {
  input = @input else panic("nothing is written after the end of the input")
  match Net.write_some(input, bytes) {
    :sent(count) => count
    :closed => none
    :secured => panic("a pipe doesn't use TLS")
  }
}

// Shows the command the end of its input.
pub fn Process.close_input(edit self) { @input = none }

// Asks the command to exit, and kills it if it's called again once the grace period is over. The
// input stays open, so that the command can't mistake this for the end of the stream.
pub fn Process.cut_off(edit self, now: MonotonicTime) {
  // A signal fails only if the command is gone or isn't ours to signal, and then we can only wait.
  match @stage {
    :running => {
      _ = Exec.signal(@child, :term, true)
      @stage = :terminating(now + grace)
    }
    :terminating(kill_at) if now >= kill_at => {
      _ = Exec.signal(@child, :kill, true)
      @stage = :killed
    }
    :terminating(_) | :killed => {}
  }
}

// Returns when `cut_off` next has something to do, if the first call is due at `cut_off_at`.
pub fn Process.deadline(self, cut_off_at: MonotonicTime?) -> MonotonicTime? {
  match @stage {
    :running => cut_off_at
    :terminating(kill_at) => kill_at
    :killed => none
  }
}

// Returns what to wait for: the command's exit and, if there's something to write, room for it.
pub fn Process.awaited(self, has_pending: Bool) -> List<exec.Awaited> {
  var awaited: List<exec.Awaited> = [:child(@child.id())]
  if has_pending and @input is some(input) { awaited.push(:writable(input.id())) }
  awaited
}

// Returns how the command ended, or none if it's still running. `written` is how many bytes went
// into its pipe.
pub fn Process.reap(self, written: Size, delimiter: u8) -> Outcome? {
  if not Exec.has_ended(@child) { return none }
  ending: Ending = match exec.wait_for_end(@child) {
    :exited(code) => :exited(code)
    :killed(signal) => :killed(signal)
    :timed_out => return none  // This task was canceled, and the status is left for next time.
    :gone => panic("a command is only reaped once")
  }

  var unread = List<u8>()
  if @witness is some(pipe) {
    while Net.read_some(pipe, edit unread, written - unread.size) is :ok(count) and count > 0 {}
  }

  Outcome {
    ending,
    unread: Tally { bytes: unread.size, records: count_delimiters(unread, delimiter) },
  }
}
