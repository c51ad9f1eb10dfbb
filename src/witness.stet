// Tells what a command has left unread in its pipe.
import exec
import net
import ./account { Outcome }
import ./ending { Ending, ending_of }

// While anyone has a pipe's reading end, a write can't notice that the command has closed its
// input. So the helper holds the writing end, on descriptor 3, and swaps it for a reading end once
// there's nothing more to write. As in the keeper, it takes a shell to follow that link.
const script = """
  read -r _
  exec 4</proc/self/fd/3 3>&-
  read -r _
  PATH=/usr/bin:/bin:$PATH
  exec cat <&4
  """

// How long to wait for the helper's answer, which usually takes a millisecond.
const answer_limit = 5s

pub type Witness = reading_end(net.Conn) | helper(exec.Child)

// Returns a witness that lets writes notice a closed input, or none if it can't be started.
pub fn Witness.start_helper(writing_end: net.Conn) -> Witness? {
  options = exec.Start {
    input: :pipe,
    output: :pipe,
    extra_fds: [writing_end.id()],
    group: :new_session,  // It has to outlast a Ctrl-C.
    settings: [exec.unset("*")],
    input_permit: exec.any_input(),
  }

  :started(child) = exec.start(exec.any_shell("/bin/sh", script), options) else return none
  :helper(child)
}

// The command can't see the end of its input until this has been called.
pub fn Witness.stop_writing(self) {
  if self is :helper(child) and Exec.stream(child, :input) is some(input) {
    _ = Net.write_some(input, "\n")
  }
}

// A look at what's left of the `written` bytes, in the pipe of a command that has ended.
pub type Check {
  pub readonly ending: Ending,
  written: Size,
  until: MonotonicTime,
  unread: List<u8> = [],
}

// This program's writing end has to be closed first.
pub fn Check.start(ending: Ending, witness: Witness, written: Size, now: MonotonicTime) -> Check {
  if witness is :helper(child) and Exec.stream(child, :input) is some(input) { Net.close(input) }
  Check { ending, written, until: now + answer_limit }
}

// Never waits. Returns none if the helper has yet to answer, and then has to be called again.
pub fn Check.poll(edit self, witness: Witness, now: MonotonicTime) -> Outcome? {
  claim if result is some(outcome) { outcome.ending == old @ending } else { now < @until }

  is_known = match witness {
    :reading_end(pipe) => read_available(pipe, edit @unread, @written) is not :broken
    :helper(child) => {
      if Exec.stream(child, :output) is some(output)
          and read_available(output, edit @unread, @written + 1) is :closed
          and ending_of(child) is some(ending) {
        ending is :exited(0)
      } else if now < @until {
        return none
      } else {
        false
      }
    }
  }

  Outcome { ending: @ending, unread: if is_known { @unread } else { none } }
}

// Reads until the pipe is empty or `bytes` has `max_bytes`, and returns the last read's answer.
fn read_available(pipe: net.Conn, edit bytes: List<u8>, max_bytes: Int) -> Net.read_some {
  loop {
    answer = Net.read_some(pipe, edit bytes, max_bytes - bytes.size)
    if answer is :ok(0) | :closed | :broken { return answer }
  }
}
