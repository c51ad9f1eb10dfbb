// Tells what a command has left unread in its pipe.
import exec
import net
import tasks

// While anyone has a pipe's reading end, a write can't notice that the command has closed its
// input. So the helper holds the writing end, on descriptor 3, and swaps it for a reading end once
// there's nothing more to write. As in the keeper, it takes a shell to follow that link.
const script = """
  read -r _
  exec 4</proc/self/fd/3 3>&-
  read -r _
  exec cat <&4
  """

// How long to wait for the helper's answer, which usually takes a millisecond.
const answer_limit = 5s

pub type Witness = reading_end(net.Conn) | helper(exec.Child)

// Returns a witness that lets writes notice a closed input, or none if it can't be started.
pub fn Witness.start_helper(writing_end: net.Conn) -> Witness? {
  options = exec.Start {
    input: :pipe,
    output: :pipe,
    extra_fds: [writing_end.id()],
    group: :new_session,  // It has to outlast a Ctrl-C.
    input_permit: exec.any_input(),
  }

  :started(child) = exec.start(exec.any_shell("/bin/sh", script), options) else return none
  :helper(child)
}

// The command can't see the end of its input until this has been called.
pub fn Witness.stop_writing(self) {
  if self is :helper(child) and Exec.stream(child, :input) is some(input) {
    _ = Net.write_some(input, "\n")
  }
}

// Takes what's left of the `written` bytes out of the pipe, or returns none if it can't. Every
// other writing end has to be closed first.
pub fn Witness.take_unread(self, written: Size) -> List<u8>? {
  match self {
    :reading_end(pipe) => {
      var unread = List<u8>()
      while Net.read_some(pipe, edit unread, written - unread.size) is :ok(count) and count > 0 {}
      unread
    }
    :helper(child) => tasks.uncanceled(answer_limit, () => ask(child, written))
  }
}

fn ask(helper: exec.Child, written: Size) -> List<u8>? {
  Net.close(try Exec.stream(helper, :input))
  output = try Exec.stream(helper, :output)
  var unread = List<u8>()
  while unread.size <= written {
    match Net.read(output, edit unread, written + 1) {
      :ok(_) => {}
      :closed => return if exec.wait_for_end(helper) is :exited(0) { unread } else { none }
      :timed_out | :canceled | :malformed => break
    }
  }

  none
}
