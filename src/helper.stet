// The shells that this program runs for itself. They reopen pipes through /proc, and this program
// would need `may edit anything` to follow those links. There are two kinds:
// - A holder keeps pipes from ending. See holder.stet.
// - A proxy reads what's left in a pipe that this program mustn't hold. See proxy.stet.
import exec
import net

// How long to wait for a helper's answer about a reader's input. It usually takes a millisecond.
pub const answer_limit = 5s

// Starts a script, or returns none if it can't.
pub fn start(
  script: Str,
  group: exec.ProcessGroup,
  extra_fds: [net.ConnId] = [],
  variables: [exec.EnvVar] = [],
) -> exec.Child? {
  options = exec.Start {
    input: :pipe,
    output: :pipe,
    extra_fds,
    group,
    settings: [exec.unset("*")] + variables,
    input_permit: exec.any_input(),
  }

  :started(child) = exec.start(exec.any_shell("/bin/sh", script), options) else return none
  child
}

// Starts a script that has an end of a reader's input on descriptor 3, and outlasts a Ctrl-C.
pub fn start_on_input(script: Str, end: net.Conn) -> exec.Child? {
  start(script, :new_session, extra_fds: [end.id()])
}

// Takes the one byte by which a helper says that it holds its pipes, if that has come.
pub fn has_just_answered(shell: exec.Child) -> Bool {
  output = Exec.stream(shell, :output) else return false
  var answer = List<u8>()
  Net.read_some(output, edit answer, 1) is :ok(count) and count > 0
}
