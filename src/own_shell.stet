// The shells that this program runs for itself, to take hold of pipes.
import exec
import net

// Starts a script that has an end of a pipe on descriptor 3, or returns none if it can't.
pub fn start(script: Str, pipe: net.Conn) -> exec.Child? {
  options = exec.Start {
    input: :pipe,
    output: :pipe,
    extra_fds: [pipe.id()],
    group: :new_session,  // It has to outlast a Ctrl-C.
    settings: [exec.unset("*")],
    input_permit: exec.any_input(),
  }

  :started(child) = exec.start(exec.any_shell("/bin/sh", script), options) else return none
  child
}

// Takes the one byte by which a shell says that it holds a pipe, if that has come.
pub fn has_just_answered(shell: exec.Child) -> Bool {
  output = Exec.stream(shell, :output) else return false
  var answer = List<u8>()
  Net.read_some(output, edit answer, 1) is :ok(count) and count > 0
}
