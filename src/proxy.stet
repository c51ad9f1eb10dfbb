// A helper that reads what a command has left in its pipe, on this program's behalf.
//
// While anyone has a pipe's reading end, a write can't notice that the command has closed its
// input. So the proxy starts with the writing end, and only swaps it for a reading end once there's
// nothing more to write.
import exec
import net
import ./helper

// It swaps ends at the first line of its input, or if that ends. It then waits for one of two:
// - If its input ends, it copies the pipe to its output, up to the pipe's end.
// - If it's asked to hold, it takes a writing end again, so that nobody sees the pipe end. It
//   echoes the rest of its input, which is its answer, and then copies the pipe for as long as it
//   runs.
const script = """
  read -r request
  exec 4</proc/self/fd/3 3>&-
  [ -n "$request" ] || read -r request
  PATH=/usr/bin:/bin:$PATH
  [ -n "$request" ] || exec cat <&4
  exec cat - /proc/self/fd/4 3>/proc/self/fd/4
  """

const swap_request = "\n"
const hold_request = "hold\n"
const answer = "\n"

pub type Proxy { pub readonly shell: exec.Child }

// Returns none if it can't be started.
pub fn Proxy.start(writing_end: net.Conn) -> Proxy? {
  Proxy { shell: try helper.start_on_input(script, writing_end) }
}

pub fn Proxy.stop_writing(self) { @send(swap_request) }

pub fn Proxy.copy_to_end(self) { @end_input() }

pub fn Proxy.hold_and_copy(self) {
  @send("{hold_request}{answer}")
  @end_input()
}

fn Proxy.send(self, text: Str) {
  if Exec.stream(@shell, :input) is some(input) { _ = Net.write_some(input, text) }
}

fn Proxy.end_input(self) {
  if Exec.stream(@shell, :input) is some(input) { Net.close(input) }
}
