// Tells what a command has left unread in its pipe.
import exec
import net
import ./account { Outcome }
import ./ending { Ending, ending_of }
import ./own_shell
import ./proc { Pid, state_of }

// While anyone has a pipe's reading end, a write can't notice that the command has closed its
// input. So the helper holds the writing end, on descriptor 3, and swaps it for a reading end once
// there's nothing more to write. As in the keeper, it takes a shell to follow that link.
//
// When its own input ends, it copies out what's in the pipe. If it's asked to hold the pipe, it
// takes a writing end again, so that nobody sees the pipe end, and first echoes its own input.
const helper_script = """
  read -r request
  exec 4</proc/self/fd/3 3>&-
  [ -n "$request" ] || read -r request
  PATH=/usr/bin:/bin:$PATH
  [ -n "$request" ] || exec cat <&4
  exec cat - /proc/self/fd/4 3>/proc/self/fd/4
  """

// A pipe that has ended looks as if it had input. So this opens it for writing again, and says so.
const holder_script = """
  exec 4>/proc/self/fd/3
  echo
  read -r _
  """

// How long to wait for a shell's answer, which usually takes a millisecond.
const answer_limit = 5s

pub type Witness = reading_end(net.Conn) | helper(exec.Child)

// Returns a witness that lets writes notice a closed input, or none if it can't be started.
pub fn Witness.start_helper(writing_end: net.Conn) -> Witness? {
  :helper(try own_shell.start(helper_script, writing_end))
}

// The command can't see the end of its input until this has been called.
pub fn Witness.stop_writing(self) {
  if self is :helper(child) and Exec.stream(child, :input) is some(input) {
    _ = Net.write_some(input, "\n")
  }
}

// A look at what's left of the `written` bytes, in the pipe of a shell that has ended.
pub type Check {
  pub readonly ending: Ending,
  // Whether commands that are still running may read from the pipe. If so, it isn't let end.
  pub readonly is_shared: Bool,
  written: Size,
  until: MonotonicTime,
  holder: exec.Child? = none,
  is_held: Bool = false,
  unread: List<u8> = [],
}

// What's in a shared pipe may be left there uncounted.
pub type Finding = counted(Outcome) | not_empty

// Unless the pipe is shared, this program's writing end has to be closed first.
pub fn Check.start(
  ending: Ending,
  witness: Witness,
  is_shared: Bool,
  written: Size,
  now: MonotonicTime,
) -> Check {
  var check = Check { ending, is_shared, written, until: now + answer_limit }
  match witness {
    :reading_end(pipe) => if is_shared { check.holder = own_shell.start(holder_script, pipe) }
    :helper(child) => if Exec.stream(child, :input) is some(input) {
      if is_shared { _ = Net.write_some(input, "hold\n\n") }
      Net.close(input)
    }
  }

  check
}

// Never waits. Returns none if a shell has yet to answer, and then has to be called again.
pub fn Check.poll(edit self, witness: Witness, now: MonotonicTime) -> Finding? {
  claim if result is some(:counted(outcome)) { outcome.ending == old @ending }
  claim result is not none or now < @until

  is_known = match witness {
    :reading_end(pipe) if @is_shared => {
      is_held = @holder is some(holder) and own_shell.has_just_answered(holder)
      if is_held and Net.peek(pipe) is not :quiet { return :not_empty }
      is_held
    }
    :reading_end(pipe) => read_available(pipe, edit @unread, @written) is not :broken
    :helper(child) if @is_shared => @has_emptied_held_pipe(child)
    :helper(child) => {
      if Exec.stream(child, :output) is some(output)
          and read_available(output, edit @unread, @written + 1) is :closed
          and ending_of(child) is some(ending) {
        ending is :exited(0)
      } else if now < @until {
        return none
      } else {
        false
      }
    }
  }

  if @is_shared and not is_known and now < @until { return none }
  :counted(Outcome { ending: @ending, unread: if is_known { @unread } else { none } })
}

// A pipe that's held never ends. But once `cat` has answered, it only sleeps if that pipe is empty,
// or if what it has copied is waiting to be read.
fn Check.has_emptied_held_pipe(edit self, helper: exec.Child) -> Bool {
  if not @is_held { @is_held = own_shell.has_just_answered(helper) }
  if not @is_held { return false }
  pid = Pid.of(Exec.pid(helper)) else return false
  output = Exec.stream(helper, :output) else return false
  is_asleep = (state_of(pid) catch _ { none }) == 'S'
  copied = @unread.size
  read_available(output, edit @unread, @written) is :ok(_) and is_asleep and @unread.size == copied
}

// Reads until the pipe is empty or `bytes` has `max_bytes`, and returns the last read's answer.
fn read_available(pipe: net.Conn, edit bytes: List<u8>, max_bytes: Int) -> Net.read_some {
  loop {
    answer = Net.read_some(pipe, edit bytes, max_bytes - bytes.size)
    if answer is :ok(0) | :closed | :broken { return answer }
  }
}
