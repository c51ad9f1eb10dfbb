// How this program gets at what a command has left unread in its pipe.
import exec
import net
import ./ending { ending_of }
import ./helper { answer_limit }
import ./holder { InputHolder }
import ./proc { Pid, state_of }
import ./proxy { Proxy }

// Only with a proxy can a write notice that the command has closed its input.
pub type PipeAccess = direct(reading_end: net.Conn) | by_proxy(Proxy)

// The command can't see the end of its input until this has been called.
pub fn PipeAccess.stop_writing(self) {
  if self is :by_proxy(proxy) { proxy.stop_writing() }
}

// A look at what's left of the `written` bytes, in the pipe of a shell that has ended.
pub type Check {
  // Whether commands that are still running may read from the pipe. If so, it isn't let end.
  pub readonly is_shared: Bool,
  written: Size,
  until: MonotonicTime,
  holder: InputHolder? = none,
  is_held: Bool = false,
  unread: List<u8> = [],
}

// What's in a shared pipe may be left there uncounted.
pub type Finding = counted(unread: List<u8>?) | not_empty

// Unless the pipe is shared, this program's writing end has to be closed first.
pub fn Check.start(
  access: PipeAccess,
  is_shared: Bool,
  written: Size,
  now: MonotonicTime,
) -> Check {
  var check = Check { is_shared, written, until: now + answer_limit }
  match access {
    :direct(pipe) => if is_shared { check.holder = InputHolder.start(pipe) }
    :by_proxy(proxy) => if is_shared { proxy.hold_and_copy() } else { proxy.copy_to_end() }
  }

  check
}

// Never waits. Returns none if a shell has yet to answer, and then has to be called again.
pub fn Check.poll(edit self, access: PipeAccess, now: MonotonicTime) -> Finding? {
  claim result is not none or now < @until

  is_known = match access {
    :direct(pipe) if @is_shared => {
      is_held = @holder is some(holder) and holder.has_just_answered()
      if is_held and Net.peek(pipe) is not :quiet { return :not_empty }
      is_held
    }
    :direct(pipe) => read_available(pipe, edit @unread, @written) is not :broken
    :by_proxy(proxy) if @is_shared => @has_emptied_held_pipe(proxy.shell)
    :by_proxy(proxy) => {
      if Exec.stream(proxy.shell, :output) is some(output)
          and read_available(output, edit @unread, @written + 1) is :closed
          and ending_of(proxy.shell) is some(ending) {
        ending is :exited(0)
      } else if now < @until {
        return none
      } else {
        false
      }
    }
  }

  if @is_shared and not is_known and now < @until { return none }
  :counted(if is_known { @unread } else { none })
}

// A pipe that's held never ends. But once `cat` has answered, it only sleeps if that pipe is empty,
// or if what it has copied is waiting to be read.
fn Check.has_emptied_held_pipe(edit self, cat: exec.Child) -> Bool {
  if not @is_held { @is_held = helper.has_just_answered(cat) }
  if not @is_held { return false }
  pid = Pid.of(Exec.pid(cat)) else return false
  output = Exec.stream(cat, :output) else return false
  is_asleep = (state_of(pid) catch _ { none }) == 'S'
  copied = @unread.size
  read_available(output, edit @unread, @written) is :ok(_) and is_asleep and @unread.size == copied
}

// Reads until the pipe is empty or `bytes` has `max_bytes`, and returns the last read's answer.
fn read_available(pipe: net.Conn, edit bytes: List<u8>, max_bytes: Int) -> Net.read_some {
  loop {
    answer = Net.read_some(pipe, edit bytes, max_bytes - bytes.size)
    if answer is :ok(0) | :closed | :broken { return answer }
  }
}
