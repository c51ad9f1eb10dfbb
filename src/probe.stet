// Checks a pipe that commands may still be reading from, without letting them see it end.
import exec
import net
import ./helper { answer_limit }
import ./holder { InputHolder }
import ./pipe_access { PipeAccess, read_available }
import ./proc { Pid, state_of }

pub type Probe { method: Method, until: MonotonicTime }

type Method = direct(Peek) | by_proxy(HeldCopy)

pub type Finding =
  | pending                     // A helper has yet to answer.
  | counted(unread: List<u8>?)  // It's none if there's no telling.
  | not_empty                   // The bytes are still in the pipe, uncounted.

// The pipe can't have more than the `written` bytes.
pub fn Probe.start(access: PipeAccess, written: Size, now: MonotonicTime) -> Probe {
  method: Method = match access {
    :direct(pipe) => :direct(Peek { pipe: pipe.id(), holder: InputHolder.start(pipe) })
    :by_proxy(proxy) => {
      proxy.hold_and_copy()
      :by_proxy(HeldCopy { cat: proxy.shell.id(), written })
    }
  }

  Probe { method, until: now + answer_limit }
}

// Never waits, so it has to be called again while the finding is pending.
pub fn Probe.poll(edit self, now: MonotonicTime) -> Finding {
  claim result is not :pending or now < @until

  finding = match edit @method {
    :direct(peek) => peek.poll()
    :by_proxy(held_copy) => held_copy.poll()
  }

  if finding is :pending and now >= @until { :counted(none) } else { finding }
}

// A pipe that has ended looks as if it had input, so this only peeks once the pipe is held.
type Peek { pipe: net.ConnId, holder: InputHolder? }

fn Peek.poll(self) -> Finding {
  is_held = @holder is some(holder) and holder.has_just_answered()
  if not is_held { return :pending }
  if Net.peek(@pipe) is :quiet { :counted([]) } else { :not_empty }
}

// The proxy holds the pipe, and has turned into a `cat` that copies it.
type HeldCopy { cat: exec.ChildId, written: Size, is_held: Bool = false, unread: List<u8> = [] }

// A pipe that's held never ends. But once `cat` has answered, it only sleeps if that pipe is empty,
// or if what it has copied is waiting to be read.
fn HeldCopy.poll(edit self) -> Finding {
  if not @is_held { @is_held = helper.has_just_answered(@cat) }
  if not @is_held { return :pending }
  pid = Pid.of(Exec.pid(@cat)) else return :pending
  output = Exec.stream(@cat, :output) else return :pending
  is_asleep = (state_of(pid) catch _ { none }) == 'S'
  copied = @unread.size
  is_open = read_available(output, edit @unread, @written) is :ok(_)
  if is_open and is_asleep and @unread.size == copied { :counted(@unread) } else { :pending }
}
