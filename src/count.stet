// Counts what's left in a pipe by emptying it. A command that read from it now would see it end.
import exec
import net
import ./ending { ending_of }
import ./helper { answer_limit }
import ./pipe_access { PipeAccess, read_available }

pub type Count { method: Method, until: MonotonicTime }

type Method = direct(unread: List<u8>?) | by_proxy(FinalCopy)

pub type Finding =
  | pending                     // The proxy has yet to finish.
  | counted(unread: List<u8>?)  // It's none if there's no telling.

// This program's writing end has to be closed first. The pipe can't have more than the `written`
// bytes.
pub fn Count.start(access: PipeAccess, written: Size, now: MonotonicTime) -> Count {
  method: Method = match access {
    :direct(pipe) => :direct(read_rest(pipe, written))
    :by_proxy(proxy) => {
      proxy.copy_to_end()
      :by_proxy(FinalCopy { cat: proxy.shell.id(), written })
    }
  }

  Count { method, until: now + answer_limit }
}

// Never waits, so it has to be called again while the finding is pending.
pub fn Count.poll(edit self, now: MonotonicTime) -> Finding {
  claim result is not :pending or now < @until

  finding: Finding = match edit @method {
    :direct(unread) => :counted(unread)
    :by_proxy(final_copy) => final_copy.poll()
  }

  if finding is :pending and now >= @until { :counted(none) } else { finding }
}

fn read_rest(pipe: net.Conn, written: Size) -> List<u8>? {
  var unread = List<u8>()
  if read_available(pipe, edit unread, written) is :broken { none } else { unread }
}

// The proxy has turned into a `cat` that copies the pipe to its end.
type FinalCopy { cat: exec.ChildId, written: Size, unread: List<u8> = [] }

fn FinalCopy.poll(edit self) -> Finding {
  output = Exec.stream(@cat, :output) else return :pending
  if read_available(output, edit @unread, @written + 1) is not :closed { return :pending }
  ending = ending_of(@cat) else return :pending
  :counted(if ending is :exited(0) { @unread } else { none })
}
