// How this program gets at what a command has left unread in its pipe.
import net
import ./proxy { Proxy }

// Only with a proxy can a write notice that the command has closed its input.
pub type PipeAccess = direct(reading_end: net.Conn) | by_proxy(Proxy)

// The command can't see the end of its input until this has been called.
pub fn PipeAccess.stop_writing(self) {
  if self is :by_proxy(proxy) { proxy.stop_writing() }
}

// Reads until the pipe is empty or `bytes` has `max_bytes`, and returns the last read's answer.
pub fn read_available(pipe: net.Conn, edit bytes: List<u8>, max_bytes: Int) -> Net.read_some {
  loop {
    answer = Net.read_some(pipe, edit bytes, max_bytes - bytes.size)
    if answer is :ok(0) | :closed | :broken { return answer }
  }
}
