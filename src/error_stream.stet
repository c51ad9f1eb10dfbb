// Standard error, for code that mustn't wait. The readers share it, and may have filled it.
import exec
import net

pub port ErrorStream {
  // Writes as much as there's room for, and returns how much that was, or none if it can't write.
  write_some(bytes: [u8]) -> Size?

  // Returns what to wait for when there's no room.
  room() -> exec.Awaited?
}

default ErrorStream = StandardError {}

type StandardError { stream: net.ConnId? = none }

StandardError is ErrorStream {
  fn write_some(edit self, bytes: [u8]) -> Size? {
    if @stream is none and Exec.standard_stream(:error) is :ok(stream) { @stream = stream }
    if Net.write_some(try @stream, bytes) is :sent(count) { count } else { none }
  }

  fn room(self) -> exec.Awaited? { :writable(try @stream) }
}
