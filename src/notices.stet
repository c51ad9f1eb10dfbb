// Tells the user of trouble as it happens, since the account may be days away. A notice is kept
// until standard error has room for it.
import exec
import io
import printf
import ./account { describe_failure }
import ./ending { Ending }
import ./error_stream { ErrorStream }
import ./hub { Hub }
import ./seat { Seat }

pub type Notices {
  unsent: List<u8> = [],
  needs_room: Bool = false,
  failed_readers: Set<Int> = Set(),
  has_told_of_disk: Bool = false,
}

pub fn Notices.new() -> Notices { Notices {} }

// Notes any new trouble, and prints as much as there's room for.
pub fn Notices.print_new(edit self, hub: Hub) {
  for index, seat in hub.seats {
    :failed(failure) = seat.status else continue
    if failure is not :run_stopped and @failed_readers.add(index) {
      @add("{seat.reader.terms.name} failed: {describe_failure(failure)}")
    }
  }

  if hub.disk_trouble is some(reason) and not @has_told_of_disk {
    @has_told_of_disk = true
    @add("holding the input up, because the disk failed: {reason}")
  }

  if @unsent.is_empty() { return }
  written = ErrorStream.write_some(@unsent)
  if written is some(count) { @unsent.remove_range(0, count) }
  @needs_room = written is not none and not @unsent.is_empty()
}

pub fn Notices.add_crash(edit self, seat: Seat, crash: Ending) {
  name = seat.reader.terms.name
  @add("{name} crashed ({crash.describe()}), and is starting again: restart {seat.restarts + 1}")
}

pub fn Notices.add_stall(edit self, seat: Seat) {
  @add("{seat.reader.terms.name} stalled, and is being cut off for restart {seat.restarts + 1}")
}

fn Notices.add(edit self, notice: Str) {
  @unsent.extend("fanout: {printf.replace_control_chars(notice)}\n")
}

// Returns what to wait for before more can be printed.
pub fn Notices.awaited(self) -> exec.Awaited? {
  if @needs_room { ErrorStream.room() } else { none }
}

// Prints whatever is left, however long that takes.
pub fn Notices.print_rest(self) {
  if not @unsent.is_empty() { io.print_error(@unsent.trim_end().utf8_lossy()) }
}
