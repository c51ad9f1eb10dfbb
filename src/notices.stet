// Tells the user of trouble as it happens, since the account may be days away.
import io
import ./account { describe_failure }
import ./hub { Hub }

// What has been said so far.
pub type Notices { failed_readers: Set<Int>, has_told_of_disk: Bool = false }

pub fn Notices.new() -> Notices { Notices { failed_readers: Set() } }

pub fn Notices.print_new(edit self, hub: Hub) {
  for index, seat in hub.seats {
    :failed(failure) = seat.status else continue
    if failure is not :run_stopped and @failed_readers.add(index) {
      io.print_error("fanout: {seat.reader.terms.name} failed: {describe_failure(failure)}")
    }
  }

  if hub.disk_trouble is some(reason) and not @has_told_of_disk {
    @has_told_of_disk = true
    io.print_error("fanout: holding the input up, because the disk failed: {reason}")
  }
}
