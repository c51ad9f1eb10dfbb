// --stall, which times how long a reader's pipe has taken nothing.
part of relay

spec fn Job.stuck_since(self) -> MonotonicTime? {
  if self is :started(_, :running(since)) { since } else { none }
}

// Returns when a reader's time to stall is up, if that's running.
fn stall_deadline(terms: Terms, stuck_since: MonotonicTime?) -> MonotonicTime? {
  (try stuck_since) + (try terms.stall_time)
}

// Whether a reader's pipe has been stuck for all of its time to stall.
spec fn Relay.is_out_of_time(self, index: Int, now: MonotonicTime) -> Bool {
  @jobs[index].stuck_since() is some(since)
    and @hub.seats[index].reader.terms.stall_time is some(time)
    and now - since >= time
}

// Feeds a reader, and gives up on it if it has stalled. Only a write that's refused after the time
// is up shows that, since this program may itself have been kept from writing.
fn Relay.feed_and_watch(edit self, index: Size) {
  require index < @jobs.size
  spec allowed = old @hub.seats[index].reader.terms.stall_time
  claim @hub.changes_one_seat_or_stops(old @hub, index) and @hub.completes_nobody(old @hub)
  claim @hub.seats[index].status == old @hub.seats[index].status
    or Net.write_some returned :closed
    or SpillFile.read failed _
    or Hub.stall called

  // The clock is read once before the write, and at most once after it.
  claim before Process.write(_, _) { allowed is none or Clock.monotonic.calls.size == 1 }
  claim Clock.monotonic.calls.size <= 2

  // A reader only stalls if its time was up before a write, and its pipe took none of that.
  claim before Hub.stall(_, reader, at) {
    reader == index
      and Process.write returned some(0)
      and Clock.monotonic.calls.size == 1
      and Clock.monotonic returned at
      and (old self).is_out_of_time(index, at)
  }

  // It then always does.
  claim if Process.write returned some(0) and @hub.seats[index].is_up() {
    every Clock.monotonic returned now { not (old self).is_out_of_time(index, now) }
  }

  // The time runs just while there's something to write, and starts afresh if the pipe takes any.
  claim if allowed is not none
      and @hub.seats[index].is_up()
      and @jobs[index] is :started(_, :running(noted)) {
    (noted is none) == @hub.pending(index).is_empty()
      and if noted is some(since) {
        if (old @jobs[index]).stuck_since() is some(before)
            and @sent_to(index) == (old self).sent_to(index) {
          since == before
        } else {
          Clock.monotonic.calls.size == 2 and last Clock.monotonic returned since
        }
      }
  }

  stall_time = @hub.seats[index].reader.terms.stall_time else return @feed(index)
  written = @hub.seats[index].reader.written_bytes()
  tried_at = Clock.monotonic()
  @feed(index)

  :started(_, :running(stuck_since)) = edit @jobs[index] else return
  if @hub.pending(index).is_empty() {
    stuck_since = none
  } else if stuck_since is some(since) and @hub.seats[index].reader.written_bytes() == written {
    if tried_at - since < stall_time { return }
    @hub.stall(index, tried_at)
    if @hub.seats[index].awaits_restart() { @notices.add_stall(@hub.seats[index]) }
  } else {
    stuck_since = Clock.monotonic()
  }
}
