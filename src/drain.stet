// --drain, which limits how long optional readers may keep a run from ending.
import ./hub { Hub }

pub type Drain { pub readonly time: Duration?, pub readonly deadline: MonotonicTime? = none }
  // The time only runs if the user gave one.
  claim if @deadline is not none { @time is not none }

pub fn Drain.new(time: Duration?) -> Drain { Drain { time } }

// Returns whether the time has run out, and if so gives up on the readers that are left.
pub fn Drain.enforce(edit self, edit hub: Hub, now: MonotonicTime) -> Bool {
  proved require if @deadline is not none { hub.is_draining() }
  claim if @deadline is not none { hub.is_draining() }
  claim hub.stop == old hub.stop and hub.backlog.has_same_stream(old hub.backlog)
  claim hub.comes_after(old hub) and hub.completes_nobody(old hub)
  claim every index, seat in old hub.seats {
    if seat.reader.terms.is_essential { hub.seats[index].status == seat.status }
  }

  claim @deadline == old @deadline
    or (old @deadline is none and @time is some(time) and @deadline == now + time)
  claim result == (@deadline is some(deadline) and now >= deadline)
  claim if result {
    (old hub).is_draining() and every seat in hub.seats { seat.status is not :active }
  } else {
    identical(hub, old hub)
  }

  // The time runs whenever there's no input and no essential reader left to wait for.
  claim if @time is not none and @deadline is none {
    any seat in hub.seats {
      seat.status is :active and (seat.reader.terms.is_essential or not hub.backlog.has_ended)
    }
  }

  if @deadline is none and hub.is_draining() and @time is some(time) { @deadline = now + time }
  deadline = @deadline else return false
  if now < deadline { return false }
  for index in 0..hub.seats.size { hub.fail_reader(index, :out_of_drain_time) }
  true
}
