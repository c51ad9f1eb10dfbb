// Moving bytes from the inbox to the hub, and from the hub to the readers' pipes.
part of relay

spec fn Relay.sent_to(self, index: Int) -> [u8] { @hub.seats[index].reader.written() }

// Feeds the readers and admits input, until the inbox is empty or a reader holds it up.
fn Relay.pump(edit self) {
  claim @hub.stop == old @hub.stop or @hub.stop is some(:essential_failed(_))
  claim @admitted == @inbox.size or @hub.is_held_up()

  // A reader that has exited is only taken to have quit if another byte has come.
  claim before Hub.drop_undecided(_) { old @admitted < old @inbox.size }
  claim @input() == (old self).input() and @hub.backlog.has_ended == old @hub.backlog.has_ended

  loop {
    invariant old @admitted <= @admitted and @inbox == old @inbox

    for index in 0..@jobs.size { @feed_and_watch(index) }
    if @admitted == @inbox.size { return }
    @hub.drop_undecided()
    count = @hub.admit(@inbox[@admitted..])
    if count == 0 { return }
    @admitted += count
  }
}

// Writes to a reader just once, so that one with a long way to catch up can't starve the rest.
fn Relay.feed(edit self, index: Size) {
  require index < @jobs.size
  claim @hub.changes_one_seat_or_stops(old @hub, index) and @hub.completes_nobody(old @hub)

  // What counts as sent is just what the pipe took, and a reader that refuses it has failed.
  claim Process.write.calls.size <= 1
  claim Process.write called or @sent_to(index) == (old self).sent_to(index)
  claim every Process.write(_, bytes) returned taken {
    @sent_to(index) == (old self).sent_to(index) + bytes[..taken else 0]
      and (taken is not none or @hub.seats[index].status is not :active)
  }

  // What the pipe refuses is still there to write, and the time to stall is left as it was.
  claim if Process.write returned some(0) and @hub.seats[index].is_up() {
    @jobs[index] is :started(_, :running(_)) and not @hub.pending(index).is_empty()
  }

  claim @jobs[index].stuck_since() == (old @jobs[index]).stuck_since()

  // It only fails here if it has closed its input, or its bytes can't be read back.
  claim @hub.seats[index].status == old @hub.seats[index].status
    or Net.write_some returned :closed
    or SpillFile.read failed _

  // A reader is only shown the end of its input once it has had all that it's due.
  claim before Process.close_input(_) { last Hub.has_sent_all(_, index) returned true }

  if edit @jobs[index] is :started(process, :running(_)) {
    @hub.refill(index)
    if not @hub.pending(index).is_empty() {
      count = process.write(@hub.pending(index)) else return @hub.fail_reader(index, :quit)
      @hub.mark_sent(index, count)
      @hub.refill(index)
    }

    if @hub.has_sent_all(index) { process.close_input() }
  }
}
