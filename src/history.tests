fn history_of(sent: [u8], replay: Replay = 0) -> History {
  var history = History.new(replay, '\n')
  history.add(sent)
  history
}

fn History.resend(edit self) -> List<u8> {
  var sent = List<u8>()
  while @is_resending() {
    sent.extend(@pending())
    @mark_resent(@pending().size)
  }

  sent
}

test "a new start begins with the first record that wasn't read whole" {
  (unread, again) = each((0, ""), (1, "two\n"), (4, "two\n"), (5, "one\ntwo\n"), (8, "one\ntwo\n"))
  var history = history_of("one\ntwo\n")
  expect history.rewind(unread) and history.resend() == again
}

test "a replay begins with the first record inside it, unless the unfinished one is earlier" {
  (replay, again) = each((1, "thr"), (6, "thr"), (7, "two\nthr"), (11, "one\ntwo\nthr"))
  var history = history_of("one\ntwo\nthr", replay)
  expect history.rewind(0) and history.resend() == again
}

test "a replay counts from the furthest point, however little a later start reads" {
  var history = history_of("one\ntwo\nsix\n", replay: 4)
  expect history.rewind(0) and history.resend() == "six\n"
  expect history.rewind(4) and history.resend() == "six\n"
}

test "after every byte has been read, only a replay that reaches a record has more to send" {
  expect not history_of("", replay: 9).has_replay()
  expect not history_of(each("one\ntwo\n", "one\nfour"), replay: 3).has_replay()
  expect history_of(each("one\ntwo\n", "one\nfour"), replay: 4).has_replay()
}

test "an unfinished record may begin 1M before the replay, however full the pipe is" {
  earlier = each("", "a\n", "a\n".repeat(1 << 20))
  replay = each(0, 5000)
  unread = each(0, 64 << 10)
  record = "x".repeat((1 << 20) + replay + unread)
  var fits = history_of(earlier + record, replay), over = history_of("{earlier}{record}x", replay)
  expect fits.rewind(unread) and fits.resend() == record
  expect not over.rewind(unread)
}

test "a pipe that was enlarged beyond what's kept leaves no gap" {
  var history = history_of("a\n".repeat(2 << 20))
  expect not history.rewind(2 << 20)
  expect history.rewind(1 << 20) and history.resend().size == 1 << 20
}
