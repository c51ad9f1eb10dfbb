import ./backlog { Backlog }
import ./spool { Spool }

// Returns a hub whose two readers have been sent all of a stream that ends without a newline.
fn fully_sent_hub() -> Hub {
  readers = [
    Terms { name: "backup", policy: :block, is_essential: true },
    Terms { name: "preview", policy: :block, is_essential: false },
  ]
  var hub = Hub.new(readers, Backlog.new(64, '\n', Spool.new(".", 0)))
  expect hub.admit("one\ntwo\nthree") == 13
  hub.end_input()
  for index in 0..2 {
    hub.refill(index)
    hub.mark_sent(index, 13)
  }

  hub
}

test "what a reader left in its pipe counts as missed" {
  var hub = fully_sent_hub()
  hub.finish(0, has_succeeded: true)
  hub.fall_short(1, has_succeeded: true)
  account = Account.of(hub, [
    Outcome { ending: :exited(0) },
    Outcome { ending: :exited(0), unread: copy "o\nthree".bytes },
  ])
  expect account.exit_code() == 0
  expect account.text() == """
    read 3 records (13 bytes)
    reader   role       policy  records sent  missed  bytes sent  missed  result
    backup   essential  block              3       0          13       0  complete
    preview  optional   block              1       2           6       7  failed: quit before the end of the stream (exit code 0)
    """
}

test "an essential reader that fails at the very end fails the run" {
  var hub = fully_sent_hub()
  hub.finish(0, has_succeeded: false)
  hub.finish(1, has_succeeded: true)
  account = Account.of(hub, [Outcome { ending: :killed(9) }, Outcome { ending: :exited(0) }])
  expect account.exit_code() == 1
  expect account.entries[0].result() == "failed: ended with an error (signal 9)"
}
