import clock { FakeRandom }
import system { FakeDisk }

with Fs, Disk, FileInfo, FileControl = FakeDisk.new(), Random = FakeRandom.new()

fn total_of(pieces: [Str]) -> Tally {
  var backlog = Backlog.new(64, '\n', Spool.new(".", 0))
  for piece in pieces { backlog.append(piece) }
  backlog.mark_ended()
  backlog.total()
}

expect total_of([]) == Tally {}
expect total_of(["\n\n"]) == Tally { bytes: 2, records: 2 }
expect total_of(["a", "b\nc", "\n"]) == Tally { bytes: 5, records: 2 }
expect total_of(["a\n", "", "b"]) == Tally { bytes: 3, records: 2 }

test "trimming frees memory, and leaves the total and the later bytes alone" {
  var backlog = Backlog.new(4, 0, Spool.new(".", 0))
  backlog.append(['a', 0, 'b', '\n'])
  backlog.trim(3)
  backlog.append("cde")
  expect backlog.read(3, 3) == "\ncd"
  expect backlog.read(6, 3) == "e"
  expect backlog.total() == Tally { bytes: 7, records: 1 }
}

test "spilled bytes are read back from disk" {
  var backlog = Backlog.new(4, '\n', Spool.new(".", 1000))
  backlog.append("abcd")
  backlog.spill(3)
  backlog.append("efg")
  expect backlog.read(1, 9) == "bc"
  expect backlog.read(3, 9) == "defg"
}
