import clock { FakeRandom }
import io
import system { FakeDisk }

with Fs, Disk, FileInfo, FileControl = FakeDisk.new(), Random = FakeRandom.new()

// Returns a spool that starts a new file after every four bytes.
fn small_spool() -> Spool { Spool.new(".", 4 * files_per_allowance) }

test "bytes are read back by their offset in the stream, from files that have no names" {
  var spool = small_spool()
  for index, piece in ["ab", "cd", "ef"] { spool.add(100 + 2 * index, piece) }
  expect spool.read(101, 2) == "bc"
  expect spool.read(101, 9) == "bcd"
  expect spool.read(104, 9) == "ef"
  expect io.list_names(".").is_empty()
}

test "a file is freed once all of it is trimmed" {
  var spool = small_spool()
  spool.add(0, "abcd")
  spool.add(4, "ef")
  spool.trim(3)
  expect spool.segments.size == 2 and spool.read(3, 9) == "d"
  spool.trim(4)
  expect spool.segments.size == 1
  spool.trim(6)
  expect spool.segments.is_empty()

  spool.add(50, "later")
  expect spool.read(50, 9) == "later"
}

test "a write that fails can be tried again" {
  first = each("a", "abcd")
  var spool = small_spool()
  spool.add(0, first)
  Fs.free_bytes = 1
  expect spool.add(first.size, "xyz") fails io.Error { reason: :full, .. }
  Fs.free_bytes = 100
  spool.add(first.size, "12")
  expect spool.read(first.size, 9) == "12"
}

fn Spool.disk_in_use(self) -> Int { @segments.map(segment => segment.file.size).sum() }

test "a reader that stays a little behind takes little disk, however large its allowance" {
  piece = List.filled(64 << 10, u8(0))
  var spool = Spool.new(".", 1 << 40)
  for at in 0..4 << 20 by 64 << 10 {
    spool.add(at, piece)
    spool.trim(at)
  }

  expect spool.disk_in_use() == piece.size
}

type Pages = Int where 1 <= it <= 16
type AllowanceBits = Int where 20 <= it <= 56

test "at any pace, the disk that's wasted is small beside the most that was ever needed" (
  allowance_bits: AllowanceBits,
  rounds: List<(Pages, Pages)>,
) {
  var spool = Spool.new(".", 1 << allowance_bits), start = 0, end = 0, most_needed = 0
  for (added, consumed) in rounds {
    spool.add(end, List.filled(added * 4096, u8(0)))
    end += added * 4096
    most_needed = max(most_needed, end - start)

    // The reader never quite catches up, since that would free everything.
    start = min(start + consumed * 4096, end - 1)
    spool.trim(start)
    expect spool.disk_in_use() - (end - start) <= most_needed / 3 + (128 << 10)
  }
}

// Adds pieces of these sizes for a reader that only moves on when its allowance makes it, and
// returns the most files that were open.
fn most_files(allowance: Size, pieces: [Int]) -> Int {
  var spool = Spool.new(".", allowance), end = 0, most = 0
  for size in pieces {
    spool.trim(max(end + size - allowance, 0))
    spool.add(end, List.filled(size, u8(0)))
    end += size
    most = max(most, spool.segments.size)
  }

  most
}

test "a small allowance that's filled a byte at a time takes just the files that are set aside" {
  allowance = each(1, 2, 63, 64, 127, 128, 191, 1000)
  expect most_files(allowance, List.filled(2 * allowance, 1)) == max_files(allowance)
}

type Mebibytes = Int where 1 <= it <= 12

test "at any pace, a spool has no more files than are set aside" (size: Mebibytes, pages: Pages) {
  allowance = size << 20
  pieces = List.filled((allowance + (1 << 20)) / (pages * 4096), pages * 4096)
  expect most_files(allowance, pieces) <= max_files(allowance)
}
