// A file that has no name, so that the system frees it when it's closed, however this program ends.
import file_changes
import io

pub type SpillFile {
  file: io.File,
  pub readonly size: Size = 0,
  // Every byte that was added. Only proofs see it, so it takes no memory.
  pub readonly written: ProofOnly<List<u8>> = proof_only([]),
}
  claim @written.size == @size

// All that the proofs assume of the disk: each read has given what was written at that place in
// that file.
pub spec fn disk_is_faithful() -> Bool {
  every SpillFile.read(file, at, _) returned bytes { appears_at(file.written, bytes, at) }
}

pub fn SpillFile.create(folder: Path) -> SpillFile {
  claim if succeeds { result.size == 0 }

  SpillFile { file: file_changes.create_unnamed(folder) }
}

// If it fails, whatever it wrote is left past the end, for the next call to overwrite.
pub fn SpillFile.add(edit self, bytes: [u8]) {
  claim before io.File.write_at(_, at, data) { at == old @size and data == bytes }
  claim if succeeds {
    io.File.write_at returned _ and @written == old @written + bytes
  }

  claim if fails { @written == old @written }

  @file.write_at(@size, bytes)
  @size += bytes.size
  @written = proof_only(@written + bytes)
}

pub fn SpillFile.read(self, at: Size, count: Size) -> List<u8> {
  proved require at + count <= @size
  claim if succeeds {
    result.size == count
      and any io.File.read_exact(_, from, _) returned bytes { from == at and bytes == result }
  }

  @file.read_exact(at, count) else fail @file.error(:changed)
}
