// Where the report goes. A wrong place is better found before the run than after it.
import file_details
import io
import unix { FileInfo }
import ./options { Invalid }

// Fails if a report there would destroy something, or has no folder to go in.
pub fn check(path: Path) {
  name = path.display()
  if is_the_input(path) {
    fail Invalid { message: "--report would overwrite the input" }
  }

  if would_replace(path, "/dev/stdout") {
    fail Invalid { message: "--report {name} would overwrite standard output" }
  }

  if would_replace(path, "/dev/stderr") {
    fail Invalid { message: "--report {name} would overwrite standard error" }
  }

  if lacks_folder(path) {
    fail Invalid { message: "--report {name} has no folder to go in" }
  }
}

fn is_the_input(path: Path) -> Bool {
  :ok(input) = Stdin.stat_file() else return false

  // If it can't be looked at, saving it will say why.
  (io.stat(path) catch _ { none }) is some(file) and file.is_same_file(input)
}

// A link to a standard stream's file, as /dev/stdout is, gets written as that stream.
fn would_replace(path: Path, stream: Path) -> Bool {
  file = (io.stat_no_follow(path) catch _ { none }) else return false
  file.kind is :file
    and (io.stat(stream) catch _ { none }) is some(target)
    and target.is_same_file(file)
}

fn lacks_folder(path: Path) -> Bool {
  if FileInfo.open_parent(path, :read) is :failed(:missing | :not_folder) { return true }

  // A link into a missing folder can't be followed, and leads to nothing.
  _ = file_details.resolve_link(path) catch _ {
    return (io.stat(path) is none) catch _ { false }
  }

  false
}
