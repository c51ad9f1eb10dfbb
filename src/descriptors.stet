// How many files a run may have open at once. Most of them are opened inside std/exec, so these
// numbers were measured, and test/descriptors.sh checks them.
import io
import unix
import ./spool

// Four for its pipe and any proxy, three to watch its shell, and five more during a cut-off.
const per_reader = 12

// For the standard streams, the runtime's own and a few that were inherited.
const at_start = 16

// For the notices, and those that are only open for a moment, as to start a child or read /proc.
const spare = 16

// Returns a limit on open files under which all the readers can run, spill and be cut off at once.
pub fn needed(readers: Size, largest_allowance: Size) -> Int {
  max(count_open() else at_start, at_start)
    + spare
    + readers * per_reader
    + spool.max_files(largest_allowance)
}

pub fn limit() -> Int? {
  if unix.Process.resource_limit(:files) is :ok(soft, _) { soft } else { none }
}

// Returns none if /proc can't be read.
fn count_open() -> Int? {
  // One of them is the listing's own. If there's none left for that, all of them are open.
  names = io.list_names("/proc/{unix.Process.pid()}/fd") catch e {
    return if e.reason is :too_many { limit() } else { none }
  }

  names.size - 1
}
