// What /proc says about a process.
import io
import system

pub type Pid = Int where it > 1

pub fn children_of(pid: Pid) -> List<Pid> {
  threads = io.list_names("/proc/{pid}/task") catch io.Error { reason: :missing | :denied, .. } {
    []
  }

  threads.flat_map(thread => {
    read_if_there("/proc/{pid}/task/{thread}/children")
      .words()
      .filter_map(word => Pid.of(try word.to_int()))
  })
}

// The process's name is followed by its state, parent, group and session.
pub fn session_of(pid: Pid) -> Int? {
  stat = read_if_there("/proc/{pid}/stat")
  (_, after_name) = stat.cut_last(')')
  (try (try after_name).words().get(3)).to_int()
}

pub fn status_of(pid: Pid) -> Text { read_if_there("/proc/{pid}/status") }

// Returns a letter, such as R for running, S for asleep or T for stopped.
pub fn state_of(pid: Pid) -> u8? { (try field(status_of(pid), "State")).get(0) }

pub fn field(status: Str, name: Str) -> Str? {
  (_, rest) = status.cut_text("\n{name}:\t")
  (try rest).cut('\n').0
}

// The text is empty if the file's process has gone or is hidden.
fn read_if_there(path: Path) -> Text {
  io.read(path).utf8_lossy() catch io.Error { reason: :missing | :denied, .. } { "" }
}
