// All the processes of one reader, which are found through /proc.
import io
import unix
import ./proc { Pid, children_of, status_of }

// The start time tells a process from a later one that has been given the same ID.
data Member { pid: Pid, start_time: Int }

pub type Family {
  shell: Pid?,
  // The process that std/exec puts above the shell, and that adopts its orphans.
  tracker: Pid? = none,
  paused: Set<Member> = Set(),  // Each comes after its parent.
}

pub fn Family.of(shell: Int) -> Family { Family { shell: Pid.of(shell) } }

// Returns none if the shell has already exited by itself.
fn Family.find_tracker(self) -> Pid? {
  shell = try info_of(try @shell)
  tracker = try Pid.of(shell.parent)
  if info_of(tracker)?.parent == unix.Process.pid() { tracker } else { none }
}

pub fn Family.paused_ids(self) -> List<Int> { @paused.map(member => member.pid) }

// Sends SIGSTOP to the processes that it can find, and returns whether all of them have come to
// rest. Until then they may start others, so call it again. Finding none doesn't count, since they
// may only be hidden.
pub fn Family.pause(edit self) -> Bool {
  // It only says yes if it has paused some process, and every one that it met was at rest.
  claim if succeeds and result {
    not @paused_ids().is_empty() and Family.pause_one never returned false
  }

  if @tracker is none { @tracker = @find_tracker() }
  tracker = @tracker else return false
  eldest = children_of(tracker)
  var unvisited = copy eldest, is_at_rest = true
  while unvisited.pop() is some(pid) {
    // Children wait for their parent, since a shell with job control goes on to its next command
    // if it sees one of them stop.
    if @pause_one(pid) { unvisited.append(children_of(pid)) } else { is_at_rest = false }
  }

  // One that exited meanwhile may have left orphans.
  is_at_rest and not @paused.is_empty() and children_of(tracker) == eldest
}

// Returns whether the process is at rest, has gone or is out of reach.
fn Family.pause_one(edit self, pid: Pid) -> Bool {
  // A process only counts as paused once SIGSTOP has reached it, and not yet as being at rest.
  claim every member in @paused {
    (old @paused).has(member)
      or (ProcessControl.signal_exact(member.pid, member.start_time, :stop) returned :done
        and succeeds
        and not result)
  }

  member = Member.find(pid) else return true
  if not member.signal(:stop) { return true }
  if @paused.add(member) { return false }

  // One in state D is stuck in the kernel, as in a vfork of a child that's paused, and will stop as
  // it comes out.
  state = field(status_of(pid), "State") else return true
  not (state.starts_with("R") or state.starts_with("S"))
}

// Whether SIGTERM has reached each paused process that doesn't ignore it.
pub fn Family.has_been_told(self) -> Bool {
  @paused.all(member => {
    status = status_of(member.pid)
    has_sigterm(status, "ShdPnd")
      or has_sigterm(status, "SigIgn")
      or Member.find(member.pid) != member
  })
}

// Sends the paused processes SIGCONT or SIGKILL. Children go first, because their parent might
// otherwise see that they're stopped, or exit and have the kernel hang them up.
pub fn Family.release(edit self, kind: unix.SignalKind) {
  proved require kind is :cont | :kill

  for member in reverse @paused.keys() { _ = member.signal(kind) }
  @paused = Set()
}

fn Member.find(pid: Pid) -> Member? { Member { pid, start_time: try info_of(pid)?.start_time } }

// Returns none if the process has gone or is hidden.
fn info_of(pid: Pid) -> unix.ProcessInfo? {
  match Machine.process(pid) {
    :ok(info) => info
    :failed(:missing | :denied) => none
    :failed(reason) => fail io.error("/proc/{pid}", reason)
  }
}

// Returns false if the process has gone, or belongs to another user.
fn Member.signal(self, kind: unix.SignalKind) -> Bool {
  ProcessControl.signal_exact(@pid, @start_time, kind) is :done
}

fn field(status: Str, name: Str) -> Str? {
  (_, rest) = status.cut_text("\n{name}:\t")
  (try rest).cut('\n').0
}

// Whether a status has SIGTERM in this set of signals, which is a mask in hexadecimal.
fn has_sigterm(status: Str, name: Str) -> Bool {
  mask = field(status, name)?.last_bytes(4).parse_digits(16) else return false
  mask & (1 << (unix.SignalKind.term.number - 1)) != 0
}
