// All the processes of one reader, which are found through /proc.
import io
import unix
import ./orphans { Orphans }
import ./proc { Pid, children_of, field, session_of, state_of, status_of }

// The start time tells a process from a later one that has been given the same ID.
data Member { pid: Pid, start_time: Int }

pub type Family {
  shell: Pid?,
  // The process that std/exec puts above the shell, and that adopts its orphans.
  tracker: Pid? = none,
  // Once the shell and its tracker have gone, the rest are among this program's orphans, and are
  // known by their sessions: the shell's, and those of any processes that were ever paused.
  pub readonly is_orphaned: Bool = false,
  sessions: Set<Int>,
  paused: Set<Member> = Set(),  // Each comes after its parent.
}

pub fn Family.of(shell: Int) -> Family {
  Family { shell: Pid.of(shell), sessions: Set.of([shell]) }
}

pub fn Family.mark_orphaned(edit self) { @is_orphaned = true }

// Returns none if the shell has already exited by itself.
fn Family.find_tracker(self) -> Pid? {
  shell = try info_of(try @shell)
  tracker = try Pid.of(shell.parent)
  if info_of(tracker)?.parent == unix.Process.pid() { tracker } else { none }
}

// Whether the shell has left nothing running.
pub fn Family.has_gone(self, orphans: Orphans) -> Bool {
  proved require @is_orphaned

  orphans.last_seen_in(@sessions) is some([])
}

pub fn Family.paused_ids(self) -> List<Int> { @paused.map(member => member.pid) }

// Sends SIGSTOP to the processes that it can find, and returns whether all of them have come to
// rest. Until then they may start others, so call it again. Finding none doesn't count, since they
// may only be hidden.
pub fn Family.pause(edit self, orphans: Orphans) -> Bool {
  // It only says yes if it has paused some process, and every one that it met was at rest.
  claim if succeeds and result {
    not @paused_ids().is_empty() and Family.pause_one never returned false
  }

  // The eldest are listed again afterwards, since a process that exited may have left orphans.
  is_at_rest = if @is_orphaned {
    eldest = orphans.last_seen_in(@sessions) else return false
    if eldest.is_empty() { return not @paused.is_empty() }
    @signal_group(:stop)
    @pause_from(eldest) and orphans.now_in(@sessions) == eldest
  } else {
    if @tracker is none { @tracker = @find_tracker() }
    tracker = @tracker else return false
    eldest = children_of(tracker)
    @pause_from(eldest) and children_of(tracker) == eldest
  }

  is_at_rest and not @paused.is_empty()
}

// Returns whether these processes and their descendants are all at rest.
fn Family.pause_from(edit self, eldest: [Pid]) -> Bool {
  claim if succeeds and result { Family.pause_one never returned false }

  var unvisited = copy eldest, is_at_rest = true
  while unvisited.pop() is some(pid) {
    // Children wait for their parent, since a shell with job control goes on to its next command
    // if it sees one of them stop.
    if @pause_one(pid) { unvisited.append(children_of(pid)) } else { is_at_rest = false }
  }

  is_at_rest
}

// Returns whether the process is at rest, has gone or is out of reach.
fn Family.pause_one(edit self, pid: Pid) -> Bool {
  // A process only counts as paused once SIGSTOP has reached it, and not yet as being at rest.
  claim every member in @paused {
    (old @paused).has(member)
      or (ProcessControl.signal_exact(member.pid, member.start_time, :stop) returned :done
        and succeeds
        and not result)
  }

  member = Member.find(pid) else return true
  if not @paused.has(member) and session_of(pid) is some(session) { @sessions.add(session) }
  if not member.signal(:stop) { return true }
  if @paused.add(member) { return false }

  // One in state D is stuck in the kernel, as in a vfork of a child that's paused, and will stop as
  // it comes out.
  state_of(pid) is not some('R' | 'S')
}

// Sends the paused processes SIGTERM, when there's no tracker to do that.
pub fn Family.terminate(self) {
  for member in @paused { _ = member.signal(:term) }
}

// Reaches what the shell left in its own group, even if that forks too fast to be found.
fn Family.signal_group(self, kind: unix.SignalKind) {
  // If the shell's ID is in use again, the group has ended, and any of that name is another's.
  if @shell is some(shell) and not unix.Process.is_alive(shell) {
    _ = ProcessControl.signal_group(shell, kind)
  }
}

// Whether SIGTERM has reached each paused process that doesn't ignore it.
pub fn Family.has_been_told(self) -> Bool {
  @paused.all(member => {
    status = status_of(member.pid)
    has_sigterm(status, "ShdPnd") or has_sigterm(status, "SigIgn") or not member.is_running()
  })
}

// Sends the paused processes SIGCONT or SIGKILL. Children go first, because their parent might
// otherwise see that they're stopped, or exit and have the kernel hang them up.
pub fn Family.release(edit self, kind: unix.SignalKind) {
  proved require kind is :cont | :kill

  for member in reverse @paused.keys() { _ = member.signal(kind) }
  if @is_orphaned { @signal_group(kind) }
  @paused = Set()
}

fn Member.find(pid: Pid) -> Member? { Member { pid, start_time: try info_of(pid)?.start_time } }

fn Member.is_running(self) -> Bool { Member.find(@pid) == self }

// Returns none if the process has gone or is hidden.
fn info_of(pid: Pid) -> unix.ProcessInfo? {
  match Machine.process(pid) {
    :ok(info) => info
    :failed(:missing | :denied) => none
    :failed(reason) => fail io.error("/proc/{pid}", reason)
  }
}

// Returns false if the process has gone, or belongs to another user.
fn Member.signal(self, kind: unix.SignalKind) -> Bool {
  ProcessControl.signal_exact(@pid, @start_time, kind) is :done
}

// Whether a status has SIGTERM in this set of signals, which is a mask in hexadecimal.
fn has_sigterm(status: Str, name: Str) -> Bool {
  mask = field(status, name)?.last_bytes(4).parse_digits(16) else return false
  mask & (1 << (unix.SignalKind.term.number - 1)) != 0
}
