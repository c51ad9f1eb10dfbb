// The processes that readers' shells have left behind, which this program adopts so that it can
// find them. One look at them serves every reader.
import exec
import io
import ./ending { ending_of }
import ./proc { Pid, children_of, session_of }

// No event tells when they exit, so they're polled: often while a reader's end depends on it, and
// otherwise just to reap them.
pub const look_interval = 10ms
pub const reap_interval = 1s

pub type Orphans {
  // The session in which each was first seen, or none if the last look failed.
  sessions: Map<Pid, Int>? = none,
  pub readonly looked_at: MonotonicTime,
}

// If the system refuses, every look fails, and they count as commands that can't be found.
pub fn Orphans.adopt(now: MonotonicTime) -> Orphans {
  _ = Exec.adopt_orphans()
  Orphans { looked_at: now }
}

// Reaps those that have exited, and notes the rest.
pub fn Orphans.look(edit self, now: MonotonicTime) {
  if Exec.unreaped() is :ok(exited) {
    for pid in exited {
      if Exec.take_adopted(pid) is :ok(child) { _ = ending_of(child) }
    }
  }

  @sessions = @find() catch _ { none }
  @looked_at = now
}

// Returns those that the last look found in these sessions, or none if it failed.
pub fn Orphans.last_seen_in(self, sessions: Set<Int>) -> List<Pid>? {
  members_of(try @sessions, sessions)
}

pub fn Orphans.now_in(self, sessions: Set<Int>) -> List<Pid> { members_of(@find(), sessions) }

fn members_of(found: Map<Pid, Int>, sessions: Set<Int>) -> List<Pid> {
  found.filter_map((pid, session) => if sessions.has(session) { pid } else { none })
}

// Includes those that have just exited, so a process can't hide by handing over to a child.
fn Orphans.find(self) -> Map<Pid, Int> {
  adopted = match (Exec.adopted(), Exec.unreaped()) {
    (:ok(running), :ok(exited)) => running + exited
    (:failed(reason), _) | (_, :failed(reason)) => fail io.error("/proc/self", reason)
  }

  var found = Map<Pid, Int>(), unvisited = adopted.filter_map(pid => Pid.of(pid))
  while unvisited.pop() is some(pid) {
    session = @sessions?.get(pid) else session_of(pid) else continue
    found[pid] = session

    // One that started a session of its own may have children in the one that it left.
    if session == pid {
      unvisited.append(children_of(pid).filter(child => session_of(child) != pid))
    }
  }

  found
}
