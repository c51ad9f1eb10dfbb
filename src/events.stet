// Waiting for whichever of several pipes and children is ready first.
import exec
import net
import tasks

// Returns once any of them is ready, or the time is up.
pub fn wait_for_any(awaited: [exec.Awaited], timeout: Duration) {
  tasks.limit_waits(timeout, () => {
    match Exec.wait_for_any(awaited) {
      :ready(indexes) => if not indexes.all(index => is_false_alarm(awaited[index])) { return }
      :unknown => {}
      else => return
    }

    // The system can't wait for all of these at once, so each gets a task.
    tasks.each_index(awaited.size, index => {
      match awaited[index] {
        :child(child) => _ = Exec.wait_without_reaping(child)
        :readable(pipe) => _ = Net.wait_for_any([pipe], [])
        :writable(pipe) => _ = Net.wait_for_any([], [pipe])
      }

      tasks.cancel_siblings()
    })
  })
}

// A command that has ever been paused is reported as ready from then on.
fn is_false_alarm(ready: exec.Awaited) -> Bool {
  ready is :child(child) and not Exec.has_ended(child)
}
