// How a child process ended.
import exec

// It had an exit code, or was killed by a signal.
pub type Ending = exited(Int) | killed(Int)

pub fn Ending.describe(self) -> Text {
  match self {
    :exited(code) => "exit code {code}"
    :killed(signal) => "signal {signal}"
  }
}

// Reaps the child if it has ended, and never waits for it to.
pub fn ending_of(child: exec.Child) -> Ending? {
  claim before exec.wait_for_end(_) { Exec.has_ended returned true }
  claim match result {
    some(:exited(code)) => exec.wait_for_end returned :exited(code)
    some(:killed(signal)) => exec.wait_for_end returned :killed(signal)
    none => Exec.has_ended returned false or exec.wait_for_end returned :timed_out
  }

  if not Exec.has_ended(child) { return none }
  match exec.wait_for_end(child) {
    :exited(code) => :exited(code)
    :killed(signal) => :killed(signal)
    :timed_out => none  // This task was canceled, and the status is left for next time.
    :gone => panic("a child is only reaped once")
  }
}
