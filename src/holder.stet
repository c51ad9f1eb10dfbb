// Helpers that keep pipes from ending, by having them open for writing. Each answers once it has
// them all, and lets go when it's dropped.
import exec
import net
import ./helper

const input_script = """
  exec 4>/proc/self/fd/3
  echo
  read -r _
  """

// Holds a reader's input while that's probed.
pub type InputHolder { shell: exec.Child }

// Returns none if it can't start.
pub fn InputHolder.start(reading_end: net.Conn) -> InputHolder? {
  InputHolder { shell: try helper.start_on_input(input_script, reading_end) }
}

pub fn InputHolder.has_just_answered(self) -> Bool { helper.has_just_answered(@shell) }

// A shell has few descriptors, so each pipe goes to a subshell, which waits on an input that never
// comes. The reading end is only there so that opening a named pipe can't block. If it were kept, a
// writer wouldn't notice that its reader had gone.
//
// It passes over a pipe that it isn't allowed to open. If any other can't be opened, or a subshell
// can't be started, the shell exits without answering.
const pipeline_script = """
  exec 5<&0
  for pid in $pids; do
    for end in /proc/$pid/fd/*; do
      [ -p $end ] && [ -r $end ] && [ -w $end ] || continue
      if command exec 4<>$end 3>>$end 4<&-; then read -r _ <&5 &
      elif [ -p $end ]; then exit 1
      fi
    done
  done
  echo
  wait
  """

// Holds the pipes between a reader's commands during a cut-off.
pub type PipelineHolder { shell: exec.Child, pub readonly pids: ProofOnly<List<Int>> }

// Starts to take hold of every pipe that these processes have open. Returns none if it can't start.
pub fn PipelineHolder.start(pids: [Int]) -> PipelineHolder? {
  claim if result is some(holder) { holder.pids == pids and exec.start returned :started(_) }

  list = exec.any_env("pids", pids.map(pid => "{pid}").join(" "))
  shell = try helper.start(pipeline_script, :tree(0s), variables: [list])
  PipelineHolder { shell, pids: proof_only(pids) }
}

// Whether it has said that it holds all the pipes, which it only says once.
pub fn PipelineHolder.has_just_answered(self) -> Bool {
  claim result == (Net.read_some returned :ok(1))

  helper.has_just_answered(@shell)
}
