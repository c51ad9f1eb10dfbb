// Keeps the pipes between a reader's commands from ending when their writers exit.
import exec
import net
import ./own_shell

// A pipe doesn't end while anyone has it open for writing, and /proc lets us open another
// process's. A shell does that for us, since this program would need `may edit anything` to follow
// those links.
//
// A shell has few descriptors, so each pipe goes to a subshell, which waits on an input that never
// comes. The reading end is only there so that opening a named pipe can't block. If it were kept, a
// writer wouldn't notice that its reader had gone.
//
// It passes over a pipe that it isn't allowed to open. If any other can't be opened, or a subshell
// can't be started, the shell exits without answering.
const script = """
  exec 5<&0
  for pid in $pids; do
    for end in /proc/$pid/fd/*; do
      [ -p $end ] && [ -r $end ] && [ -w $end ] || continue
      if command exec 4<>$end 3>>$end 4<&-; then read -r _ <&5 &
      elif [ -p $end ]; then exit 1
      fi
    done
  done
  echo
  wait
  """

// Dropping it lets go of the pipes.
pub type Keeper { child: exec.Child, pub readonly pids: ProofOnly<List<Int>> }

// Starts to take hold of every pipe that these processes have open. Returns none if it can't start.
pub fn Keeper.start(pids: [Int]) -> Keeper? {
  claim if result is some(keeper) { keeper.pids == pids and exec.start returned :started(_) }

  options = exec.Start {
    input: :pipe,
    output: :pipe,
    group: :tree(0s),
    settings: [exec.unset("*"), exec.any_env("pids", pids.map(pid => "{pid}").join(" "))],
    input_permit: exec.any_input(),
  }

  :started(child) = exec.start(exec.any_shell("/bin/sh", script), options) else return none
  Keeper { child, pids: proof_only(pids) }
}

// Whether it has said that it holds all the pipes, which it only says once.
pub fn Keeper.has_just_answered(self) -> Bool {
  claim result == (Net.read_some returned :ok(1))

  own_shell.has_just_answered(@child)
}
