// These tests cut off a scripted command, whose processes are 20 and its child 30, below the
// tracker 10.
import exec { FakeExec, FakeStreams, Orphan, Script, Scripts }
import system { FakeDisk }
import tasks
import unix { FakeMachine, FakeProcess, Machine, ProcessControl, ProcessInfo, SignalKind }

with Fs, Disk, FileInfo, FileControl = FakeDisk.new()
with Exec, Scripts = FakeExec.new(), Net = FakeStreams.new()
with unix.Children = exec.FakeChildren.new()
with unix.Process, ProcessControl = FakeProcess.new(), Machine = FakeMachine.new()

fn add_process(pid: Int, parent: Int) {
  Machine.processes[pid] = ProcessInfo { name: "sh", parent, memory: none, start_time: 1 }
  ProcessControl.live_pids.push(pid)
}

fn write_proc(path: Path, text: Str) { Fs.files[path.display()] = copy text.bytes }

fn set_state(pid: Int, state: Str) {
  write_proc("/proc/{pid}/status", "Name:\tsh\nState:\t{state}\nShdPnd:\t4000\n")
}

// Starts a command that ignores SIGTERM, and whose processes stop as soon as they're told to.
fn start_stubborn() -> Process {
  Exec.register_once("/bin/sh", Script { steps: [:sleep(1h)], ignores_signals: true })
  process = Process.start("stubborn", notices_close: false)
  add_process(Exec.pid(process.child), parent: 10)
  for (pid, parent) in [(10, unix.Process.pid()), (20, 10), (30, 20)] {
    add_process(pid, parent)
    set_state(pid, "T")
    write_proc("/proc/{parent}/task/1/children", "{pid}")
  }

  process
}

// Takes the steps of a cut-off as they fall due, and returns how long they took.
fn Process.cut_off_fully(edit self) -> Duration {
  start = Clock.monotonic()
  orphans = Orphans.adopt(start)
  while @deadline(cut_off_at: start, Clock.monotonic()) is some(deadline) {
    _ = tasks.sleep(deadline - Clock.monotonic())
    @cut_off(orphans, Clock.monotonic())
    expect @input is not none
  }

  Clock.monotonic() - start
}

fn signals_to(pid: Int) -> List<SignalKind> {
  var kinds = ProcessControl.sent_signals.filter(sent => sent.pid == pid).map(sent => sent.what)
  kinds.dedup()
  kinds
}

test "SIGTERM waits for the holder, and SIGKILL for the grace" {
  var process = start_stubborn()
  Exec.register("/bin/sh", Script { steps: [:sleep(2s), :stdout("\n"), :read_to_end] })
  expect 7s <= process.cut_off_fully() < 7100ms
  expect Exec.signals == [:term, :kill]
  expect signals_to(each(20, 30)) == [:stop, :cont, :stop, :kill]
  expect Exec.start_settings[1].settings == [exec.unset("*"), exec.any_env("pids", "20 30")]
}

type PauseTrouble = hidden | no_children_file | not_ours | never_stops

test "commands that can't be paused get SIGKILL, and no SIGTERM" {
  var process = start_stubborn()
  Exec.register("/bin/sh", Script { steps: [:stdout("\n"), :read_to_end] })
  match each(PauseTrouble.all) {
    :hidden => _ = Machine.processes.swap_remove(10)
    :no_children_file => _ = Fs.files.swap_remove("/proc/10/task/1/children")
    :not_ours => ProcessControl.live_pids = []
    :never_stops => set_state(30, "R")
  }

  expect 5s <= process.cut_off_fully() < 5100ms
  expect Exec.signals == [:kill]
  expect not ProcessControl.sent_signals.any(sent => sent.what is :cont)
}

test "commands whose pipes can't be held get SIGKILL, and never run again" {
  var process = start_stubborn()
  holder = each(
    Script { runnable: false },
    Script { code: 2 },
    Script { steps: [:sleep(6s), :stdout("\n"), :read_to_end] },
  )
  Exec.register("/bin/sh", holder)
  expect 5s <= process.cut_off_fully() < 5100ms
  expect Exec.signals == [:kill]
  expect signals_to(each(20, 30)) == [:stop, :kill]
}

// Has the shell exit and leave 20 and 30 behind, next to another reader's orphan 40.
fn start_quitter() -> Process {
  process = start_stubborn()
  for (pid, session) in [(20, Exec.pid(process.child)), (40, 39)] {
    add_process(pid, unix.Process.pid())
    write_proc("/proc/{pid}/stat", "{pid} (a) b) S 1 {pid} {session} 0")
    Exec.orphans.push(Orphan { pid, is_running: true })
  }

  _ = tasks.sleep(2h)
  process
}

// Cuts off what the shell has left behind, and returns how long that took.
fn Process.clear_fully(edit self) -> Duration {
  start = Clock.monotonic()
  var orphans = Orphans.adopt(start)
  expect @reap(start) == :exited(0)
  loop {
    now = Clock.monotonic()
    orphans.look(now)
    if @has_gone(orphans, now) { return now - start }
    @cut_off(orphans, now)
    expect @input is not none
    deadline = @deadline(cut_off_at: none, now) else panic("no event would wake the loop")
    _ = tasks.sleep(deadline - now)
  }
}

test "what a shell leaves gets each step of a cut-off, and is given up on if it survives them" {
  var process = start_quitter()
  Exec.register("/bin/sh", Script { steps: [:stdout("\n"), :read_to_end] })
  expect 7s <= process.clear_fully() < 7100ms
  expect signals_to(each(20, 30)) == [:stop, :term, :cont, :stop, :kill]
  expect signals_to(40) == []
}

test "a cut-off starts again if the shell turns out to have exited by itself" {
  var process = start_quitter()
  Exec.register("/bin/sh", Script { steps: [:stdout("\n"), :read_to_end] })
  orphans = Orphans.adopt(Clock.monotonic())
  while process.stage is not :signaling(_) {
    process.cut_off(orphans, Clock.monotonic())
    _ = tasks.sleep(1ms)
  }

  _ = process.clear_fully()
  expect signals_to(each(20, 30)) == [:stop, :term, :cont, :stop, :kill]
}

test "the shell's group is killed, unless its ID has passed to another process" {
  var process = start_quitter()
  shell = Exec.pid(process.child)
  is_reused = each(false, true)
  if not is_reused { ProcessControl.live_pids.retain(pid => pid != shell) }
  Exec.register("/bin/sh", Script { runnable: false })
  _ = process.clear_fully()
  sent = ProcessControl.signal_group.calls.map(call => (call.args.group, call.args.what))
  expect sent.last() == if is_reused { none } else { (shell, SignalKind.kill) }
}

test "a pipe that can't be held isn't read while what the shell left may read it too" {
  var process = start_quitter()
  holder = each(
    Script { runnable: false },
    Script { code: 2 },
    Script { steps: [:sleep(6s), :stdout("\n"), :read_to_end] },
  )
  Exec.register("/bin/sh", holder)
  start = Clock.monotonic()
  var orphans = Orphans.adopt(start)
  expect process.reap(start) == :exited(0)
  orphans.look(start)
  expect process.has_leftovers(orphans)
  var probe = process.start_probe(written: 9, start)
  expect probe.poll(start + 4s) is :pending
  expect probe.poll(start + 5s) is :counted(none)
  expect process.input is not none and ProcessControl.sent_signals.is_empty()
}
