// These tests run the real main on a simulated machine, where `shell` stands in for /bin/sh.
import exec
import io
import sim
import sockets
import tasks
import unix { Machine, ProcessControl, ProcessInfo }
import server/scenarios { CommandResult, read_file, run_command, start_command, write_file }
import ./error_stream { ErrorStream }

// Plays a command line such as "save out", whose words are steps.
fn shell(_program: Str) -> u8 {
  line = Env.args().last() else panic("the shell is given a line")

  // A simulated pipe doesn't keep unread bytes, so a proxy has nothing to tell.
  if line.contains("/proc/self/fd") { return 0 }

  if line.contains("$pids") { return pipeline_holder() }

  var words = Deque.of("{line}".words().map(word => copy word))
  while words.pop_front() is some(step) {
    argument = words.pop_front() else panic("{step} needs an argument")
    match step {
      "sleep" => _ = tasks.sleep(Duration.from_seconds(argument.to_int() else panic("no number")))
      "nap" => _ = tasks.sleep(Duration.from_ms(argument.to_int() else panic("no number")))
      "exit" => return u8(argument.to_int() else panic("no number"))
      // The file is only saved if the command sees the end of its input.
      "save" => io.save("./{argument}", io.read_stdin()) catch _ { return 99 }
      "read" => for _ in 0..(argument.to_int() else panic("no number")) {
        _ = io.read_stdin_chunk() catch _ { return 99 }
      }
      // It exits with 1 or hangs just the first time, which leaves this file.
      "crash_once" | "hang_once" => {
        is_first = not (io.exists("./{argument}") catch _ { return 99 })
        io.save("./{argument}", "") catch _ { return 99 }
        if is_first and step == "crash_once" { return 1 }
        if is_first { _ = tasks.sleep(1h) }
      }
      // The first start hangs, and takes so many milliseconds to exit with 0 after SIGTERM.
      "tidy_once" => if Env.get("FANOUT_RESTARTS") is some(restarts) and restarts == "0" {
        _ = sockets.until_signal([:term], 1s, () => tasks.sleep(1h))
        _ = tasks.sleep(Duration.from_ms(argument.to_int() else panic("no number")))
        return 0
      }
      else => panic("unknown step {step}")
    }
  }

  0
}

fn pipeline_holder() -> u8 {
  io.write_stdout("\n") catch _ { return 1 }
  _ = io.read_stdin() catch _ { return 1 }
  0
}

// The simulated machine has no /proc. In this one, every reader's tracker is process 2, which has
// one child, and that has always had SIGTERM. src/process.tests has the cut-offs that go wrong.
const tracker = 2

data FakeProc {}

FakeProc is Machine {
  forward memory, system, stay_awake

  fn process(self, pid: Int) -> Machine.process {
    parent = if pid == tracker { unix.Process.pid() } else { tracker }
    :ok(ProcessInfo { name: "sh", parent, memory: none, start_time: 1 })
  }
}

FakeProc is ProcessControl {
  forward signal,
    signal_group,
    wait_for_exit,
    set_resource_limit,
    nice,
    set_affinity,
    lock_memory,
    umask

  fn signal_exact(
    self,
    _pid: Int,
    _start_time: Int,
    _what: unix.SignalKind,
  ) -> ProcessControl.signal_exact {
    :done
  }
}

// Nor can it open standard error as a stream. This one always has room, and
// test/optional_failure.sh has one that doesn't.
data RoomyStderr {}

RoomyStderr is ErrorStream {
  fn write_some(self, bytes: [u8]) -> Size? {
    if unix.Stderr.write(bytes) is :done { bytes.size } else { none }
  }

  fn room(self) -> exec.Awaited? { none }
}

fn main_with_fakes() -> u8 {
  with Machine, ProcessControl = FakeProc {}, ErrorStream = RoomyStderr {} { main() }
}

fn with_tool(scene: fn()) {
  scenarios.run(
    main_with_fakes,
    autostart: false,
    files: [("/proc/2/task/1/children", "3"), ("/proc/3/status", "\nShdPnd:\t4000\n")],
    other_programs: shell,
    scene,
  )
}

test "every reader gets the stream, and the account says so" with scenarios {
  with_tool(() => {
    expect run_command("-e backup block 'save a' -o index block 'sleep 9 save b'", "one\ntwo")
      == CommandResult {
        stderr: """
          fanout: read 2 records (7 bytes)
          reader  role       policy  records sent  missed  bytes sent  missed  result
          backup  essential  block              2       0           7       0  complete
          index   optional   block              2       0           7       0  complete

          """,
      }

    expect read_file("a") == "one\ntwo" and read_file("b") == "one\ntwo"
  })
}

test "an essential reader that quits cuts the others off, without an end of input" with scenarios {
  with_tool(() => {
    tool = start_command("-e backup block 'sleep 1 exit 4' -o index block 'save b'")
    expect tool.wait_for_exit(1m) == 1
    expect tool.stderr().contains("because backup failed")
    expect read_file("b") is none
  })
}

test "a failure is told once, while the stream goes on" with scenarios {
  with_tool(() => {
    tool = start_command("-e backup block 'save a' -o preview skip 'exit 0'")
    for line in ["one\n", "two\n"] {
      tool.type_text(line)
      _ = tasks.sleep(1s)
      expect tool.stderr() == "fanout: preview failed: quit before the end of the stream\n"
    }

    tool.close_input()
    expect tool.wait_for_exit(1m) == 0 and read_file("a") == "one\ntwo\n"
  })
}

test "the time to drain starts when the essential readers have finished" with scenarios {
  with_tool(() => {
    readers = "-e backup block 'sleep 100 save a' -o soon skip 'sleep 105 save b' -o late skip 'sleep 115 save c'"
    result = run_command("--drain 10s {readers}", "one\n")
    expect result.exit_code == 0 and result.stderr.contains("late failed: ran out of time to drain")
    expect read_file("a") == "one\n" and read_file("b") == "one\n" and read_file("c") is none
  })
}

test "a signal cuts the readers off, and there's still an account" with scenarios {
  with_tool(() => {
    tool = start_command("--report r -e backup block 'save a' -o preview skip 'save b'")
    tool.type_text("one\ntw")
    _ = tasks.sleep(1s)
    tool.signal(:term)
    expect tool.wait_for_exit(1m) == 143
    expect tool.stderr() == """
      fanout: stopped after 1 record (6 bytes), because a signal arrived
      reader   role       policy  records sent  missed  bytes sent  missed  result
      backup   essential  block              1       0           6       0  failed: cut off when the run stopped (signal 15)
      preview  optional   skip               1       0           4       2  failed: cut off when the run stopped (signal 15)

      """
    expect read_file("a") is none and read_file("b") is none
    report = read_file("r") else ""
    expect report.contains(`"input_ended":false,"stopped_because":"a signal arrived"`)
    expect report.contains(`"offered":{"bytes":6,"records":1}`)
    expect report.contains(`"sent":{"bytes":6,"records":1},"missed":{"bytes":0,"records":0}`)
    expect report.contains(`"sent":{"bytes":4,"records":1},"missed":{"bytes":2,"records":0}`)
  })
}

test "the account can be saved as JSON" with scenarios {
  with_tool(() => {
    result = run_command("--report r -e all spill=0 'save a' -o some skip 'save b exit 5'", "a\nb")
    expect result.exit_code == 0
    expect read_file("r")
      == `{"offered":{"bytes":3,"records":2},"input_ended":true,"readers":[`
        + `{"name":"all","essential":true,"policy":"spill","status":"complete","exit_code":0,`
        + `"sent":{"bytes":3,"records":2},"missed":{"bytes":0,"records":0}},`
        + `{"name":"some","essential":false,"policy":"skip","status":"failed",`
        + `"reason":"ended with an error","exit_code":5,`
        + `"sent":{"bytes":3,"records":2},"missed":{"bytes":0,"records":0}}]}`
        + "\n"
  })
}

test "a report that can't be saved is an error, and the account is still printed" with scenarios {
  with_tool(() => {
    write_file("folder/file", "")
    result = run_command("--report folder -e backup block 'save a'", "a\n")
    expect result.exit_code == 3 and result.stderr.contains("complete")
    expect result.stderr.contains("the report wasn't saved")
  })
}

test "an essential reader that crashes is started again a second later" with scenarios {
  with_tool(() => {
    readers = "-e backup block 'save a' -e index block 'crash_once flag save b'"
    tool = start_command("--restart index 1 {readers}")
    _ = tasks.sleep(900ms)
    tool.type_text("one\n")
    expect tool.stderr() == ""
    _ = tasks.sleep(200ms)
    expect tool.stderr()
      == "fanout: index crashed (exit code 1), and is starting again: restart 1\n"
    tool.close_input()
    expect tool.wait_for_exit(1m) == 0
    expect read_file("a") == "one\n" and read_file("b") == "one\n"
  })
}

test "a reader that keeps crashing fails when it has no restart left" with scenarios {
  with_tool(() => {
    tool = start_command("-e backup block 'save a' -e index skip 'exit 4' --restart index 3")
    expect tool.wait_for_exit(1m) == 1 and read_file("a") is none
    expect tool.stderr().count("starting again") == 3
    expect tool.stderr().contains("because index failed")
    expect tool.stderr().ends_with("quit before the end of the stream (exit code 4), restarts: 3\n")
  })
}

test "the account tells of any restarts, and the report has a count for each --restart"
    with scenarios {
  with_tool(() => {
    readers = "-e once block 'crash_once flag save a' -o never skip 'save b' -o plain skip 'save c'"
    tool = start_command("--report r --restart once 1000000 --restart never 1 {readers}")
    _ = tasks.sleep(500ms)
    tool.type_text("one\n")
    tool.close_input()
    expect tool.wait_for_exit(1m) == 0
    expect tool.stderr() == """
      fanout: once crashed (exit code 1), and is starting again: restart 1
      fanout: read 1 record (4 bytes)
      reader  role       policy  records sent  missed  bytes sent  missed  result
      once    essential  block              1       0           4       0  complete, restarts: 1
      never   optional   skip               1       0           4       0  complete
      plain   optional   skip               1       0           4       0  complete

      """
    report = read_file("r") else ""
    expect report.contains(`"policy":"block","status":"complete","exit_code":0,"restarts":1,`)
    expect report.contains(`"policy":"skip","status":"complete","exit_code":0,"restarts":0,`)
    expect report.count("restarts") == 2
  })
}

type CallOff = signal | essential_fails | drain | allowance

test "a restart is called off at once if the reader is cut off while it waits" with scenarios {
  call_off = each(CallOff.all)
  with_tool(() => {
    backup = if call_off is :essential_fails { "nap 500 exit 4" } else { "save a" }
    readers = "-e backup block '{backup}' -o index spill=0 'crash_once flag save b'"
    tool = start_command("-m 4 --drain 10ms --restart index 9 {readers}")
    _ = tasks.sleep(500ms)
    match call_off {
      :signal => tool.signal(:term)
      :essential_fails => {}
      :drain => tool.close_input()
      :allowance => {
        tool.type_text("one\ntwo\n")
        tool.close_input()
      }
    }

    (exit_code, reason) = match call_off {
      :signal => (143, "cut off when the run stopped")
      :essential_fails => (1, "cut off when the run stopped")
      :drain => (0, "ran out of time to drain")
      :allowance => (0, "used up its disk allowance")
    }

    expect tool.wait_for_exit(200ms) == exit_code
    expect tool.stderr().ends_with("failed: {reason} (exit code 1)\n")
    expect not tool.stderr().contains("starting again") and read_file("b") is none
  })
}

// This is more than a small memory, an outbox and a pipe can hold between them.
fn long_input() -> Text {
  List.filled_by(4000, number => number.zero_pad(63)).join("\n")
}

test "however an optional reader fails, the others get the whole stream at once" with scenarios {
  (reader, reason) = each(
    ("block 'exit 0'", "quit"),
    ("block 'sleep 3 exit 4'", "quit"),
    ("spill=1M 'sleep 3'", "quit"),
    ("skip 'exit 4'", "quit"),
    ("block 'save c exit 4'", "ended with an error"),
    ("spill=0 'sleep 999'", "used up its disk allowance"),
    ("spill=8K 'sleep 999'", "used up its disk allowance"),
  )
  with_tool(() => {
    start = Clock.monotonic()
    readers = "-e backup block 'save a' -o weak {reader} -o index spill=1M 'sleep 5 save b'"
    result = run_command("-m 32K -d . {readers}", long_input())
    expect result.exit_code == 0 and Clock.monotonic() - start < 10s
    expect result.stderr.contains("weak failed: {reason}")
    expect read_file("a") == long_input() and read_file("b") == long_input()
  })
}

test "whatever fails, a lossless reader that sees the end has had every byte" with scenarios {
  set_time_limit(120s)

  input = long_input()
  readers = "-e backup block 'save a' -e index spill=1M 'sleep 5 save b' -o preview skip 'sleep 1'"
  with_tool(() => {
    var exit_code = 0
    simulate(() => {
      exit_code = run_command("-m 32K -d . {readers}", input).exit_code
    })

    for name in ["a", "b"] {
      if read_file(name) is some(saved) { expect saved == input } else { expect exit_code != 0 }
    }
  })
}

const every_policy: List<Text> = ["block", "spill=1M", "skip", "skip=1K"]

type NextMove = end | byte | signal | other_fails

test "when a reader exits with 0 and nothing to read, what the input does next decides"
    with scenarios {
  role = each("-e", "-o")
  policy = every_policy[each(0..every_policy.size)]
  next = each(NextMove.all)
  (has_others, text) = each((false, ""), (false, "one\n"), (true, ""), (true, "one\n"))
  if next is :other_fails and not has_others { return }
  with_tool(() => {
    command = if text == "" { "exit 0" } else { "read 1" }
    backup = if next is :other_fails { "sleep 101 exit 4" } else { "save b" }
    others = if has_others { "-e twin block '{command}' -e backup block '{backup}'" } else { "" }
    tool = start_command("-d . --drain 0s {role} early {policy} '{command}' {others}")
    if text != "" { tool.type_text(text) }
    _ = tasks.sleep(100s)
    expect tool.stderr() == ""
    match next {
      :end => tool.close_input()
      :byte => tool.type_text("t")
      :signal => tool.signal(:term)
      :other_fails => {}
    }

    expect tool.wait_for_exit(2s) == match next {
      :end => 0
      :byte => if role == "-e" or has_others { 1 } else { 0 }
      :signal => 143
      :other_fails => 1
    }

    result = if next is :end {
      "complete"
    } else {
      "quit before the end of the stream (exit code 0)"
    }

    for row in tool.stderr().lines() {
      if row.starts_with("early ") or row.starts_with("twin ") { expect row.ends_with(result) }
    }

    expect tool.stderr().contains("\nearly ")
    expect read_file("b") == if has_others and next is :end { text } else { none }
  })
}

test "the others carry on while the input has yet to decide for a reader" with scenarios {
  with_tool(() => {
    readers = "-o early block 'read 1' -e late block 'sleep 5 crash_once flag read 1 save b'"
    tool = start_command("--restart late 1 --replay late 1K {readers}")
    tool.type_text("one\n")
    _ = tasks.sleep(20s)
    expect tool.stderr() == "fanout: late crashed (exit code 1), and is starting again: restart 1\n"
    tool.close_input()
    expect tool.wait_for_exit(1s) == 0 and tool.stderr().count("complete") == 2
  })
}

test "a reader that has caught up still quits at once if it exits with an error, or is due more"
    with scenarios {
  (reader, text) = each(("block 'read 1 exit 4'", "one\n"), ("skip 'read 1'", "one\ntw"))
  with_tool(() => {
    tool = start_command("-e early {reader}")
    tool.type_text(text)
    expect tool.wait_for_exit(1s) == 1 and tool.stderr().contains("failed: quit")
  })
}

test "an optional reader that hangs fails when its time is up, and holds nobody up from then on"
    with scenarios {
  policy = every_policy[each(0..every_policy.size)]
  with_tool(() => {
    readers = "-e backup block 'save a' -o index {policy} 'sleep 999 save b'"
    tool = start_command("-m 32K -d . --report r {readers} --stall index 2500ms")
    tool.type_text(long_input())
    tool.close_input()
    _ = tasks.sleep(2450ms)
    expect tool.stderr() == "" and (read_file("a") is none) == (policy == "block")
    expect tool.wait_for_exit(150ms) == 0
    expect tool.stderr().starts_with("fanout: index failed: stalled\n")
    expect tool.stderr().ends_with("failed: stalled (signal 15)\n")
    expect (read_file("r") else "").contains(`"status":"failed","reason":"stalled","signal":15`)
    expect read_file("a") == long_input() and read_file("b") is none
  })
}

test "an essential reader that stalls fails the run, and stops it unless the input has ended"
    with scenarios {
  policy = every_policy[each(0..every_policy.size)]
  has_input_ended = each(false, true)
  with_tool(() => {
    readers = "-e backup block 'sleep 5 save a' -e index {policy} 'sleep 999 save b'"
    tool = start_command("-d . --stall index 2s {readers}")
    tool.type_text(long_input())
    if has_input_ended { tool.close_input() }
    expect tool.wait_for_exit(6s) == 1 and tool.stderr().contains("index failed: stalled")
    expect read_file("a") == if has_input_ended { long_input() } else { none }
    expect read_file("b") is none
  })
}

test "a quiet stream, and a command that's finishing its work, are left alone" with scenarios {
  policy = every_policy[each(0..every_policy.size)]
  with_tool(() => {
    tool = start_command("-d . --stall index 1s -e index {policy} 'sleep 30 save a sleep 30'")
    for text in ["one\ntw", "o\n"] {
      _ = tasks.sleep(20s)
      tool.type_text(text)
    }

    tool.close_input()
    expect tool.wait_for_exit(1m) == 0 and read_file("a") == "one\ntwo\n"
  })
}

test "the time to stall only begins when there's something to write" with scenarios {
  with_tool(() => {
    tool = start_command("--stall index 1s -e index block 'nap 20900 save a sleep 30'")
    tool.type_text("one\n")
    _ = tasks.sleep(20s)
    tool.type_text(long_input())
    tool.close_input()
    expect tool.wait_for_exit(1m) == 0 and read_file("a") == "one\n{long_input()}"
  })
}

test "the time to stall starts afresh whenever the pipe takes any" with scenarios {
  (last_nap, exit_code) = each((900, 0), (1100, 1))
  with_tool(() => {
    command = "nap 900 read 1 nap 900 read 1 nap {last_nap} save a"
    result = run_command("--stall index 1s -e index block '{command}'", long_input().repeat(2))
    expect result.exit_code == exit_code and result.stderr.contains("stalled") == (exit_code == 1)
  })
}

test "a reader that waits for another doesn't stall, and nor does one without --stall"
    with scenarios {
  with_tool(() => {
    readers = "-e backup block 'save a' -e index block 'sleep 100 save b'"
    expect run_command("-m 32K --stall backup 1s {readers}", long_input()).exit_code == 0
    expect read_file("a") == long_input() and read_file("b") == long_input()
  })
}

test "a reader that stalls is started again a second later, and the time starts afresh"
    with scenarios {
  sim.set_max_delay(0ms)

  (role, policy) = each(("-e", "block"), ("-e", "skip"), ("-o", "spill=1M"), ("-o", "skip=1K"))
  with_tool(() => {
    readers = "-e backup block 'save a' {role} index {policy} 'hang_once flag nap 1900 save b'"
    tool = start_command("-d . --stall index 2s --restart index 1 {readers}")
    tool.type_text(long_input())
    tool.close_input()
    _ = tasks.sleep(1990ms)
    expect tool.stderr() == ""
    _ = tasks.sleep(20ms)
    notice = "fanout: index stalled, and is being cut off for restart 1\n"
    expect tool.stderr() == notice
    _ = tasks.sleep(2880ms)
    expect read_file("b") is none
    expect tool.wait_for_exit(50ms) == 0 and read_file("a") == long_input()
    expect tool.stderr().starts_with("{notice}fanout: read 4,000 records")
    expect tool.stderr().ends_with("complete, restarts: 1\n")
  })
}

test "the second counts from the stall, but the new start waits for the old to go" with scenarios {
  sim.set_max_delay(0ms)

  (tidy_ms, delay) = each((0, 1s), (800, 1s), (3000, 3s), (999000, 5s))
  with_tool(() => {
    start = Clock.monotonic()
    reader = "-e index block 'tidy_once {tidy_ms} save a'"
    expect run_command("--stall index 2s --restart index 1 {reader}", long_input()).exit_code == 0
    expect 2s + delay <= Clock.monotonic() - start < 2s + delay + 50ms
  })
}

test "stalls and crashes share the restarts, and a stall with none left fails" with scenarios {
  with_tool(() => {
    reader = "-e index block 'hang_once a crash_once b sleep 999'"
    result = run_command("--stall index 5s --restart index 3 {reader}", long_input().repeat(2))
    expect result.exit_code == 1
    expect result.stderr.starts_with("""
      fanout: index stalled, and is being cut off for restart 1
      fanout: index crashed (exit code 1), and is starting again: restart 2
      fanout: index stalled, and is being cut off for restart 3
      fanout: index failed: stalled

      """)
    expect result.stderr.ends_with("failed: stalled (signal 15), restarts: 3\n")
  })
}

test "a restart after a stall is called off if the time to drain runs out" with scenarios {
  with_tool(() => {
    readers = "-e backup block 'save a' -o index skip 'hang_once flag save b'"
    result =
      run_command("--drain 1500ms --stall index 1s --restart index 1 {readers}", long_input())
    expect result.exit_code == 0 and result.stderr.contains("index stalled")
    expect result.stderr.ends_with("failed: ran out of time to drain (signal 15)\n")
    expect read_file("b") is none
  })
}

test "the time to stall is written as for --drain" with scenarios {
  time = each("1us", "1.5s", "1h30m", "PT5M", "2 days", "36000y")
  with_tool(() => {
    expect run_command("--drain '{time}' --stall a '{time}' -e a block 'save a'", "a").exit_code
      == 0
  })
}

const times_message = "--restart for a has to be a number from 1 to 1000000"
const replay_message = "--replay for a has to be a size of up to 64M, such as 64K"
const stall_message = "--stall for a has to be a length of time above zero, such as 30s"

fn among_readers(options: Str) -> Text { "-e a block x {options} -o b block x -o c skip x" }

table Mistake     | arguments: Text                          | message: Str {
  no_readers      | ""                                       | "name a reader with --essential or --optional"
  same_name       | "-e a block x -o a block y"              | "two readers are named a"
  same_skip_name  | "-e backup block cat -o backup skip cat" | "two readers are named backup"
  no_name         | "-e '' block x"                          | "a reader needs a name"
  no_command      | "-e a block ' '"                         | "a needs a command"
  bad_policy      | "-e a wait x"                            | "the policy of a has to be block, spill=SIZE, skip or skip=SIZE"
  no_folder       | "-d gone -e a spill=1M x"                | "can't spill to \"gone\": no such file or folder"
  no_place        | "--report gone/r -e a block x"           | "--report gone/r has no folder to go in"
  no_memory       | "-m 0 -e a block x"                      | "--memory has to be a size from 1 to 1T, such as 64M"
  unknown_restart | among_readers("--restart x 1")           | "no reader is named x"
  two_restarts    | among_readers("--restart a 1 --restart a 1") | "--restart was given twice for a"
  optional_block  | among_readers("--restart b 1")           | "b can't have --restart, since an optional block reader would hold everyone up"
  zero_times      | among_readers("--restart a 0")           | times_message
  negative_times  | among_readers("--restart a -1")          | times_message
  too_many_times  | among_readers("--restart a 1000001")     | times_message
  bad_times       | among_readers("--restart a 1K")          | times_message
  unknown_replay  | among_readers("--replay x 1")            | "no reader is named x"
  no_restart      | among_readers("--replay a 0")            | "--replay for a needs --restart"
  two_replays     | among_readers("--replay a 0 --restart a 1 --replay a 0") | "--replay was given twice for a"
  skip_replay     | among_readers("--restart c 1 --replay c 1") | "c can't have --replay, since it's a skip reader"
  large_replay    | among_readers("--restart a 1 --replay a 67108865") | replay_message
  bad_replay      | among_readers("--restart a 1 --replay a -1") | replay_message
  unknown_stall   | "-e a block x --stall x 1s"              | "no reader is named x"
  two_stalls      | "-e a block x --stall a 1s --stall a 1s" | "--stall was given twice for a"
  bare_zero       | "-e a block x --stall a 0"               | stall_message
  zero_time       | "-e a block x --stall a 0s"              | stall_message
  negative_time   | "-e a block x --stall a -1s"             | stall_message
  no_unit         | "-e a block x --stall a 5"               | stall_message
  no_time         | "-e a block x --stall a soon"            | stall_message
  empty_time      | "-e a block x --stall a ''"              | stall_message
  tiny_time       | "-e a block x --stall a 1.5us"           | stall_message
  huge_time       | "-e a block x --stall a 40000y"          | stall_message
}

test "a wrong command line starts nothing, and is told what's wrong" with scenarios {
  mistake = each(Mistake.all)
  with_tool(() => {
    expect run_command(mistake.arguments)
      == CommandResult { exit_code: 2, stderr: "fanout: {mistake.message}\n" }
  })
}
