// The command line.
import cli
import settings
import ./policy { Policy, Replay, Request, Restart, StallTime, Terms, Times, parse_size }
import ./ring { Capacity }

// Copies standard input to several commands, each with its own policy for falling behind.
//
// Each COMMAND is a line for the shell. When its reader is too far behind, its POLICY says to:
// block       hold everyone up
// spill=SIZE  keep up to SIZE more on disk; past that, drop it, or wait if it's essential
// skip        skip its oldest whole records
// skip=SIZE   the same, as soon as it's SIZE behind
pub data Options {
  readers: List<ReaderOption>,
  restart: List<(Text, Text)>,  // start that reader again if it crashes, at most so many times
  replay: List<(Text, Text)>,  // then send it up to so much again, since it may have read ahead
  stall: List<(Text, Text)>,  // give up on that reader if its pipe takes nothing for so long
  memory: Text = "16M",  // how much of the backlog to keep in memory
  spill_dir: cli.File?,  // where to keep the rest ($TMPDIR or /var/tmp by default)
  drain: Duration?,  // how long to wait for optional readers, once the rest have finished
  report: cli.File?,  // also save the account there, as JSON
  null: Bool,  // records end with a NUL, and not a newline
}

pub Options is cli.Cli {
  restart as "--restart NAME TIMES"
  replay as "--replay NAME SIZE"
  stall as "--stall NAME DURATION"
  memory as "-m --memory SIZE"
  spill_dir as "-d --spill-dir FOLDER"
  drain as "--drain DURATION"
  report as "--report FILE"
  null as "-0 --null"
}

pub type ReaderOption =
  | essential(Text, Text, Text)  // a reader that the run can't do without
  | optional(Text, Text, Text)   // a reader that may fail

pub ReaderOption is cli.Cli {
  essential as "-e --essential NAME POLICY COMMAND"
  optional as "-o --optional NAME POLICY COMMAND"
}

pub data Invalid { message: Text }

pub fn Options.delimiter(self) -> u8 {
  if @null { 0 } else { '\n' }
}

pub fn Options.spill_folder(self) -> Path {
  // /tmp is often kept in memory.
  @spill_dir?.path() else settings.path("TMPDIR") else "/var/tmp"
}

pub fn Options.capacity(self) -> Capacity {
  if parse_size(@memory) is some(size) and Capacity.of(size) is some(capacity) { return capacity }
  fail Invalid { message: "--memory has to be a size from 1 to 1T, such as 64M" }
}

pub fn Options.requests(self) -> List<Request> {
  var requests = List<Request>()
  for reader in @readers {
    request = reader.request()
    if requests.any(earlier => earlier.terms.name == request.terms.name) {
      fail Invalid { message: "two readers are named {request.terms.name}" }
    }

    requests.push(request)
  }

  if requests.is_empty() {
    fail Invalid { message: "name a reader with --essential or --optional" }
  }

  for (name, times) in @restart {
    add_restart(edit requests[find(requests, name)].terms, times)
  }

  var replayed = Set<Text>()
  for (name, size) in @replay {
    if not replayed.add(name) {
      fail Invalid { message: "--replay was given twice for {name}" }
    }

    add_replay(edit requests[find(requests, name)].terms, size)
  }

  for (name, time) in @stall { add_stall(edit requests[find(requests, name)].terms, time) }

  requests
}

fn find(requests: [Request], name: Str) -> Size {
  requests.find_where(request => request.terms.name == name)
    else fail Invalid { message: "no reader is named {name}" }
}

fn add_restart(edit terms: Terms, text: Str) {
  if terms.restart is not none {
    fail Invalid { message: "--restart was given twice for {terms.name}" }
  }

  if terms.policy is :block and not terms.is_essential {
    fail Invalid {
      message: "{terms.name} can't have --restart, since an optional block reader would hold everyone up",
    }
  }

  times = parse_times(text)
    else fail Invalid { message: "--restart for {terms.name} has to be a number from 1 to 1000000" }

  terms.restart = Restart { times }
}

fn add_replay(edit terms: Terms, text: Str) {
  restart = terms.restart else fail Invalid { message: "--replay for {terms.name} needs --restart" }
  if terms.policy is :skip(_) {
    fail Invalid { message: "{terms.name} can't have --replay, since it's a skip reader" }
  }

  replay = parse_replay(text) else fail Invalid {
    message: "--replay for {terms.name} has to be a size of up to 64M, such as 64K",
  }

  terms.restart = Restart { ..restart, replay }
}

fn add_stall(edit terms: Terms, text: Str) {
  if terms.stall_time is not none {
    fail Invalid { message: "--stall was given twice for {terms.name}" }
  }

  time = parse_stall_time(text) else fail Invalid {
    message: "--stall for {terms.name} has to be a length of time above zero, such as 30s",
  }

  terms.stall_time = time
}

fn parse_times(text: Str) -> Times? { Times.of(try text.parse_digits(10)) }

fn parse_replay(text: Str) -> Replay? { Replay.of(try parse_size(text)) }

data TimeOption { time: Duration }

TimeOption is cli.Cli

// This goes through std/cli as --drain does, since `time.parse_duration` accepts a little more.
fn parse_stall_time(text: Str) -> StallTime? {
  option = cli.parse<TimeOption>("fanout", ["--time={text}"]) catch _ { return none }
  StallTime.of(option.time)
}

fn ReaderOption.request(self) -> Request {
  match self {
    :essential(name, policy, command) | :optional(name, policy, command) => {
      if name.is_blank() { fail Invalid { message: "a reader needs a name" } }
      if command.is_blank() { fail Invalid { message: "{name} needs a command" } }
      terms = Terms {
        name,
        policy: Policy.parse(policy) else fail Invalid {
          message: "the policy of {name} has to be block, spill=SIZE, skip or skip=SIZE",
        },
        is_essential: self is :essential(_, _, _),
      }

      Request { terms, command }
    }
  }
}
