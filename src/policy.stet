// What the user asks for each reader.
import settings

// What happens when a reader falls further behind than the memory can hold.
pub type Policy =
  | block
  // It may fall `allowance` bytes further behind, on disk.
  | spill(allowance: Size)
  // With a `max_lag`, it also skips the records that are more than that many bytes old.
  | skip(max_lag: Size?)

pub type Times = Int where 1 <= it <= 1_000_000
pub type Replay = Int where 0 <= it <= 64 << 20
pub type StallTime = Duration where it > 0s

// How often a command that crashes or stalls is started again, and how many bytes it may have read
// ahead.
pub data Restart { times: Times, replay: Replay = 0 }

pub data Terms {
  name: Text,
  policy: Policy,
  is_essential: Bool,
  restart: Restart? = none,
  stall_time: StallTime? = none,  // How long its pipe may refuse what there is to write.
}

// A reader as the user asked for it. Its command is a line for the shell.
pub data Request { terms: Terms, command: Text }

// Reads "block", "spill=SIZE", "skip" or "skip=SIZE".
pub fn Policy.parse(text: Str) -> Policy? {
  match text.cut('=') {
    ("block", none) => :block
    ("spill", some(size)) => :spill(try parse_size(size))
    ("skip", none) => :skip(none)
    ("skip", some(size)) => :skip(try parse_size(size))
    else => none
  }
}

// Reads a number of bytes, such as "4096" or "64K".
pub fn parse_size(text: Str) -> Size? { Size.of(try settings.SizeBase.binary.parse_size(text)) }

pub fn Policy.name(self) -> Str {
  match self {
    :block => "block"
    :spill(_) => "spill"
    :skip(_) => "skip"
  }
}

pub fn Policy.disk_allowance(self) -> Size {
  if self is :spill(allowance) { allowance } else { 0 }
}

pub fn Terms.role(self) -> Str {
  if @is_essential { "essential" } else { "optional" }
}

// Returns how far a reader may fall behind before the input waits for it, or none if the input
// never does.
pub fn Terms.holds_input_at(self, memory: Size) -> Int? {
  match @policy {
    :block => memory
    :spill(allowance) => if @is_essential { memory + allowance } else { none }
    :skip(_) => none
  }
}

expect Policy.parse("skip=64K") == :skip(65536)
expect Policy.parse(each("", "Block", "block=1", "spill", "skip=", "skip=-1", "skip=1=2")) is none
