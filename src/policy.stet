// What the user asks for each reader.

// What happens when a reader falls further behind than the memory can hold.
pub type Policy = block

pub data Terms { name: Text, policy: Policy, is_essential: Bool }

// Returns how far a reader may fall behind before the input waits for it, or none if the input
// never does.
pub fn Terms.holds_input_at(self, memory: Size) -> Int? {
  match @policy {
    :block => memory
  }
}

pub fn Terms.role(self) -> Str {
  if @is_essential { "essential" } else { "optional" }
}

pub fn Policy.parse(text: Str) -> Policy? {
  if text == "block" { :block } else { none }
}
