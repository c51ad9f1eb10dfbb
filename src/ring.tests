fn Ring.held(self) -> List<u8> {
  if @start == @end { [] } else { @read(@start, @end) }
}

test "bytes that wrap around come back in two pieces" {
  var ring = Ring.new(5)
  ring.append("abcd")
  ring.trim(3)
  ring.append("efgh")
  expect ring.free() == 0
  expect ring.piece(3, 8) == "de"
  expect ring.piece(5, 8) == "fgh"
}

type SmallCapacity = Int where 1 <= it <= 9
type Step = append(List<u8>) | trim(u8)

test "a ring holds what a plain list would" (capacity: SmallCapacity, steps: List<Step>) {
  var ring = Ring.new(capacity), plain = List<u8>()
  for step in steps {
    match step {
      :append(bytes) => {
        fitting = bytes.first_items(ring.free())
        ring.append(fitting)
        plain.extend(fitting)
      }
      :trim(number) => {
        count = Int(number) % (plain.size + 1)
        ring.trim(ring.start + count)
        plain.remove_range(0, count)
      }
    }

    expect ring.held() == plain
    expect ring.free() == capacity - plain.size
  }
}
