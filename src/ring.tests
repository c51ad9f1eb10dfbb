fn Ring.held(self) -> List<u8> {
  if @start == @end { [] } else { @read(@start, @end) }
}

test "bytes that wrap around come back in two pieces" {
  var ring = Ring.new(5)
  ring.append("abcd")
  ring.trim(3)
  ring.append("efgh")
  expect ring.free() == 0
  expect ring.piece(3, 8) == "de"
  expect ring.piece(5, 8) == "fgh"
}

type SmallCapacity = Int where 1 <= it <= 9
type Step = append(List<u8>) | trim(u8)

test "a ring holds what a plain list would" (capacity: SmallCapacity, steps: List<Step>) {
  var ring = Ring.new(capacity), plain = List<u8>()
  for step in steps {
    match step {
      :append(bytes) => {
        fitting = bytes.first_items(ring.free())
        ring.append(fitting)
        plain.extend(fitting)
      }
      :trim(number) => {
        count = Int(number) % (plain.size + 1)
        ring.trim(ring.start + count)
        plain.remove_range(0, count)
      }
    }

    expect ring.held() == plain
    expect ring.free() == capacity - plain.size
  }
}

test "bytes are found and counted on both sides of the wrap" {
  var ring = Ring.new(6)
  ring.append("xxxa,")
  ring.trim(3)
  ring.append("bc,d")
  expect ring.find(',', 3, 9) == 4 and ring.find(',', 5, 9) == 7 and ring.find(',', 5, 7) is none
  expect ring.find_last(',', 3, 9) == 7 and ring.find_last(',', 3, 7) == 4
  expect ring.find_last(',', 5, 7) is none
  expect ring.count_from(',', 4) == 2 and ring.count_from(',', 9) == 0
}
