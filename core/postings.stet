// A rising list of numbers, stored as the gaps between them. A dense one takes a byte an item.
import ./wire { Reader, put_number }

pub type Postings { pub readonly bytes: List<u8> = [], next: Size = 0 }

pub fn Postings.new() -> Postings { Postings {} }

// Adding the last number again does nothing.
pub inline fn Postings.add(edit self, number: Size) {
  if number + 1 == @next { return }
  put_number(edit @bytes, number - @next)
  @next = number + 1
}

pub fn encode(numbers: [Size]) -> List<u8> {
  var list = Postings.new()
  for number in numbers { list.add(number) }
  take list.bytes
}

// Reads a stored list into the start of `room`, and returns how many numbers it has.
pub inline fn decode_into(take reader: Reader, edit room: List<Size>) -> Size {
  room.grow_to(reader.rest().size, 0)
  var count = 0, next = 0
  while not reader.is_at_end() {
    next += reader.mixed_number() + 1
    room[count] = next - 1
    count += 1
  }

  count
}

pub fn decode(bytes: [u8]) -> List<Size> {
  var numbers = List<Size>()
  count = decode_into(Reader(bytes), edit numbers)
  numbers.truncate(count)
  numbers
}

test "a list reads back the same" (any_numbers: List<u32>) {
  var numbers = any_numbers.map(number => Size(number)).sorted()
  encoded = encode(numbers)
  numbers.dedup()
  expect decode(encoded) == numbers
}

expect encode([0, 1, 2, 130]) == [0, 0, 0, 127]
