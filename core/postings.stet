// A rising list of numbers, stored as the gaps between them. A dense one takes a byte an item.
import ./wire { Reader, after_number, first_number, put_number }

part proofs/postings

// The numbers in a stored list.
pub spec fn numbers_in(bytes: [u8]) -> [Int] { numbers_from(bytes, 0) }

// The same for the rest of a list, whose first gap is from `next`.
spec fn numbers_from(bytes: [u8], next: Int) -> [Int] {
  decreases bytes.size

  if bytes.is_empty() { return [] }
  first = next + first_number(bytes)
  [first] + numbers_from(after_number(bytes), first + 1)
}

pub type Postings { pub readonly bytes: List<u8> = [], next: Size = 0 }
  claim is_whole(@bytes) and @next == next_after(@bytes, 0)

pub spec fn Postings.has(self, number: Int) -> Bool { numbers_in(@bytes).has(number) }

pub fn Postings.new() -> Postings { Postings {} }

// Adding the last number again does nothing.
pub inline fn Postings.add(edit self, number: Size) {
  claim every other: Int { @has(other) == ((old self).has(other) or other == number) }

  proof last_is_listed(@bytes, 0)
  if number + 1 == @next { return }
  proof if number >= @next { gap_is_appended(@bytes, 0, number - @next) }
  put_number(edit @bytes, number - @next)
  @next = number + 1
}

pub fn encode(numbers: [Size]) -> List<u8> {
  claim every number: Int {
    numbers_in(result).has(number) == numbers.any(one => one == number)
  }

  var list = Postings.new()
  for number in numbers { list.add(number) }

  take list.bytes
}

// Reads a stored list into the start of `room`, and returns how many numbers it has.
pub inline fn decode_into(take reader: Reader, edit room: List<Size>) -> Size {
  claim result <= room.size and room[..result] == numbers_in(reader.left())

  spec all = numbers_in(reader.left())
  room.grow_to(reader.rest().size, 0)
  var count = 0, next = 0
  while not reader.is_at_end() {
    invariant 0 <= count <= room.size and room[..count] + numbers_from(reader.left(), next) == all

    next += reader.mixed_number() + 1
    room[count] = next - 1
    count += 1
  }

  count
}

pub fn decode(bytes: [u8]) -> List<Size> {
  claim result == numbers_in(bytes)

  var numbers = List<Size>()
  count = decode_into(Reader(bytes), edit numbers)
  numbers.truncate(count)
  numbers
}

test "a list reads back the same" (any_numbers: List<u32>) {
  var numbers = any_numbers.map(number => Size(number)).sorted()
  encoded = encode(numbers)
  numbers.dedup()
  expect decode(encoded) == numbers
}

expect encode([0, 1, 2, 130]) == [0, 0, 0, 127]
