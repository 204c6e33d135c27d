// A rising list of numbers, stored as the gaps between them. A dense one takes a byte an item.
import ./wire { Reader, put_number }

pub fn encode(numbers: [Size]) -> List<u8> {
  var out = List<u8>(), next = 0
  for number in numbers {
    put_number(edit out, number - next)
    next = number + 1
  }

  out
}

pub fn decode(bytes: [u8]) -> List<Size> {
  var numbers = List<Size>(), reader = Reader(bytes), next = 0
  numbers.reserve(bytes.size)
  while not reader.is_at_end() {
    next += reader.number() + 1
    numbers.push(next - 1)
  }

  numbers
}

test "a list reads back the same" (any_numbers: List<u32>) {
  var numbers = any_numbers.map(number => Size(number)).sorted()
  numbers.dedup()
  expect decode(encode(numbers)) == numbers
}

expect encode([0, 1, 2, 130]) == [0, 0, 0, 127]
