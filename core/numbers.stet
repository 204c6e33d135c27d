// A read-only list of numbers, which each take as many bytes as the largest needs.

// `bytes` has room after the last number for eight to be read.
pub type Numbers { bytes: List<u8>, width: Width, mask: u64 }

type Width = Int where 0 <= it <= 8

pub fn Numbers.of(numbers: [Size]) -> Numbers {
  Numbers.filled_by(numbers.size, numbers.max() else 0, index => numbers[index])
}

pub inline fn Numbers.filled_by(
  count: Size,
  largest: Size,
  number_at: fn(Size) -> Size,
) -> Numbers {
  width = u64(largest).bit_width().ceil_div(8)
  var bytes = List.filled(count * width + 8, u8(0))
  for index in 0..count {
    number = number_at(index)
    if number > largest { panic("no number is over the largest") }
    bytes.store_le64(index * width, u64(number))
  }

  Numbers { bytes, width, mask: if width == 0 { 0 } else { u64.max_value() >> (64 - 8 * width) } }
}

// The number at any index, which is 0 if there's none.
pub spec fn Numbers.item(self, index: Int) -> Int {
  claim result >= 0

  start = index * @width
  if 0 <= start <= @bytes.size - 8 { Int(@bytes.load_le64(start) & @mask) } else { 0 }
}

pub inline fn Numbers.at(self, index: Size) -> Size {
  claim result == @item(index)

  Size(@bytes.load_le64(index * @width) & @mask)
}

pub inline fn Numbers.prefetch(self, index: Size) { @bytes.prefetch(index * @width) }

test "numbers read back" (supplied: List<Size>) {
  numbers = Numbers.of(supplied)
  for index, number in supplied { expect numbers.at(index) == number }
}
