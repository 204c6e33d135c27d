// A list of byte strings, laid end to end in one allocation.
import bytes { Bytes }

// What an item takes besides its own bytes.
pub const bytes_per_item = 8

pub type Packed { bytes: List<u8> = [], ends: List<Size> = [] }
pub Packed is Bytes

pub fn Packed.new() -> Packed { Packed {} }

pub inline fn Packed.count(self) -> Size { @ends.size }

pub inline fn Packed.item(self, index: Int) -> [u8] {
  start = if index == 0 { 0 } else { @ends[index - 1] }
  @bytes[start..@ends[index]]
}

pub fn Packed.push(edit self, item: [u8]) {
  @bytes.extend(item)
  @ends.push(@bytes.size)
}
