// A list of byte strings, laid end to end in one allocation.
import ./wire { Reader, put_numbers, put_string }

// What an item takes besides its own bytes.
pub const bytes_per_item = 8

pub type Packed { pub readonly bytes: List<u8> = [], ends: List<Size> = [] }
  claim every end in @ends { end <= @bytes.size }
  claim (@ends.last() else 0) == @bytes.size

// The item at any index, which is empty if there's none.
pub spec fn Packed.at(self, index: Int) -> [u8] {
  end = @ends.get(index) else return []
  @bytes[min(@ends.get(index - 1) else 0, end)..end]
}

// Whether it starts with all of the other's items.
pub spec fn Packed.extends(self, earlier: Packed) -> Bool {
  earlier.count() <= @count()
    and every index in 0..earlier.count() { @at(index) == earlier.at(index) }
}

pub fn Packed.new() -> Packed { Packed {} }

pub inline fn Packed.count(self) -> Size { @ends.size }

pub inline fn Packed.byte_count(self) -> Size { @bytes.size }

pub fn Packed.into_bytes(take self) -> List<u8> { take @bytes }

pub inline fn Packed.item(self, index: Int) -> [u8] {
  claim 0 <= index < @count() and result == @at(index)

  start = if index == 0 { 0 } else { @ends[index - 1] }
  @bytes[start..@ends[index]]
}

// Asks for where an item is, which `prefetch` has to read.
pub inline fn Packed.prefetch_end(self, index: Int) { @ends.prefetch(index) }

// Asks for both ends of an item.
pub inline fn Packed.prefetch(self, index: Int) {
  @bytes.prefetch(if index == 0 { 0 } else { @ends[index - 1] })
  @bytes.prefetch(@ends[index] - 1)
}

pub inline fn Packed.push(edit self, item: [u8]) {
  claim @count() == old @count() + 1 and @at(old @count()) == item
  claim @extends(old self) and @bytes == old @bytes + item

  @bytes.extend(item)
  @ends.push(@bytes.size)
}

pub fn Packed.save(self, edit out: List<u8>) {
  put_string(edit out, @bytes)
  put_numbers(edit out, List.filled_by(@count(), index => Size(@item(index).size)))
}

pub fn Packed.load(edit reader: Reader) -> Packed? {
  bytes = try reader.checked_string()
  var ends = try reader.checked_numbers(), total: Size = 0
  for edit end in ends {
    if end > bytes.size - total { return none }
    total += end
    end = total
  }

  if total == bytes.size { Packed { bytes, ends } } else { none }
}
