// Writes and reads the store's numbers and strings. A number is a LEB128 varint, and a string is
// its size and then its bytes.
//
// Most of the readers are only for bytes that this package wrote, so they panic where those run
// out. The checked ones return none.
import leb128

part proofs/wire

// What's written for a number, and for a string.
pub spec fn number_bytes(number: Int) -> [u8] {
  claim result.size >= 1

  leb128.encoding(max(number, 0))
}

pub spec fn string_bytes(string: [u8]) -> [u8] { number_bytes(string.size) + string }

// The number that some bytes start with, and what comes after it.
pub spec fn first_number(bytes: [u8]) -> Int {
  claim result >= 0

  first = bytes.first() else return 0
  if first < 128 { Int(first) } else { Int(first) - 128 + 128 * first_number(bytes[1..]) }
}

pub spec fn after_number(bytes: [u8]) -> [u8] {
  claim result.size < bytes.size or (bytes.is_empty() and result.is_empty())

  first = bytes.first() else return []
  if first < 128 { bytes[1..] } else { after_number(bytes[1..]) }
}

// The same for a string. One that's cut short has the bytes that are there.
pub spec fn first_string(bytes: [u8]) -> [u8] {
  after_number(bytes)[..min(first_number(bytes), after_number(bytes).size)]
}

pub spec fn after_string(bytes: [u8]) -> [u8] {
  after_number(bytes)[min(first_number(bytes), after_number(bytes).size)..]
}

pub inline fn put_number(edit out: List<u8>, number: Int) {
  claim number >= 0 and out == old out + number_bytes(number)

  if 0 <= number < 128 { out.push(u8(number)) } else { put_long_number(edit out, u64(number)) }
}

fn put_long_number(edit out: List<u8>, number: u64) { leb128.put(edit out, number) }

pub inline fn put_string(edit out: List<u8>, string: [u8]) {
  claim out == old out + string_bytes(string)

  put_number(edit out, string.size)
  out.extend(string)
}

pub fn put_numbers(edit out: List<u8>, numbers: [Size]) {
  put_number(edit out, numbers.size)
  for number in numbers { put_number(edit out, number) }
}

// Writes a number over some bytes, and returns where it ends.
pub inline fn store_number(edit room: [u8], start: Size, number: Size) -> Size {
  claim result <= room.size and room[..result] == (old room)[..start] + number_bytes(number)

  if number < 128 {
    room[start] = u8(number)
    return start + 1
  }

  var at = start, rest = number
  while rest >= 128 {
    room[at] = u8(rest & 127) | 128
    rest >>= 7
    at += 1
  }

  room[at] = u8(rest)
  at + 1
}

// Writes bytes over others, and returns where they end. It may also change up to seven after that.
pub inline fn store_bytes(edit room: [u8], start: Size, bytes: [u8]) -> Size {
  claim result <= room.size and room[..result] == (old room)[..start] + bytes

  if bytes.size < 8 {
    room.store_le64(start, bytes.load_le64_padded())
  } else {
    room[start..start + bytes.size].copy_from(bytes)
  }

  start + bytes.size
}

// How many bytes put_number writes.
pub inline fn number_size(number: Int) -> Int {
  claim result == number_bytes(number).size

  ((u64(number) | 1).bit_width() + 6) / 7
}

// How many bytes put_string writes.
pub inline fn string_size(string: [u8]) -> Int { number_size(string.size) + string.size }

pub type Reader { pub readonly bytes: [u8], pub readonly at: Int = 0 }
  claim @at >= 0

pub inline fn Reader.new(bytes: [u8], at: Size = 0) -> Reader { Reader { bytes, at } }

// The bytes that are left to read.
pub spec fn Reader.left(self) -> [u8] { @bytes[min(@at, @bytes.size)..] }

pub inline fn Reader.is_at_end(self) -> Bool { @at >= @bytes.size }

pub inline fn Reader.number(edit self) -> Size {
  claim result == first_number((old self).left()) and @left() == after_number((old self).left())
  claim @bytes == old @bytes and old @at < @at <= @bytes.size

  first = @bytes[@at]
  if first < 128 {
    @at += 1
    return first
  }

  (number, end) = long_number_at(@bytes, @at)
  @at = end
  number
}

// The same, for where a number is as likely to have two bytes as one. It doesn't branch on that.
pub inline fn Reader.mixed_number(edit self) -> Size {
  claim result == first_number((old self).left()) and @left() == after_number((old self).left())
  claim @bytes == old @bytes and old @at < @at <= @bytes.size

  pair = Int(@bytes.le16(@at) else return @number())
  if pair & 0x8080 == 0x8080 { return @number() }
  extra = (pair >> 7) & 1
  @at += 1 + extra
  (pair & 0x7f) | ((pair >> 1) & 0x3f80 & -extra)
}

fn long_number_at(bytes: [u8], start: Int) -> (Size, Int) {
  claim 0 <= start < result.1 <= bytes.size
  claim result.0 == first_number(bytes[start..])
    and bytes[result.1..] == after_number(bytes[start..])

  var at = start
  number = leb128.read(bytes, edit at) else panic("a stored number is complete")
  proof leb128_agrees(bytes[start..], 0)
  (Size(number), at)
}

pub inline fn Reader.next_bytes(edit self, size: Size) -> [u8] {
  @at += size
  @bytes[@at - size..@at]
}

pub inline fn Reader.string(edit self) -> [u8] {
  claim result == first_string((old self).left()) and @left() == after_string((old self).left())
  claim @bytes == old @bytes and old @at < @at <= @bytes.size

  size = @number()
  @next_bytes(size)
}

pub fn Reader.checked_number(edit self) -> Size? { Size.of(try leb128.read(@bytes, edit @at)) }

pub fn Reader.checked_string(edit self) -> [u8]? {
  size = try @checked_number()
  if size > @rest().size { none } else { @next_bytes(size) }
}

// A count, and then that many numbers.
pub fn Reader.checked_numbers(edit self) -> List<Size>? {
  var numbers = List<Size>()
  for _ in 0..try @checked_number() { numbers.push(try @checked_number()) }
  numbers
}

// Passes over a string, and returns a reader of it whose offsets are this one's.
pub inline fn Reader.part(edit self) -> Reader {
  claim result.left() == first_string((old self).left())
    and @left() == after_string((old self).left())
  claim @bytes == old @bytes and @at <= @bytes.size and result.bytes == @bytes[..@at]

  size = @number()
  @at += size
  Reader { bytes: @bytes[..@at], at: @at - size }
}

pub inline fn Reader.rest(self) -> [u8] { @bytes[@at..] }

pub inline fn text(stored: [u8]) -> Str { stored.utf8() else panic("stored text is UTF-8") }
