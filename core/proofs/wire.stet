part of wire

// A number reads back, whatever follows it.
pub proof fn number_reads_back(number: Int, rest: [u8]) {
  require number >= 0
  claim first_number(number_bytes(number) + rest) == number
  claim after_number(number_bytes(number) + rest) == rest

  if number >= 128 { number_reads_back(number / 128, rest) }
}

pub proof fn string_reads_back(string: [u8], rest: [u8]) {
  claim first_string(string_bytes(string) + rest) == string
  claim after_string(string_bytes(string) + rest) == rest

  number_reads_back(string.size, string + rest)
}

pub proof fn smaller_numbers_are_no_longer(small: Int, large: Int) {
  require 0 <= small <= large
  claim number_bytes(small).size <= number_bytes(large).size

  if small >= 128 { smaller_numbers_are_no_longer(small / 128, large / 128) }
}

// No bytes have a number in less room than `put_number` takes.
pub proof fn no_number_is_shorter(bytes: [u8]) {
  require not bytes.is_empty()
  claim number_bytes(first_number(bytes)).size + after_number(bytes).size <= bytes.size

  if bytes[0] >= 128 and bytes.size > 1 { no_number_is_shorter(bytes[1..]) }
}

// `leb128` reads what `first_number` does. It has `done` bytes behind it.
proof fn leb128_agrees(bytes: [u8], done: Int) {
  require 0 <= done <= 9, leb128.end(bytes, done) > 0
  require leb128.value(bytes, done) < 1 << (7 * done)
  decreases 10 - done
  claim leb128.value(bytes, leb128.end(bytes, done))
    == leb128.value(bytes, done) + (1 << (7 * done)) * first_number(bytes[done..])
  claim bytes[leb128.end(bytes, done)..] == after_number(bytes[done..])

  or_is_addition(leb128.value(bytes, done), bytes[done], done)
  if bytes[done] >= 128 { leb128_agrees(bytes, done + 1) }
}

proof fn or_is_addition(low: u64, byte: u8, done: Int) {
  require 0 <= done <= 9, done < 9 or byte <= 1, low < 1 << (7 * done)
  claim Int(low | (u64(byte & 127) <<% (7 * done))) == low + (1 << (7 * done)) * (byte % 128)
}
