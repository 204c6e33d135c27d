// A quick hash of some bytes, for tables in memory. Only the tags in owners.stet are saved, and
// they depend on `step`.

const first_key: u64 = 0x9e37_79b9_7f4a_7c15
const second_key: u64 = 0xe703_7ed1_a0b4_28db

pub inline fn of(bytes: [u8]) -> u64 {
  size = bytes.size
  if size < 8 { return step(u64(size), bytes.load_le64_padded(), 0) }

  var state = u64(size), at = 0
  while at + 16 < size {
    state = step(state, bytes.load_le64(at), bytes.load_le64(at + 8))
    at += 16
  }

  step(state, bytes.load_le64(max(size - 16, 0)), bytes.load_le64(size - 8))
}

pub inline fn of_words(words: [u64; 4]) -> u64 {
  (
    fold(words[0] ^ first_key, words[1] ^ second_key)
      +% fold(words[2] ^ second_key, words[3] ^ first_key)
  ) *% first_key
}

// Takes two more words into a hash.
pub inline fn step(state: u64, first: u64, second: u64) -> u64 {
  fold(fold(first ^ first_key, second ^ second_key) ^ state, first_key)
}

inline fn fold(a: u64, b: u64) -> u64 { (a *% b) ^ a.mul_high(b) }

// Spreads hashes evenly over the numbers below `count`.
pub inline fn below(hash: u64, count: Size) -> Size { Size(hash.mul_high(u64(count))) }

test "names that differ in a digit or two are spread evenly" {
  stem = each("", "shop", "a-long-name-that-they-all-start-with-")
  var counts = List.filled(64, 0)
  for n in 0..6400 { counts[below(of("{stem}{n}.com"), 64)] += 1 }
  expect counts.all(count => 60 < count < 140)
}
