part of domain_set

pub spec fn has_bit(word: u64, bit: Int) -> Bool { 0 <= bit < 64 and (word >> bit) & 1 == 1 }

spec fn is_set(words: [u64], position: Int) -> Bool {
  position >= 0 and words.get(position / 64) is some(word) and has_bit(word, position % 64)
}

pub spec fn is_rising(numbers: [u32]) -> Bool {
  every later in 0..numbers.size {
    every earlier in 0..later { numbers[earlier] < numbers[later] }
  }
}

pub proof fn lowest_bit_is_cleared(word: u64) {
  require word != 0

  spec lowest = word.trailing_zeros()
  claim has_bit(word, lowest)
  claim every bit in 0..64 {
    has_bit(word & (word - 1), bit) == (has_bit(word, bit) and bit != lowest)
  }

  claim every bit in 0..64 {
    if has_bit(word, bit) { lowest <= bit }
  }
}
