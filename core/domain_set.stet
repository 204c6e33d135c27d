// A set of domains, with a bit for each position. A BitSet is the same, but its `list` is slower,
// and proofs know nothing of the words that its `key` gives.

part proofs/domain_set

pub type DomainSet { words: List<u64> = [] }

pub fn DomainSet.new() -> DomainSet {
  claim every position: Size { not result.has(position) }

  DomainSet {}
}

pub fn DomainSet.all_below(size: Size) -> DomainSet {
  var words = List.filled(size / 64, u64.max_value())
  words.push((u64(1) << (size % 64)) - 1)
  DomainSet { words }
}

pub inline fn DomainSet.has(self, position: Size) -> Bool {
  claim result == is_set(@words, position)

  @words.get(position / 64) is some(word) and (word >> (position % 64)) & 1 == 1
}

pub inline fn DomainSet.add(edit self, position: Size) {
  claim every other: Size { @has(other) == ((old self).has(other) or other == position) }

  if position / 64 >= @words.size { @words.grow_to(position / 64 + 1, 0) }
  @words[position / 64] |= u64(1) << (position % 64)
}

pub inline fn DomainSet.clear(edit self) {
  claim every position: Size { not @has(position) }

  @words.clear()
}

// The positions, in rising order. Whether a word has any is hard to predict, so those that do are
// picked out first, without a branch.
pub simd fn DomainSet.list(self) -> List<u32> {
  claim every position: Size { @has(position) == result.any(one => one == position) }
  claim is_rising(result)

  words = @words[..]
  var occupied = List.filled(words.size, u32(0)), count = 0, total = 0
  for index, word in words {
    invariant is_rising(occupied[..count]) and every one in occupied[..count] { one < index }
    invariant every at in 0..index { words[at] == 0 or occupied[..count].any(one => one == at) }

    occupied[count] = u32(index)
    count += Int(word != 0)
    total += word.count_ones()
  }

  var positions = List.filled(total, u32(0)), at = 0
  spec indexes = occupied[..count]
  for done, index in occupied[..count] {
    invariant every one in positions[..at] { done > 0 and one / 64 <= indexes[done - 1] }
    invariant every position: Size {
      positions[..at].any(one => one == position)
        == (is_set(words, position) and indexes[..done].any(one => one == position / 64))
    }

    at = store_bits(words[index], index, edit positions, at)
  }

  positions.truncate(at)
  positions
}

// Writes the position of each bit of a set's word, and returns where those end.
inline fn store_bits(word: u64, index: u32, edit positions: [u32], start: Int) -> Int {
  proved require 0 <= start <= positions.size
  claim start <= result <= positions.size and positions[..start] == (old positions)[..start]
  claim is_rising(positions[start..result])
  claim every position: Size {
    positions[start..result].any(one => one == position)
      == (position / 64 == index and has_bit(word, position % 64))
  }

  var left = word, at = start
  while left != 0 {
    invariant every bit in 0..64 {
      if has_bit(left, bit) { has_bit(word, bit) }
    }

    invariant every one in positions[start..at] {
      every bit in 0..64 {
        if has_bit(left, bit) { one < 64 * index + bit }
      }
    }

    invariant every position: Size {
      positions[start..at].any(one => one == position)
        == (position / 64 == index
          and has_bit(word, position % 64)
          and not has_bit(left, position % 64))
    }

    proof lowest_bit_is_cleared(left)
    positions[at] = 64 * index + u32(left.trailing_zeros())
    left &= left - 1
    at += 1
  }

  at
}

test "a set has the positions below its size" {
  size = each(0, 1, 63, 64, 65, 200)
  expect DomainSet.all_below(size).list() == List.filled_by(size, position => u32(position))
}
