// Remembers the ids of short strings that were met lately. It holds each one as four words, so that
// neither hashing nor comparing it takes a branch on its size.
import ./hash
import ./interner { Id }

pub const longest = 31

// How many bytes are read from the start of a string, whatever its size.
pub const reach = 32

// From offset 32 - n, this has n bytes of ones and then zeros.
const masks: List<u8> = List.filled_by(64, at => if at < 32 { u8(0xff) } else { u8(0) })

// A string, padded with zeros. The last byte is one more than its size, so no key is all zeros.
pub type Key { words: [u64; 4] }

pub inline fn Key.of(bytes: [u8], start: Size, size: Size) -> Key {
  require size <= longest

  string = bytes[start..start + reach]
  mask = masks[32 - size..][..32]
  var words = [u64(0); 4]
  for k in 0..4 { words[k] = string.load_le64(8 * k) & mask.load_le64(8 * k) }
  words[3] |= u64(size + 1) << 56
  Key { words }
}

data Slot { key: Key, id: Id }

pub type Memo { slots: List<Slot> }

pub fn Memo.new(slot_count: Size) -> Memo {
  require slot_count > 0

  Memo { slots: List.filled(slot_count, Slot { key: Key { words: [0; 4] }, id: 0 }) }
}

inline fn Memo.slot_for(self, key: Key) -> Size {
  hash.below(hash.of_words(key.words), @slots.size)
}

pub inline fn Memo.find(self, key: Key) -> Id? {
  slot = @slots[@slot_for(key)]
  var difference: u64 = 0
  for k in 0..4 { difference |= slot.key.words[k] ^ key.words[k] }
  if difference == 0 { slot.id } else { none }
}

pub inline fn Memo.put(edit self, key: Key, id: Id) { @slots[@slot_for(key)] = Slot { key, id } }

test "a memo only gives a string's own id, whatever follows it" (zero_counts: List<u8>) {
  var memo = Memo(4)
  for at, count in zero_counts {
    size = Int(count) % (longest + 1)
    key = Key.of(List.filled(size, u8(0)) + List.filled(reach, u8.wrap(at)), 0, size)
    expect (memo.find(key) else Id(size)) == size
    memo.put(key, Id(size))
    expect memo.find(key) == Id(size)
  }
}
