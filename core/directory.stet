// A sorted, read-only map from byte strings to byte strings. An entry's position is its rank.
//
// Entries are kept in blocks of 16, and each key leaves out what it shares with the one before it:
//
//   number  how many leading bytes the key shares, which is 0 at the start of a block
//   string  the rest of the key
//   string  the value
//
// A value lies right after its key, so finding one reads a single block.
import ./packed { Packed }
import ./wire { Reader, put_number, put_string }

const block_size = 16

// `prefixes` has the start of each block's first key, so that a search seldom leaves that one list.
pub type Directory { pub readonly size: Size, blocks: Packed, prefixes: List<u64> }

pub data Entry { position: Size, value: [u8] }

pub type Writer {
  size: Size = 0,
  blocks: Packed = Packed.new(),
  block: List<u8> = [],
  previous: List<u8> = [],
}

pub fn Writer.new() -> Writer { Writer {} }

// allow(slow-guard): comparing two keys costs no more than writing one.
pub fn Writer.add(edit self, key: [u8], value: [u8]) {
  require @size == 0 or @previous.less(key)

  shared = if @block.is_empty() { 0 } else { key.common_prefix(@previous).size }
  put_number(edit @block, shared)
  put_string(edit @block, key[shared..])
  put_string(edit @block, value)
  @previous.clear()
  @previous.extend(key)
  @size += 1
  if @size % block_size == 0 {
    @blocks.push(@block)
    @block.clear()
  }
}

pub fn Writer.finish(take self) -> Directory {
  if not @block.is_empty() { @blocks.push(@block) }
  Directory.of(@size, @blocks)
}

fn Directory.of(size: Size, take blocks: Packed) -> Directory {
  prefixes = List.filled_by(blocks.count(), block => prefix_of(first_key(blocks.item(block))))
  Directory { size, blocks, prefixes }
}

pub fn Directory.save(self, edit out: List<u8>) {
  put_number(edit out, @size)
  @blocks.save(edit out)
}

pub fn Directory.load(edit reader: Reader) -> Directory {
  size = reader.number()
  Directory.of(size, Packed.load(edit reader))
}

// A key that sorts before another never has a larger prefix.
inline fn prefix_of(key: [u8]) -> u64 { key.load_le64_padded().swap_bytes() }

fn first_key(block: [u8]) -> [u8] {
  var reader = Reader(block)
  _ = reader.number()
  reader.string()
}

// The last block that starts at or before the key.
fn Directory.block_for(self, key: [u8]) -> Size? {
  prefix = prefix_of(key)
  var low = 0, high = @prefixes.size
  while low < high {
    middle = (low + high) / 2
    starts_after = if @prefixes[middle] == prefix {
      key.less(first_key(@blocks.item(middle)))
    } else {
      prefix < @prefixes[middle]
    }

    if starts_after { high = middle } else { low = middle + 1 }
  }

  Size.of(low - 1)
}

pub fn Directory.find(self, key: [u8]) -> Entry? {
  from self

  block = try @block_for(key)
  var reader = Reader(@blocks.item(block))

  // No key is rebuilt. The previous entry sorts before the key, and agrees with it for `matched`
  // bytes. So an entry that shares more than that with it is before the key too, and one that
  // shares less is past it.
  var position = block * block_size, matched = 0
  while not reader.is_at_end() {
    shared = reader.number()
    rest = reader.string()
    value = reader.string()
    if shared < matched { return none }
    if shared == matched {
      wanted = key[matched..]
      common = rest.common_prefix(wanted).size
      if common == wanted.size {
        return if common == rest.size { Entry { position, value } } else { none }
      }

      if common < rest.size and rest[common] > wanted[common] { return none }
      matched += common
    }

    position += 1
  }

  none
}
