// Makes a value smaller, if it's like another value or has base64 in it. Keys and verification
// tokens are both. A squeezed value is:
//
//   number   0, or one more than the number of its base
//   numbers  if it has a base, how many bytes it has of that one's start, and of its end
//   strings  what's between those: some bytes as they are, then some decoded base64, and so on
import codec
import ./hash
import ./packed { Packed }
import ./wire { Reader, put_number, put_string }

const base64_bytes = ascii_set("ABCDEFGHIJKLMNOPQRSTUVWXYZabcdefghijklmnopqrstuvwxyz0123456789+/")

// A shorter run of base64 would save too little to be worth decoding.
const shortest_run = 32

// A value has to be this long to be squeezed, since its clues are read from it.
pub const shortest_value = 24

// These bound the memory that learning takes, and how many bases compete for the cache.
const most_bases = 1024
const most_clues = 1 << 14

// Finds a base for a value, by three clues: a long start, a short start and a short end.
pub type Squeezer {
  pub readonly bases: Packed = Packed.new(),
  // A clue has no base until it's been met twice.
  by_clue: Map<u64, u32?> = Map(),
}

pub fn Squeezer.new() -> Squeezer { Squeezer {} }

inline fn clues(value: [u8]) -> [u64; 3] {
  start = value.load_le64(0)
  [hash.of(value[..shortest_value]), start, ~value.load_le64(value.size - 8)]
}

// The value becomes a base if it has a clue that's been met before, and has none yet.
pub fn Squeezer.learn(edit self, value: [u8]) {
  require value.size >= shortest_value

  number = @bases.count()
  if number == most_bases or @by_clue.size >= most_clues { return }
  for clue in clues(value) {
    match @by_clue.get(clue) {
      none => @by_clue[clue] = none
      some(none) => {
        if @bases.count() == number { @bases.push(value) }
        @by_clue[clue] = u32(number)
      }
      some(some(_)) => {}
    }
  }
}

inline fn Squeezer.base_for(self, value: [u8]) -> u32? {
  for clue in clues(value) {
    if @by_clue.get(clue) is some(some(number)) { return number }
  }

  none
}

pub fn Squeezer.put(self, value: [u8], edit out: List<u8>) {
  require value.size >= shortest_value

  number = @base_for(value) else {
    out.push(0)
    return put_runs(value, edit out)
  }

  base = @bases.item(number)
  start = value.common_prefix(base).size
  end = value[start..].common_suffix(base).size
  for field in [Int(number) + 1, start, end] { put_number(edit out, field) }
  put_runs(value[start..value.size - end], edit out)
}

inline fn put_runs(bytes: [u8], edit out: List<u8>) {
  var done = 0, at = 0
  while at + shortest_run <= bytes.size {
    end = bytes.skip(at, base64_bytes)
    if end - at >= shortest_run {
      groups = (end - at) / 4
      put_string(edit out, bytes[done..at])
      put_number(edit out, 3 * groups)
      done = at + 4 * groups
      start = out.size
      out.grow_by(3 * groups, 0)
      size = codec.from_base64_exact_into(bytes[at..done], codec.base64_standard, edit out[start..])
      if size != 3 * groups { panic("whole groups of base64 can be decoded") }
    }

    at = end + 1
  }

  if done < bytes.size { put_string(edit out, bytes[done..]) }
}

pub fn restore(take squeezed: Reader, bases: Packed) -> List<u8> {
  var out = List<u8>(), ending: [u8] = []
  if Size.of(squeezed.number() - 1) is some(number) {
    base = bases.item(number)
    start = base[..squeezed.number()]
    ending = base[base.size - squeezed.number()..]
    out.reserve(start.size + squeezed.rest().size * 4 / 3 + ending.size)
    out.extend(start)
  }

  while not squeezed.is_at_end() {
    out.extend(squeezed.string())
    if not squeezed.is_at_end() { out.extend(codec.base64(squeezed.string())) }
  }

  out.extend(ending)
  out
}
