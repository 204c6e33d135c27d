// Makes a value smaller, if it's like another value or has base64 in it. Keys and verification
// tokens are both. A squeezed value is:
//
//   number   0, or one more than the number of its base
//   numbers  if it has a base, how many bytes it has of that one's start, and of its end
//   strings  what's between those: some bytes as they are, then some decoded base64, and so on
import codec
import ./hash
import ./packed { Packed }
import ./wire {
  Reader, after_number, after_string, first_number, first_string, put_number, put_string,
}

part proofs/squeezing

// The value that some bytes are the squeezed form of.
pub spec fn restored(squeezed: [u8], bases: Packed) -> [u8] {
  fields = after_number(squeezed)
  if first_number(squeezed) == 0 { return restored_runs(fields) }
  base = bases.at(first_number(squeezed) - 1)
  start = min(first_number(fields), base.size)
  end = min(first_number(after_number(fields)), base.size)
  base[..start] + restored_runs(after_number(after_number(fields))) + base[base.size - end..]
}

spec fn restored_runs(runs: [u8]) -> [u8] {
  decreases runs.size

  rest = after_string(runs)
  if rest.is_empty() { return first_string(runs) }
  first_string(runs) + base64_of(first_string(rest)) + restored_runs(after_string(rest))
}

spec fn base64_of(bytes: [u8]) -> [u8] { codec.base64_encoded(bytes, codec.base64_standard) }

// Whether the value is restored with these bases, and so with any more that are learned later.
pub spec fn restores(squeezed: [u8], bases: Packed, value: [u8]) -> Bool {
  first_number(squeezed) <= bases.count() and restored(squeezed, bases) == value
}

const base64_bytes = ascii_set("ABCDEFGHIJKLMNOPQRSTUVWXYZabcdefghijklmnopqrstuvwxyz0123456789+/")

// A shorter run of base64 would save too little to be worth decoding.
const shortest_run = 32

// A value has to be this long to be squeezed, since its clues are read from it.
pub const shortest_value = 24

// These bound the memory that learning takes, and how many bases compete for the cache.
const most_bases = 1024
const most_clues = 1 << 14

// Finds a base for a value, by three clues: a long start, a short start and a short end.
pub type Squeezer {
  pub readonly bases: Packed = Packed.new(),
  // A clue has no base until it's been met twice.
  by_clue: Map<u64, u32?> = Map(),
}

pub fn Squeezer.new() -> Squeezer { Squeezer {} }

inline fn clues(value: [u8]) -> [u64; 3] {
  start = value.load_le64(0)
  [hash.of(value[..shortest_value]), start, ~value.load_le64(value.size - 8)]
}

// The value becomes a base if it has a clue that's been met before, and has none yet.
pub fn Squeezer.learn(edit self, value: [u8]) {
  require value.size >= shortest_value
  claim @bases.extends(old @bases)

  number = @bases.count()
  if number == most_bases or @by_clue.size >= most_clues { return }
  for clue in clues(value) {
    match @by_clue.get(clue) {
      none => @by_clue[clue] = none
      some(none) => {
        if @bases.count() == number { @bases.push(value) }
        @by_clue[clue] = u32(number)
      }
      some(some(_)) => {}
    }
  }
}

inline fn Squeezer.base_for(self, value: [u8]) -> u32? {
  for clue in clues(value) {
    if @by_clue.get(clue) is some(some(number)) { return number }
  }

  none
}

pub fn Squeezer.put(self, value: [u8], edit out: List<u8>) {
  require value.size >= shortest_value
  claim (old out).is_prefix_of(out) and restores(out[old out.size..], @bases, value)

  number = @base_for(value) else {
    out.push(0)
    return put_runs(value, edit out)
  }

  base = @bases.item(number)
  start = value.common_prefix(base).size
  end = value[start..].common_suffix(base).size
  put_number(edit out, Int(number) + 1)
  put_number(edit out, start)
  put_number(edit out, end)
  spec fields_end = out.size
  put_runs(value[start..value.size - end], edit out)

  // This is how `restore` puts the value together again.
  prove value == base[..start] + value[start..value.size - end] + base[base.size - end..]
  proof fields_read_back(out[old out.size..], number + 1, start, end, out[fields_end..])
}

inline fn put_runs(bytes: [u8], edit out: List<u8>) {
  claim (old out).is_prefix_of(out) and restored_runs(out[old out.size..]) == bytes

  var done = 0, at = 0
  while at + shortest_run <= bytes.size {
    invariant restored_runs(out[old out.size..]) == bytes[..done]

    end = bytes.skip(at, base64_bytes)
    if end - at >= shortest_run {
      next = at + (end - at) / 4 * 4
      spec before = out
      put_pair(bytes[done..at], bytes[at..next], edit out)
      proof pairs_add_up(before[old out.size..], out[before.size..])
      done = next
    }

    at = end + 1
  }

  if done < bytes.size {
    proof pairs_add_up(out[old out.size..], wire.string_bytes(bytes[done..]))
    proof wire.string_reads_back(bytes[done..], [])
    put_string(edit out, bytes[done..])
  }
}

// Appends some bytes as they are, and then some whole groups of base64, decoded.
inline fn put_pair(plain: [u8], encoded: [u8], edit out: List<u8>) {
  claim (old out).is_prefix_of(out) and has_whole_pairs(out[old out.size..])
  claim restored_runs(out[old out.size..]) == plain + encoded

  size = encoded.size / 4 * 3
  put_string(edit out, plain)
  put_number(edit out, size)
  start = out.size
  out.grow_by(size, 0)
  if codec.from_base64_exact_into(encoded, codec.base64_standard, edit out[start..]) != size {
    panic("whole groups of base64 can be decoded")
  }

  proof codec.base64_strict_is_unique(encoded, codec.base64_standard)
  proof pair_reads_back(plain, out[start..], [])
}

pub fn restore(take squeezed: Reader, bases: Packed) -> List<u8> {
  claim result == restored(squeezed.left(), bases)

  var out = List<u8>(), ending: [u8] = []
  if Size.of(squeezed.number() - 1) is some(number) {
    base = bases.item(number)
    start = base[..squeezed.number()]
    ending = base[base.size - squeezed.number()..]
    out.reserve(start.size + squeezed.rest().size * 4 / 3 + ending.size)
    out.extend(start)
  }

  spec whole = out + restored_runs(squeezed.left())
  while not squeezed.is_at_end() {
    invariant out + restored_runs(squeezed.left()) == whole

    out.extend(squeezed.string())
    if not squeezed.is_at_end() { out.extend(codec.base64(squeezed.string())) }
  }

  out.extend(ending)
  out
}
