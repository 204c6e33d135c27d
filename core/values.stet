// How a value's pattern is kept. Most are kept as they are, and the others start with a byte that
// no pattern has:
//
//   0xfd  the rest is the pattern, squeezed
//   0xfe  two numbers follow, which are the offset and the size of the squeezed pattern in the vault
//   0xfc  the same, for a pattern that has no colon
//
// The vault has the long values, such as signing keys. They're most of a reseller's bytes, and few
// questions read them, so they're put there once as they're added, and never moved.
import ./interner { Id, Interner }
import ./packed { Packed }
import ./pattern
import ./squeezing { Squeezer, restored, restores }
import ./wire { Reader, after_number, first_number, put_number }

part proofs/values

const squeezed_mark: u8 = 0xfd
const vault_mark: u8 = 0xfe
const colonless_mark: u8 = 0xfc

// A value of this many bytes or more goes in the vault.
pub const long_size = 128

// The processor fetches the rest of a longer value by itself.
const prefetched_bytes = 512

// The pattern that a kept value stands for, given the squeezer's bases and the vault's bytes.
pub spec fn pattern_of(kept: [u8], bases: Packed, vault: [u8]) -> [u8] {
  if squeezed_in(kept, vault) is some(squeezed) { restored(squeezed, bases) } else { kept }
}

// The squeezed pattern that a kept value has or refers to, unless it's kept as it is.
pub spec fn squeezed_in(kept: [u8], vault: [u8]) -> [u8]? {
  mark = kept.first() else return none
  if mark == squeezed_mark { return kept[1..] }
  if mark != vault_mark and mark != colonless_mark { return none }
  start = min(first_number(kept[1..]), vault.size)
  vault[start..min(start + first_number(after_number(kept[1..])), vault.size)]
}

// A vault that's still being added to.
pub data Deposits {
  squeezer: Squeezer = Squeezer.new(),
  // The squeezed patterns, and for each, the id of the value that refers to it.
  squeezed: Interner = Interner.new(),
  value_ids: List<Id> = [],
}

// Whether each of the deposits' ids is that of a value which refers to its squeezed pattern.
pub spec fn Deposits.is_in(self, values: Packed) -> Bool {
  @value_ids.size == @squeezed.count() and every number, id in @value_ids {
    id < values.count()
      and refers_to(values.at(id), @squeezed.strings.bytes, @squeezed.strings.at(number))
  }
}

// Whether a kept value refers to these bytes of the vault, however that grows.
pub spec fn refers_to(kept: [u8], vault: [u8], squeezed: [u8]) -> Bool {
  if kept.first() != vault_mark and kept.first() != colonless_mark { return false }
  first_number(after_number(kept[1..])) == squeezed.size
    and appears_at(vault, squeezed, first_number(kept[1..]))
}

// Returns the id of the value that refers to the squeezed pattern.
pub inline fn Deposits.add(
  edit self,
  squeezed: [u8],
  key: u64,
  has_colon: Bool,
  edit values: Interner,
) -> Id {
  claim if (old self).is_in(old values.strings) {
    @is_in(values.strings)
      and result < values.count()
      and refers_to(values.strings.at(result), @squeezed.strings.bytes, squeezed)
  }

  claim values.strings.extends(old values.strings)
  claim (old @squeezed.strings.bytes).is_prefix_of(@squeezed.strings.bytes)

  offset = @squeezed.strings.byte_count()
  id = @squeezed.intern(squeezed, key)
  if id == @value_ids.size {
    var reference: List<u8> = [if has_colon { vault_mark } else { colonless_mark }]
    reference.reserve(15)
    put_number(edit reference, offset)
    put_number(edit reference, squeezed.size)
    proof wire.number_reads_back(offset, wire.number_bytes(squeezed.size))
    proof wire.number_reads_back(squeezed.size, [])
    @value_ids.push(values.add_unsought(reference))
  }

  @value_ids[id]
}

// The squeezer, which may yet learn more, and the vault's bytes.
pub data Long { squeezer: Squeezer, bytes: List<u8> }

pub fn Deposits.finish(take self) -> Long {
  Long { squeezer: @squeezer, bytes: (take @squeezed).into_strings().into_bytes() }
}

pub inline fn may_squeeze(value: [u8]) -> Bool {
  value.size >= squeezing.shortest_value and is_plain(value)
}

// Whether `kept` is the value as it is, or squeezed.
pub spec fn is_shortened(kept: [u8], value: [u8], bases: Packed) -> Bool {
  kept == value
    or (kept.first() == squeezed_mark
      and restores(kept[1..], bases, value)
      and squeezed_in(value, []) is none)
}

// Sets `out` to the smaller form of a value that's to be kept in a row.
pub inline fn shorten(value: [u8], squeezer: Squeezer, edit out: List<u8>) {
  claim is_shortened(out, value, squeezer.bases)

  out.clear()
  if may_squeeze(value) {
    out.push(squeezed_mark)
    squeezer.put(value, edit out)
    if out.size < value.size { return }
    out.clear()
  }

  out.extend(value)
}

// Whether a value is kept as its pattern.
inline fn is_plain(kept: [u8]) -> Bool { kept.first() != squeezed_mark and not is_in_vault(kept) }

inline fn is_in_vault(kept: [u8]) -> Bool {
  kept.first() is some(mark) and (mark == vault_mark or mark == colonless_mark)
}

// Whether a kept value may have a colon once its zone's spelling has been put back in.
pub inline fn may_have_colon(kept: [u8], spelling: Str) -> Bool {
  kept.first() != colonless_mark or spelling.has(':')
}

// Where a kept value is in the vault, and its size there.
pub inline fn place_in_vault(kept: [u8]) -> (Size, Size)? {
  if not is_in_vault(kept) { return none }
  var reader = Reader(kept[1..])
  offset = reader.number()
  (offset, reader.number())
}

pub data Vault { bases: Packed, bytes: List<u8> }

// Asks for a value's bytes, if they're in the vault.
pub inline fn Vault.prefetch(self, kept: [u8]) {
  (offset, size) = place_in_vault(kept) else return
  for at in offset..offset + min(size, prefetched_bytes) + 63 by 64 { @bytes.prefetch(at) }
}

pub inline fn Vault.expand(self, kept: [u8], spelling: Str) -> Text {
  claim result.bytes == pattern.expanded(pattern_of(kept, @bases, @bytes), spelling)

  proof pattern.unmarked_is_kept(kept, spelling)
  if kept.utf8() is some(whole) { return whole }
  if is_plain(kept) { return pattern.spliced(kept, spelling) }
  @expand_squeezed(kept, spelling)
}

fn Vault.expand_squeezed(self, kept: [u8], spelling: Str) -> Text {
  claim result.bytes == pattern.expanded(pattern_of(kept, @bases, @bytes), spelling)

  whole = @pattern(kept)
  if whole.has(pattern.mark) { return pattern.spliced(whole, spelling) }
  whole.into_text() else panic("stored text is UTF-8")
}

pub fn Vault.pattern(self, kept: [u8]) -> List<u8> {
  claim result == pattern_of(kept, @bases, @bytes)

  if place_in_vault(kept) is some((offset, size)) {
    squeezing.restore(Reader(@bytes[offset..offset + size]), @bases)
  } else if kept.first() == squeezed_mark {
    squeezing.restore(Reader(kept[1..]), @bases)
  } else {
    kept
  }
}
