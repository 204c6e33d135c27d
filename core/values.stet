// How a value's pattern is kept. Most are kept as they are, and the others start with a byte that
// no pattern has:
//
//   0xfd  the rest is the pattern, squeezed
//   0xfe  two numbers follow, which are the offset and the size of the squeezed pattern in the vault
//   0xfc  the same, for a pattern that has no colon
//
// The vault has the long values, such as signing keys. They're most of a reseller's bytes, and few
// questions read them, so they're put there once as they're added, and never moved.
import ./interner { Id, Interner }
import ./packed { Packed }
import ./pattern
import ./squeezing { Squeezer }
import ./wire { Reader, put_number }

const squeezed_mark: u8 = 0xfd
const vault_mark: u8 = 0xfe
const colonless_mark: u8 = 0xfc

// A value of this many bytes or more goes in the vault.
pub const long_size = 128

// The processor fetches the rest of a longer value by itself.
const prefetched_bytes = 512

// A vault that's still being added to.
pub data Deposits {
  squeezer: Squeezer = Squeezer.new(),
  // The squeezed patterns, and for each, the id of the value that refers to it.
  squeezed: Interner = Interner.new(),
  value_ids: List<Id> = [],
}

// Returns the id of the value that refers to the squeezed pattern.
pub inline fn Deposits.add(
  edit self,
  squeezed: [u8],
  key: u64,
  has_colon: Bool,
  edit values: Interner,
) -> Id {
  offset = @squeezed.strings.byte_count()
  id = @squeezed.intern(squeezed, key)
  if id == @value_ids.size {
    var reference: List<u8> = [if has_colon { vault_mark } else { colonless_mark }]
    reference.reserve(15)
    put_number(edit reference, offset)
    put_number(edit reference, squeezed.size)
    @value_ids.push(values.add_unsought(reference))
  }

  @value_ids[id]
}

// The squeezer, which may yet learn more, and the vault's bytes.
pub data Long { squeezer: Squeezer, bytes: List<u8> }

pub fn Deposits.finish(take self) -> Long {
  Long { squeezer: @squeezer, bytes: (take @squeezed).into_strings().into_bytes() }
}

pub inline fn may_squeeze(value: [u8]) -> Bool {
  value.size >= squeezing.shortest_value and not is_in_vault(value)
}

// Sets `out` to the smaller form of a value that's to be kept in a row.
pub inline fn shorten(value: [u8], squeezer: Squeezer, edit out: List<u8>) {
  out.clear()
  if may_squeeze(value) {
    out.push(squeezed_mark)
    squeezer.put(value, edit out)
    if out.size < value.size { return }
    out.clear()
  }

  out.extend(value)
}

inline fn is_in_vault(kept: [u8]) -> Bool {
  kept.first() is some(mark) and (mark == vault_mark or mark == colonless_mark)
}

pub inline fn may_have_colon(kept: [u8]) -> Bool { kept.first() != colonless_mark }

// Where a kept value is in the vault, and its size there.
pub inline fn place_in_vault(kept: [u8]) -> (Size, Size)? {
  if not is_in_vault(kept) { return none }
  var reader = Reader(kept[1..])
  offset = reader.number()
  (offset, reader.number())
}

pub data Vault { bases: Packed, bytes: List<u8> }

// Asks for a value's bytes, if they're in the vault.
pub inline fn Vault.prefetch(self, kept: [u8]) {
  (offset, size) = place_in_vault(kept) else return
  for at in offset..offset + min(size, prefetched_bytes) + 63 by 64 { @bytes.prefetch(at) }
}

pub inline fn Vault.expand(self, kept: [u8], domain: Str) -> Text {
  if kept.utf8() is some(whole) { return whole }
  if kept[0] != squeezed_mark and not is_in_vault(kept) { return pattern.spliced(kept, domain) }
  @expand_squeezed(kept, domain)
}

fn Vault.expand_squeezed(self, kept: [u8], domain: Str) -> Text {
  restored = @pattern(kept)
  if restored.has(pattern.mark) { return pattern.spliced(restored, domain) }
  restored.into_text() else panic("stored text is UTF-8")
}

pub fn Vault.pattern(self, kept: [u8]) -> List<u8> {
  if place_in_vault(kept) is some((offset, size)) {
    squeezing.restore(Reader(@bytes[offset..offset + size]), @bases)
  } else if kept.first() == squeezed_mark {
    squeezing.restore(Reader(kept[1..]), @bases)
  } else {
    kept
  }
}
