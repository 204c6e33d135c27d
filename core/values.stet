// How a value's pattern is kept. Most are kept as they are. But one that starts with 0xfe, which no
// pattern has, goes on with the offset and the size of the squeezed pattern in the vault.
//
// The vault has the long values, such as signing keys. They're most of a reseller's bytes, and few
// questions read them, so they're put there once as they're added, and never moved.
import ./interner { Id, Interner }
import ./packed { Packed }
import ./pattern
import ./squeezing { Squeezer }
import ./wire { Reader, put_number }

const vault_mark: u8 = 0xfe

// A value of this many bytes or more goes in the vault.
pub const long_size = 128

// A vault that's still being added to.
pub data Deposits {
  squeezer: Squeezer = Squeezer.new(),
  // The squeezed patterns, and for each, the id of the value that refers to it.
  squeezed: Interner = Interner.new(),
  value_ids: List<Id> = [],
}

// Returns the id of the value that refers to the squeezed pattern.
pub inline fn Deposits.add(edit self, squeezed: [u8], key: u64, edit values: Interner) -> Id {
  offset = @squeezed.strings.byte_count()
  id = @squeezed.intern(squeezed, key)
  if id == @value_ids.size {
    var reference: List<u8> = [vault_mark]
    reference.reserve(15)
    put_number(edit reference, offset)
    put_number(edit reference, squeezed.size)
    @value_ids.push(values.add_unsought(reference))
  }

  @value_ids[id]
}

pub fn Deposits.into_vault(take self) -> Vault {
  Vault { bases: @squeezer.bases, bytes: (take @squeezed).into_strings().into_bytes() }
}

// Where a kept value is in the vault, and its size there.
pub inline fn place_in_vault(kept: [u8]) -> (Size, Size)? {
  if kept.first() != vault_mark { return none }
  var reader = Reader(kept[1..])
  offset = reader.number()
  (offset, reader.number())
}

pub data Vault { bases: Packed, bytes: List<u8> }

pub inline fn Vault.expand(self, kept: [u8], domain: Str) -> Text {
  if kept.utf8() is some(whole) { return whole }
  if kept[0] != vault_mark { return pattern.spliced(kept, domain) }
  @expand_squeezed(kept, domain)
}

fn Vault.expand_squeezed(self, kept: [u8], domain: Str) -> Text {
  restored = @pattern(kept)
  if restored.has(pattern.mark) { return pattern.spliced(restored, domain) }
  restored.into_text() else panic("stored text is UTF-8")
}

pub fn Vault.pattern(self, kept: [u8]) -> List<u8> {
  if place_in_vault(kept) is some((offset, size)) {
    squeezing.restore(Reader(@bytes[offset..offset + size]), @bases)
  } else {
    kept
  }
}
