part of values

// These join up the claims on the steps that a value takes as it's added.

// A text's pattern is never mistaken for one of the other forms.
pub proof fn a_short_value_comes_back(text: Str, cut: [u8], spelling: Str, vault: Vault) {
  require pattern.expanded(cut, spelling) == text.bytes
  claim pattern.expanded(pattern_of(cut, vault.bases, vault.bytes), spelling) == text.bytes

  if cut.first() is some(first) and first != pattern.mark {
    prove cut == [first] + cut[1..]
    prove text.bytes[0] == first
  }
}

// A value that was squeezed and deposited comes back, whatever is learned and deposited after it.
pub proof fn a_long_value_comes_back(
  value: [u8],
  squeezed: [u8],
  kept: [u8],
  then: Vault,
  now: Vault,
) {
  require restores(squeezed, then.bases, value), refers_to(kept, then.bytes, squeezed)
  require now.bases.extends(then.bases), then.bytes.is_prefix_of(now.bytes)
  claim pattern_of(kept, now.bases, now.bytes) == value
}
