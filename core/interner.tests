import ./hash

// Most of these hashes are the same, and start their search at the last slot.
fn poor_hash(string: Str) -> u64 { u64.max_value() - (u64(string.size % 2) << 32) }

test "strings are numbered as they're first seen" (numbers: List<u8>, is_poor: Bool) {
  var interner = Interner.new(), seen = List<Text>()
  for number in numbers {
    string = "{number % 40}".trim_prefix("0")
    key = if is_poor { poor_hash(string) } else { hash.of(string) }
    expect interner.find(string, key).map(id => Int(id)) == seen.find(string)
    seen.push_unique(string)
    id = interner.intern(string, key)
    expect seen[id] == string and interner.string(id) == string.bytes
    expect interner.guess(key) is not none
  }

  expect interner.count() == seen.size
}
