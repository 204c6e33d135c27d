// The text lies between two others, with which it could seem to share a spelling.
fn pattern_of(text: Str, spelling: Str) -> List<u8> {
  half = spelling.size / 2
  var bytes = concat([spelling.bytes[..half], text, spelling.bytes[half..], spelling])
  var cutter = Cutter(spelling, bytes, 0, bytes.size)
  end = cutter.cut(edit bytes, half, half + text.size)
  bytes[half..end]
}

test "a pattern expands to the text that it came from" (parts: List<Text>, spelling: Text) {
  if spelling.is_empty() { return }
  text = parts.join(spelling)
  expect pattern_of(text, spelling) == text.bytes.replace(spelling, [mark])
  expect expand(pattern_of(text, spelling), spelling) == text
}

test "two domains' records have the same pattern" {
  expect pattern_of("a.com. admin.a.com.", "a.com")
    == pattern_of("bee.org. admin.bee.org.", "bee.org")
}
