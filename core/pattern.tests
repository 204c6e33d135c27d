// The text lies between two others, with which it could seem to share a domain.
fn pattern_of(text: Str, domain: Str) -> List<u8> {
  half = domain.size / 2
  var bytes = concat([domain.bytes[..half], text, domain.bytes[half..], domain])
  var cutter = Cutter(domain, bytes, 0, bytes.size)
  end = cutter.cut(edit bytes, half, half + text.size)
  bytes[half..end]
}

test "a pattern expands to the text that it came from" (parts: List<Text>, domain: Text) {
  if domain.is_empty() { return }
  text = parts.join(domain)
  expect pattern_of(text, domain) == text.bytes.replace(domain, [mark])
  expect expand(pattern_of(text, domain), domain) == text
}

test "two domains' records have the same pattern" {
  expect pattern_of("a.com. admin.a.com.", "a.com")
    == pattern_of("bee.org. admin.bee.org.", "bee.org")
}
