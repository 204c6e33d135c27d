test "a pattern expands to the text that it came from" (parts: List<Text>, domain: Text) {
  if domain.is_empty() { return }
  text = parts.join(domain)
  var pattern = List<u8>()
  abstract(text, domain, edit pattern)
  expect expand(pattern, domain) == text
}

test "two domains' records have the same pattern" {
  var first = List<u8>(), second = List<u8>()
  abstract("a.com. admin.a.com.", "a.com", edit first)
  abstract("bee.org. admin.bee.org.", "bee.org", edit second)
  expect first == second
}
