test "a saved index is refused unless each server has an entry" {
  var names = Packed.new(), entries = Packed.new(), saved = List<u8>()
  names.push("ns.host.net")
  for _ in 0..each(0, 1, 2) { entries.push([]) }
  for part in [names, copy entries, Packed.new()] { part.save(edit saved) }
  var reader = Reader(saved)
  expect (ServerIndex.load(edit reader) is not none) == (entries.count() == 1)
}
