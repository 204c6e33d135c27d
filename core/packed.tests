test "items come back by their position" (items: List<List<u8>>) {
  var packed = Packed.new()
  for item in items { packed.push(item) }
  expect packed.count() == items.size
  for index, item in items { expect packed.item(index) == item }
}

test "saved items come back, and a part of them is refused" (texts: List<Text>) {
  var packed = Packed.new(), saved = List<u8>()
  for text in texts { packed.push(text) }
  packed.save(edit saved)
  var whole = Reader(saved), part = Reader(saved[..saved.size - 1])
  expect Packed.load(edit whole) == packed
  expect Packed.load(edit part) is none
}

test "saved items are refused if their sizes don't add up to their bytes" {
  var saved = List<u8>()
  put_string(edit saved, "abc")
  put_numbers(edit saved, [1, each(1, 3)])
  var reader = Reader(saved)
  expect Packed.load(edit reader) is none
}
