test "items come back by their position" (items: List<List<u8>>) {
  var packed = Packed.new()
  for item in items { packed.push(item) }
  expect packed.count() == items.size
  for index, item in items { expect packed.item(index) == item }
}
