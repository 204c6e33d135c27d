test "items come back by their position" (items: List<List<u8>>) {
  var packed = Packed.new()
  for item in items { packed.push(item) }
  expect packed.count() == items.size
  for index, item in items { expect packed.item(index) == item }
}

test "joined lists have each one's items in turn" (lists: List<List<Text>>) {
  whole = Packed.joined(lists.map(items => {
    var part = Packed.new()
    for item in items { part.push(item) }
    part
  }))

  expect List.filled_by(whole.count(), index => whole.item(index).utf8_lossy()) == lists.flatten()
}
