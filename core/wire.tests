test "numbers and strings read back, and take the room that was predicted" (
  items: List<(Size, List<u8>)>,
) {
  var out = List<u8>()
  for (number, string) in items {
    start = out.size
    put_number(edit out, number)
    put_string(edit out, string)
    expect out.size - start == number_size(number) + string_size(string)
  }

  var reader = Reader(out)
  is_mixed = each(false, true)
  for (number, string) in items {
    expect (if is_mixed { reader.mixed_number() } else { reader.number() }) == number
      and reader.string() == string
  }

  expect reader.is_at_end()
}

test number_size {
  0      => 1
  127    => 1
  128    => 2
  16_383 => 2
  16_384 => 3
}
