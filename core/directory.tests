import random

// Every word of up to `length` letters, in order. A zero byte looks like a prefix's padding.
fn words(stem: Str, length: Int) -> List<List<u8>> {
  var found = [copy stem.bytes].list()
  if length > 0 {
    for letter in ["\0", "a", "b"] { found.append(words(stem + letter, length - 1)) }
  }

  found
}

fn directory_of(keys: [List<u8>]) -> Directory {
  var writer = Writer.new()
  for key in keys { writer.add(key, key.reversed()) }
  writer.finish()
}

test "a directory finds its own keys and no others" (seed: u16, has_long_stem: Bool) {
  var rng = random.new(seed)
  universe = words(if has_long_stem { "a-stem-" } else { "" }, 4)
  share = rng.float()
  keys = universe.filter(_ => rng.chance(share))
  directory = directory_of(keys)
  expect directory.size == keys.size
  for key in universe {
    entry = directory.find(key)
    expect entry?.position == keys.find(key)
    if entry is some(found) { expect found.value == key.reversed() }
  }
}

test "the last key is found when it ends a block, or starts one" {
  keys = words("", 3).first_items(each(1, 15, 16, 17, 32, 33))
  directory = directory_of(keys)
  expect directory.find(keys[keys.size - 1])?.position == keys.size - 1
  expect directory.find("z") is none
}

expect directory_of([]).find("") is none
