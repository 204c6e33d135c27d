import random
import ./packed { Packed }

fn expect_sorted(names: [Text]) {
  var packed = Packed.new()
  for name in names { packed.push(name) }
  expect sorted(packed).map(number => names[number]) == names.sorted()
}

test "names are sorted by their bytes" (seed: u16, count: u8) {
  var rng = random.new(seed), names = Set<Text>()
  scraps = ["\0", "a", "é", "stem-", "seven--", "a-stem-of-two-digits"]
  for _ in 0..count {
    names.add(List.filled_by(rng.below(5), _ => scraps[rng.below(scraps.size)]).join(""))
  }

  expect_sorted(names.keys())
}

test "a great many names may share a stem" {
  stems = ["customer-", "customer-", "client-"]
  expect_sorted(List.filled_by(2 * large_group, n => "{stems[n % 3]}{n * 7919 % 100_003}.com"))
}
