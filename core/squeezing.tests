import random { Rng }
import ./wire { Reader }

fn base64_text(size: Int, edit rng: Rng) -> Text {
  List.filled_by(size, _ => ["A", "z", "0", "+", "/"][rng.below(5)]).join("")
}

fn squeezed(value: Str, squeezer: Squeezer) -> List<u8> {
  var out = List<u8>()
  squeezer.put(value, edit out)
  expect restore(Reader(out), squeezer.bases) == value.bytes
  out
}

test "any value is restored, whatever has been learned" (seed: u64) {
  var rng = random.new(seed), squeezer = Squeezer.new()
  scraps = ["v=DKIM1; k=rsa; p=", "=", "\" \"", "é", "è", "-", ".host.example."]
  for _ in 0..20 {
    var value = ""
    while value.size < shortest_value or rng.chance(0.5) {
      value.add(scraps[rng.below(scraps.size)])
      if rng.chance(0.5) { value.add(base64_text(rng.below(80), edit rng)) }
    }

    _ = squeezed(value, squeezer)
    squeezer.learn(value)
    _ = squeezed(value, squeezer)
  }
}

test "values are restored from every base, and once no more bases are learned" {
  var squeezer = Squeezer.new()
  values = List.filled_by(most_bases + 50, n => "{n.zero_pad(8)}-is-a-value-{n.zero_pad(8)}")
  for value in values {
    for _ in 0..2 { squeezer.learn(value) }
  }

  expect squeezer.bases.count() == most_bases
  for value in values { _ = squeezed("{value}, and more", squeezer) }
}

test "a key takes three quarters of the room of what's its own" {
  var rng = random.new(1), squeezer = Squeezer.new()
  keys = ["B", "C", "D"].map(
    own => "v=DKIM1; k=rsa; p=MIIBIj{own}{base64_text(398, edit rng)}{own}IDAQAB"
  )
  for key in keys[..2] { squeezer.learn(key) }
  expect squeezed(keys[2], squeezer).size == 3 + 3 + 300
}
