part of postings

// Whether the bytes don't end in the middle of a number.
spec fn is_whole(bytes: [u8]) -> Bool { (bytes.last() else 0) < 128 }

// The least number that could follow a stored list.
spec fn next_after(bytes: [u8], next: Int) -> Int {
  decreases bytes.size

  if bytes.is_empty() {
    next
  } else {
    next_after(after_number(bytes), next + first_number(bytes) + 1)
  }
}

proof fn last_is_listed(bytes: [u8], next: Int) {
  decreases bytes.size
  claim bytes.is_empty() or numbers_from(bytes, next).has(next_after(bytes, next) - 1)

  if not bytes.is_empty() {
    last_is_listed(after_number(bytes), next + first_number(bytes) + 1)
  }
}

proof fn gap_is_appended(bytes: [u8], next: Int, gap: Int) {
  require is_whole(bytes), gap >= 0
  decreases bytes.size

  spec longer = bytes + wire.number_bytes(gap)
  claim is_whole(longer) and next_after(longer, next) == next_after(bytes, next) + gap + 1
  claim numbers_from(longer, next) == numbers_from(bytes, next) + [next_after(bytes, next) + gap]

  number_is_whole(gap)
  if bytes.is_empty() {
    wire.number_reads_back(gap, [])
  } else {
    whole_number_is_kept(bytes, wire.number_bytes(gap))
    gap_is_appended(after_number(bytes), next + first_number(bytes) + 1, gap)
  }
}

proof fn number_is_whole(number: Int) {
  require number >= 0
  claim is_whole(wire.number_bytes(number))

  if number >= 128 { number_is_whole(number / 128) }
}

proof fn whole_number_is_kept(bytes: [u8], rest: [u8]) {
  require is_whole(bytes), not bytes.is_empty()
  claim first_number(bytes + rest) == first_number(bytes)
  claim after_number(bytes + rest) == after_number(bytes) + rest and is_whole(after_number(bytes))

  if bytes[0] >= 128 { whole_number_is_kept(bytes[1..], rest) }
}
