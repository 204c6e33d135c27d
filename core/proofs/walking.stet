part of walking

pub spec fn terms_of(found: [Kept], row: [u8]) -> [Terms] { found.map(one => one.terms(row)) }

// Whether `found` has only some of the records, or if `is_whole`, all of them in order.
pub spec fn is_part_of(found: [Terms], records: [Terms], is_whole: Bool) -> Bool {
  (every one in found { records.has(one) }) and (not is_whole or found == records)
}

proof fn mask_has_low_bits(chosen: u32, count: Int) {
  require 0 <= count <= 32
  claim every bit in 0..64 {
    has_bit(u64(chosen) & ((u64(1) << count) - 1), bit)
      == (has_bit(u64(chosen), bit) and bit < count)
  }

  claim every bit in 0..32 { has_bit(u64(u32.max_value()), bit) }
}
