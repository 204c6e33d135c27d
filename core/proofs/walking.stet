part of walking

pub spec fn terms_of(found: [Kept], row: [u8]) -> [Terms] { found.map(one => one.terms(row)) }

// Whether `found` has only some of the records, or if `is_whole`, all of them in order.
pub spec fn is_part_of(found: [Terms], records: [Terms], is_whole: Bool) -> Bool {
  (every one in found { records.has(one) }) and (not is_whole or found == records)
}
