// Chooses the spelling of a zone's domain that's cut out of its records. Any choice gives the same
// records back, so a poor one only costs room.
import masks

// The spelling to use, unless it's the canonical domain. `records` is all of the zone's bytes in a
// tray, and `found` is where they first have the canonical domain, or else their size.
pub inline fn with_capitals(domain: [u8], records: [u8], found: Int) -> List<u8>? {
  require not domain.is_empty(), 0 <= found <= records.size

  // Most zones write their domain in lower case, or not at all.
  if is_canonical_at(found, domain, records) or not may_have(domain, records) { return none }
  vote(domain, records)
}

// The first spelling with a capital, if it's commoner than the canonical one.
fn vote(domain: [u8], records: [u8]) -> List<u8>? {
  places = records.lower_ascii().find_all_bytes(domain)
  first = try places.first_where(at => not records[at..].starts_with(domain))
  spelling = records[first..first + domain.size]
  count = places.count(at => records[at..].starts_with(spelling))
  if count > places.count(at => is_canonical_at(at, domain, records)) { spelling } else { none }
}

// It doesn't count as a part of a longer name, as "t.net" is of "host.net".
inline fn is_canonical_at(at: Int, domain: [u8], records: [u8]) -> Bool {
  records[at..].starts_with(domain)
    and not is_in_label(records.get(at - 1))
    and not is_in_label(records.get(at + domain.size))
}

inline fn is_in_label(byte: u8?) -> Bool { byte is some('a'..='z' | '0'..='9' | '-') }

// Whether the domain may be there in some spelling, going by its two ends. It tries 32 places at
// once.
inline fn may_have(domain: [u8], records: [u8]) -> Bool {
  last = domain.size - 1
  last_block = records.size - last - 32
  if last_block < 0 { return true }
  for start in 0..last_block + 32 by 32 {
    at = min(start, last_block)
    (firsts, lasts) = (records[at..at + 32], records[at + last..at + last + 32])
    hits = masks.bitmask_x32(k => is_like(firsts[k], domain[0]) & is_like(lasts[k], domain[last]))
    if hits != 0 { return true }
  }

  false
}

// A letter's two cases differ only in this bit.
inline fn is_like(a: u8, b: u8) -> Bool { (a | 0x20) == (b | 0x20) }
