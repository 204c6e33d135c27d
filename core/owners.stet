// Tells which of a zone's records belong to a name, without working out each one's full name.
//
// A tag is a byte that stands for the first label of a record's name. It doesn't depend on the
// domain, so a template can have one for each line, and a lookup need only read the lines whose
// tags match.
import masks
import ./hash
import ./names
import ./pattern

// The tag of every name that starts with its domain.
const apex_tag: u8 = 0

// Setting these bits makes a capital letter small.
const case_bits: u64 = 0x2020_2020_2020_2020

pub inline fn tag(name: [u8]) -> u8 {
  if name.is_empty() or name == "@" or name[0] == pattern.mark { apex_tag } else { label_tag(name) }
}

inline fn label_tag(name: [u8]) -> u8 {
  label = name[..name.find_or_end('.')]
  last = if label.size > 8 { label.load_le64(label.size - 8) } else { 0 }
  u8(hash.below(hash.step(0, label.load_le64_padded() | case_bits, last | case_bits), 255) + 1)
}

// Sets `out` to a record's canonical name, given the pattern in its head. The canonical domain can
// stand in for the zone's spelling here, since they differ only in case, and the result is lowered.
pub inline fn full_name(name: [u8], domain: Str, edit out: Text) {
  names.complete(pattern.expand(name, domain), domain, edit out)
}

// A canonical name that's within a domain. Its records have one of the two tags.
pub type Wanted { pub readonly name: Str, domain: Str, tags: [u8; 2] }

pub inline fn Wanted.new(name: Str, domain: Str) -> Wanted {
  own = label_tag(name)
  Wanted { name, domain, tags: [own, if name.starts_with(domain) { apex_tag } else { own }] }
}

pub inline fn Wanted.may_have(self, tag: u8) -> Bool { (tag == @tags[0]) | (tag == @tags[1]) }

// A bit for each of the first 32 tags that the name may have.
pub inline fn Wanted.matches(self, tags: [u8]) -> u32 {
  if tags.size >= 32 { return masks.bitmask_x32(k => @may_have(tags[k])) }
  var bits: u32 = 0
  for k, tag in tags { bits |= u32(Int(@may_have(tag))) << k }
  bits
}

// Whether `names.complete` would turn a record's name into the wanted one.
pub inline fn Wanted.is_written_as(self, written: Str) -> Bool {
  if written.is_empty() or written == "@" { return @name.size == @domain.size }
  if written.ends_with(".") { return written.trim_suffix(".").equals_no_case_ascii(@name) }
  if not @name.starts_with_no_case_ascii(written) { return false }
  written.size == @name.size
    or (written.size + 1 + @domain.size == @name.size
      and not names.is_within(@name[..written.size], @domain))
}
