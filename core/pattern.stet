// A pattern is text with its domain's name cut out, so that "mail.a.com." in a.com's zone and
// "mail.b.org." in b.org's are the same string.
import ./wire

// It stands for the domain's name. UTF-8 never has this byte, so text needs no escaping.
pub const mark: u8 = 0xff

pub inline fn abstract(text: [u8], domain: [u8], edit out: List<u8>) {
  require not domain.is_empty()

  var rest = text
  while rest.find_bytes(domain) is some(at) {
    out.extend(rest[..at])
    out.push(mark)
    rest = rest[at + domain.size..]
  }

  out.extend(rest)
}

// The same for a record's name, whose first label either starts with the mark or doesn't have it.
pub inline fn abstract_name(name: [u8], domain: [u8], edit out: List<u8>) {
  if name.find_bytes(domain) is some(at) and (at == 0 or name[..at].has('.')) {
    abstract(name, domain, edit out)
  } else {
    out.extend(name)
  }
}

pub inline fn expand(pattern: [u8], domain: Str) -> Text {
  if pattern.utf8() is some(whole) { whole } else { spliced(pattern, domain) }
}

inline fn spliced(pattern: [u8], domain: Str) -> Text {
  var out = "", rest = pattern
  out.reserve(pattern.size + domain.size)
  while rest.find(mark) is some(at) {
    out.add(wire.text(rest[..at]))
    out.add(domain)
    rest = rest[at + 1..]
  }

  out.add(wire.text(rest))
  out
}
