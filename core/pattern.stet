// A pattern is text with its domain's name cut out, so that "mail.a.com." in a.com's zone and
// "mail.b.org." in b.org's are the same string.

// It stands for the domain's name. UTF-8 never has this byte, so text needs no escaping.
const mark: u8 = 0xff

pub fn abstract(text: Str, domain: Str, edit out: List<u8>) {
  require not domain.is_empty()

  var rest = text.bytes
  while rest.find_bytes(domain) is some(at) {
    out.extend(rest[..at])
    out.push(mark)
    rest = rest[at + domain.size..]
  }

  out.extend(rest)
}

pub inline fn expand(pattern: [u8], domain: Str, edit out: List<u8>) {
  var rest = pattern
  while rest.find(mark) is some(at) {
    out.extend(rest[..at])
    out.extend(domain)
    rest = rest[at + 1..]
  }

  out.extend(rest)
}
