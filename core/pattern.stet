// A pattern is text with its domain's name cut out, so that "mail.a.com." in a.com's zone and
// "mail.b.org." in b.org's are the same string.
import ./wire

// It stands for the domain's name. UTF-8 never has this byte, so text needs no escaping.
pub const mark: u8 = 0xff

// Turns some text into its pattern, which is no longer, and returns the pattern's size.
pub inline fn abstract(edit text: [u8], domain: [u8]) -> Size {
  require not domain.is_empty()

  var size = text.find_bytes(domain) else return text.size
  var next = size
  while next < text.size {
    text[size] = mark
    next += domain.size
    run = text[next..].find_bytes(domain) else (text.size - next)
    text.copy_items(next, size + 1, run)
    (size, next) = (size + 1 + run, next + run)
  }

  size
}

// The same for a record's name, whose first label either starts with the mark or doesn't have it.
pub inline fn abstract_name(edit name: [u8], domain: [u8]) -> Size {
  is_apart = name.find_bytes(domain) is some(at) and (at == 0 or name[..at].has('.'))
  if is_apart { abstract(edit name, domain) } else { name.size }
}

pub inline fn expand(pattern: [u8], domain: Str) -> Text {
  if pattern.utf8() is some(whole) { whole } else { spliced(pattern, domain) }
}

pub inline fn spliced(pattern: [u8], domain: Str) -> Text {
  var out = "", rest = pattern
  out.reserve(pattern.size + domain.size)
  while rest.find(mark) is some(at) {
    out.add(wire.text(rest[..at]))
    out.add(domain)
    rest = rest[at + 1..]
  }

  out.add(wire.text(rest))
  out
}
