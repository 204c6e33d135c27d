// A pattern is text with its domain's name cut out, so that "mail.a.com." in a.com's zone and
// "mail.b.org." in b.org's are the same string.
import ./wire

// It stands for the domain's name. UTF-8 never has this byte, so text needs no escaping.
pub const mark: u8 = 0xff

// Turns strings into their patterns, in place. They lie in order in one run of bytes, since one
// search of that is quicker than one for each.
pub type Cutter {
  domain: [u8],
  // Where the run ends, and where the domain is next met, or else that end.
  limit: Size,
  next: Size,
}

pub inline fn Cutter.new(domain: [u8], bytes: [u8], start: Size, limit: Size) -> Cutter {
  from domain
  require not domain.is_empty()

  var cutter = Cutter { domain, limit, next: start }
  cutter.search(bytes, start)
  cutter
}

inline fn Cutter.search(edit self, bytes: [u8], start: Size) {
  @next = start + (bytes[start..@limit].find_bytes(@domain) else (@limit - start))
}

// Whether a string that ends here may have the domain in it.
pub inline fn Cutter.has_match_before(self, end: Size) -> Bool { @next < end }

// Cuts the domain out of the next string, and returns where its pattern ends.
pub inline fn Cutter.cut(edit self, edit bytes: [u8], start: Size, end: Size) -> Size {
  if @next < start { @search(bytes, start) }
  var done = min(@next, end)
  while @next + @domain.size <= end {
    rest = @next + @domain.size
    @search(bytes, rest)
    run = (if @next + @domain.size <= end { @next } else { end }) - rest
    bytes[done] = mark
    bytes.copy_items(rest, done + 1, run)
    done += 1 + run
    if rest + run == end { return done }
  }

  end
}

// The same for a record's name, whose first label either starts with the mark or doesn't have it.
pub fn Cutter.cut_name(edit self, edit bytes: [u8], start: Size, end: Size) -> Size {
  if @next < start { @search(bytes, start) }
  is_apart = @next == start or (@next < end and bytes[start..@next].has('.'))
  if is_apart { @cut(edit bytes, start, end) } else { end }
}

pub inline fn expand(pattern: [u8], domain: Str) -> Text {
  if pattern.utf8() is some(whole) { whole } else { spliced(pattern, domain) }
}

pub inline fn spliced(pattern: [u8], domain: Str) -> Text {
  var out = "", rest = pattern
  out.reserve(pattern.size + domain.size)
  while rest.find(mark) is some(at) {
    out.add(wire.text(rest[..at]))
    out.add(domain)
    rest = rest[at + 1..]
  }

  out.add(wire.text(rest))
  out
}
