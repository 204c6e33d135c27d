// A pattern is text with its domain's name cut out, so that "mail.a.com." in a.com's zone and
// "mail.b.org." in b.org's are the same string. What's cut out is the zone's `spelling` of its
// domain, which is the canonical name, maybe with capitals.
import ./wire

part proofs/pattern

// It stands for the spelling. UTF-8 never has this byte, so text needs no escaping.
pub const mark: u8 = 0xff

// The text that a pattern stands for.
pub spec fn expanded(pattern: [u8], spelling: [u8]) -> [u8] {
  pattern.flat_map(byte => if byte == mark { spelling } else { [byte] })
}

// Turns strings into their patterns, in place. They lie in order in one run of bytes, since one
// search of that is quicker than one for each.
pub type Cutter {
  pub readonly spelling: [u8],
  // Where the run ends, and where the spelling is next met, or else that end.
  pub readonly limit: Size,
  pub readonly next: Size,
}

// Whether the cutter can go on to a string that lies here. It can't if a match that it has found
// there has since been written over.
pub spec fn Cutter.is_ready(self, bytes: [u8], start: Int) -> Bool {
  not @spelling.is_empty()
    and (@next < start or @next == @limit or appears_at(bytes, @spelling, @next))
}

// Whether `bytes` has a pattern from `start` to `cut` for the text that `before` has up to `end`,
// and is otherwise the same.
pub spec fn is_cut(
  before: [u8],
  bytes: [u8],
  start: Int,
  cut: Int,
  end: Int,
  spelling: [u8],
) -> Bool {
  0 <= start <= cut <= end <= before.size == bytes.size
    and bytes[..start] == before[..start]
    and bytes[end..] == before[end..]
    and (before[start..end].has(mark)
      or expanded(bytes[start..cut], spelling) == before[start..end])
}

pub inline fn Cutter.new(spelling: [u8], bytes: [u8], start: Size, limit: Size) -> Cutter {
  from spelling
  require not spelling.is_empty()
  claim result.is_ready(bytes, start) and result.spelling == spelling and result.limit == limit

  var cutter = Cutter { spelling, limit, next: start }
  cutter.search(bytes, start)
  cutter
}

inline fn Cutter.search(edit self, bytes: [u8], start: Size) {
  claim start <= @next <= @limit and (@next == @limit or appears_at(bytes, @spelling, @next))

  @next = start + (bytes[start..@limit].find_bytes(@spelling) else (@limit - start))
}

// Whether a string that ends here may have the spelling in it.
pub inline fn Cutter.has_match_before(self, end: Size) -> Bool { @next < end }

// Cuts the spelling out of the next string, and returns where its pattern ends.
pub inline fn Cutter.cut(edit self, edit bytes: [u8], start: Size, end: Size) -> Size {
  claim if (old self).is_ready(old bytes, start) and start <= end <= @limit <= bytes.size {
    is_cut(old bytes, bytes, start, result, end, @spelling) and @is_ready(bytes, end)
  }

  spec is_ready = (old self).is_ready(old bytes, start) and start <= end <= @limit <= bytes.size
  spec text = old bytes
  if @next < start { @search(bytes, start) }
  var done = min(@next, end)
  while @next + @spelling.size <= end {
    invariant if is_ready {
      start <= done
        and (@next == @limit or appears_at(text, @spelling, @next))
        and (if @next + @spelling.size <= end {
          is_cut(text, bytes, start, done, @next, @spelling)
        } else {
          bytes == text
        })
    }

    rest = @next + @spelling.size
    @search(bytes, rest)
    run = (if @next + @spelling.size <= end { @next } else { end }) - rest
    spec before = bytes
    bytes[done] = mark
    bytes.copy_items(rest, done + 1, run)
    proof if is_ready {
      cut_goes_on(text, before, bytes, start, done, rest, run, @spelling)
    }

    done += 1 + run
    if rest + run == end { return done }
  }

  end
}

// The same for a record's name, whose first label either starts with the mark or doesn't have it.
pub fn Cutter.cut_name(edit self, edit bytes: [u8], start: Size, end: Size) -> Size {
  claim if (old self).is_ready(old bytes, start) and start <= end <= @limit <= bytes.size {
    is_cut(old bytes, bytes, start, result, end, @spelling) and @is_ready(bytes, end)
  }

  if @next < start { @search(bytes, start) }
  is_apart = @next == start or (@next < end and bytes[start..@next].has('.'))
  if is_apart { @cut(edit bytes, start, end) } else { end }
}

pub inline fn expand(pattern: [u8], spelling: Str) -> Text {
  claim result.bytes == expanded(pattern, spelling)

  proof unmarked_is_kept(pattern, spelling)
  if pattern.utf8() is some(whole) { whole } else { spliced(pattern, spelling) }
}

pub inline fn spliced(pattern: [u8], spelling: Str) -> Text {
  claim result.bytes == expanded(pattern, spelling)

  var out = "", rest = pattern
  out.reserve(pattern.size + spelling.size)
  while rest.find(mark) is some(at) {
    invariant out.bytes + expanded(rest, spelling) == expanded(pattern, spelling)

    proof unmarked_is_kept(rest[..at], spelling)
    out.add(wire.text(rest[..at]))
    out.add(spelling)
    rest = rest[at + 1..]
  }

  out.add(wire.text(rest))
  out
}
