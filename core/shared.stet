// What all the rows have in common, and how a row is read. rows.stet has the layout.
import ./dictionary { Dictionary, Term, Token }
import ./owners { Wanted }
import ./packed { Packed }
import ./pattern
import ./record { Head, Record }
import ./row_meaning { Terms }
import ./rows { line_size }
import ./values { Vault, place_in_vault }
import ./wire { Reader }

// A template's number is the position of its definition.
pub data Shared { heads: Dictionary, values: Dictionary, definitions: Packed, vault: Vault }

// A row's records, as tokens.
pub spec fn Shared.terms_in(self, row: [u8]) -> [Terms] {
  row_meaning.records_in(row, row_meaning.template_lines(row, @definitions))
}

// The pattern that a value's token stands for.
pub spec fn Shared.pattern_for(self, value: Term) -> [u8] {
  values.pattern_of(@values.meaning(value), @vault.bases, @vault.bytes)
}

pub fn Shared.save_all_but_vault_bytes(self, edit out: List<u8>) {
  @heads.strings.save(edit out)
  @values.strings.save(edit out)
  @definitions.save(edit out)
  @vault.bases.save(edit out)
}

pub fn Shared.load(edit reader: Reader, take vault_bytes: List<u8>) -> Shared? {
  heads = Dictionary { strings: try Packed.load(edit reader) }
  values = Dictionary { strings: try Packed.load(edit reader) }
  definitions = try Packed.load(edit reader)
  bases = try Packed.load(edit reader)
  Shared { heads, values, definitions, vault: Vault { bases, bytes: vault_bytes } }
}

pub inline fn Shared.head(self, token: Token, row: [u8]) -> Head {
  Head.read(Reader(@heads.string(token, row)))
}

pub inline fn Shared.value(self, token: Token, row: [u8], domain: Str) -> Text {
  @vault.expand(@values.string(token, row), domain)
}

// The pattern of one of the dictionary's values.
pub fn Shared.pattern(self, number: Size) -> List<u8> {
  @vault.pattern(@values.strings.item(number))
}

// The number of each of a template's heads, and of its value unless that's a blank.
pub fn Shared.lines(self, template: Size) -> List<(Size, Size?)> {
  var definition = Reader(@definitions.item(template))
  List.filled_by(definition.string().size, _ => {
    line = definition.next_bytes(line_size)
    slot = Size(line.load_le32(4))
    (Size(line.load_le32(0)), if slot % 2 == 0 { some(Size(slot / 2)) } else { none })
  })
}

// How many bytes of the vault are one row's alone.
pub fn Shared.bytes_in_vault(self, row: Reader) -> Size {
  var total: Size = 0
  @walk(row, every_line, (_, value) => if value.number() is none {
    total += place_in_vault(@values.string(value, row.bytes))?.1 else 0
  })

  total
}

// A record as it's kept. Records are all found before any is read, so that their values are fetched
// from memory together.
pub type Kept { head: Token, value: Token }

inline fn Shared.fetch(self, head: Token, value: Token, row: [u8]) -> Kept {
  kept = @values.string(value, row)
  if value.number() is none {
    @vault.prefetch(kept)
  } else {
    kept.prefetch(0)
    kept.prefetch(kept.size - 1)
  }

  Kept { head, value }
}

// All of a row's records, in the order that they were supplied.
pub fn Shared.records(self, row: Reader, domain: Str) -> List<Record> {
  var found = List<Kept>()
  found.reserve(32)
  @walk(row, every_line, (head, value) => found.push(@fetch(head, value, row.bytes)))
  found.map(one => {
    head = @head(one.head, row.bytes)
    head.record(pattern.expand(head.name, domain), @value(one.value, row.bytes, domain))
  })
}

// Those of a row's records that belong to one name.
pub inline fn Shared.records_of(self, wanted: Wanted, row: Reader) -> List<Record> {
  var found = List<Kept>()
  found.reserve(12)
  @walk(
    row,
    (_, tags) => wanted.matches(tags),
    (head, value) => @keep_if_likely(head, value, row.bytes, wanted, edit found),
  )
  @wanted_among(found, row.bytes, wanted)
}

pub inline fn Shared.keep_if_likely(
  self,
  head: Token,
  value: Token,
  row: [u8],
  wanted: Wanted,
  edit found: List<Kept>,
) {
  if wanted.may_have(owners.tag(@head(head, row).name)) { found.push(@fetch(head, value, row)) }
}

pub inline fn Shared.wanted_among(self, found: [Kept], row: [u8], wanted: Wanted) -> List<Record> {
  var records = List<Record>()
  records.reserve_exact(found.size)
  for one in found {
    head = @head(one.head, row)
    name = pattern.expand(head.name, wanted.domain)
    if wanted.is_written_as(name) {
      records.push(head.record(name, @value(one.value, row, wanted.domain)))
    }
  }

  records
}

pub inline fn every_line(_first: Size, _tags: [u8]) -> u32 { u32.max_value() }

// Visits the head and value of each of a row's records, in order, but skips some of the template's
// lines. `wants` is given a line's number and the bytes from its tag on, and returns a bit for each
// of the 32 lines from there.
pub inline fn Shared.walk(
  self,
  take row: Reader,
  wants: fn(Size, [u8]) -> u32,
  visit: fn(Token, Token),
) {
  code = row.number()
  var line_count = 0, tags: [u8] = [], edits = Reader([])
  if code > 0 {
    var definition = Reader(@definitions.item((code - 1) / 2))
    line_count = definition.number()
    tags = definition.rest()
    if code % 2 == 0 { edits = row.part() }
  }

  // The blanks are only read as far as they're needed.
  lines = tags[line_count..]
  var blanks = List<Token>(), next = 0
  loop {
    is_last = edits.is_at_end()
    action = if is_last { 2 * (line_count - next) } else { edits.number() }
    end = next + action / 2
    for first in next..end by 32 {
      var chosen = u64(wants(first, tags[first..])) & ((u64(1) << min(end - first, 32)) - 1)
      while chosen != 0 {
        line = lines.load_le64((first + chosen.trailing_zeros()) * line_size)
        chosen &= chosen - 1
        slot = Size(line >> 32)
        if slot % 2 == 1 { blanks.reserve(12 - blanks.size) }
        while slot % 2 == 1 and blanks.size <= slot / 2 { blanks.push(Token.read(edit row)) }
        value = if slot % 2 == 1 { blanks[slot / 2] } else { Token.of_number(slot / 2) }
        visit(Token.of_number(u32.wrap(line)), value)
      }
    }

    if is_last { break }
    next = end
    if action % 2 == 0 {
      next = edits.number()
    } else {
      head = Token.read(edit edits)
      visit(head, Token.read(edit edits))
    }
  }

  while code == 0 and not row.is_at_end() {
    head = Token.read(edit row)
    visit(head, Token.read(edit row))
  }
}
