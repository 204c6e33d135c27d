// Reads the domains out of a store that version 1 saved, so that they can be built into a new one.
// Only its `table` is read. That layout is fixed for good, so the store shares none of this code.
//
// A token is a number: 2n + 1 before a string of n bytes, or 2n + 2 for the dictionary's string n.
// In a template, 0 and then a number stand for a blank. A record is a token for its head, and one
// for each piece of its value. A row is 0 and some records, or else one more than a template's
// number, a token for each of its blanks, and some edits.
import bytes { Bytes }
import ./record { Record }
import ./wire { Reader, text }

pub const tag = "lookalike zones 1\n"

data Packed { bytes: List<u8> = [], ends: List<Size> = [] }
data Directory { size: Size, blocks: Packed, prefixes: List<u64> }
data Dictionary { strings: Packed }
data Shared { strings: Dictionary, definitions: Packed }
data ZoneTable { domains: Directory, shared: Shared }
data ServerIndex { entries: Directory, members: Packed }
data Aliases { by_target: Directory }
data Contents { table: ZoneTable, index: ServerIndex, aliases: Aliases }

Packed is Bytes
Directory is Bytes
Dictionary is Bytes
Contents is Bytes

fn Packed.item(self, index: Int) -> [u8] {
  @bytes[if index == 0 { 0 } else { @ends[index - 1] }..@ends[index]]
}

// Visits each domain in the bytes that follow the tag, or returns false if they aren't a store.
pub fn each_domain(take saved: Reader, visit: fn(Str, [Record])) -> Bool {
  contents = bytes.try_decode<Contents>(saved.rest()) else return false
  var entries = Reader(contents.table.domains.blocks.bytes), domain = List<u8>()
  while not entries.is_at_end() {
    domain.truncate(entries.number())
    domain.extend(entries.string())
    visit(text(domain), contents.table.shared.records(Reader(entries.string()), text(domain)))
  }

  true
}

fn Shared.records(self, take row: Reader, domain: Str) -> List<Record> {
  var records = List<Record>(), blanks = List<[u8]>(), lines = List<Reader>(), next = 0
  number = Size.of(row.number() - 1) else {
    while not row.is_at_end() { records.push(@record(edit row, blanks, domain)) }
    return records
  }

  var definition = Reader(@definitions.item(number))
  for _ in 0..definition.number() { blanks.push(@token(edit row, [])) }
  while not definition.is_at_end() { lines.push(Reader(definition.string())) }
  loop {
    // An edit keeps some lines, and then adds a record if it's odd, and otherwise jumps to a line.
    code = if row.is_at_end() { none } else { some(row.number()) }
    end = if code is some(known) { next + known / 2 } else { lines.size }
    for at in next..end {
      var line = copy lines[at]
      records.push(@record(edit line, blanks, domain))
    }

    next = end
    if (code else return records) % 2 == 1 {
      records.push(@record(edit row, blanks, domain))
    } else {
      next = row.number()
    }
  }
}

fn Shared.record(self, edit reader: Reader, blanks: [[u8]], domain: Str) -> Record {
  var head = Reader(@token(edit reader, blanks)), value = List<u8>()
  for _ in 0..head.number() { value.extend(@token(edit reader, blanks)) }
  ttl = u32(head.number())
  kind = text(head.string())
  Record { name: expanded(head.rest(), domain), ttl, kind, value: expanded(value, domain) }
}

fn Shared.token(self, edit reader: Reader, blanks: [[u8]]) -> [u8] {
  code = reader.number()
  if code == 0 { return blanks[reader.number()] }
  if code % 2 == 1 { reader.next_bytes(code / 2) } else { @strings.strings.item(code / 2 - 1) }
}

// The byte 255 stands for the domain.
inline fn expanded(pattern: [u8], domain: Str) -> Text {
  pattern.replace([255], domain).into_text() else panic("stored text is UTF-8")
}
