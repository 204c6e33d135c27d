// What all the rows have in common, and how a row is read. rows.stet has the layout.
import ./dictionary { Dictionary, Token }
import ./owners { Wanted }
import ./packed { Packed }
import ./pattern
import ./record { Head, Record }
import ./rows { line_size }
import ./values { Vault, place_in_vault }
import ./wire { Reader, put_string }

// A template's number is the position of its definition.
pub data Shared { heads: Dictionary, values: Dictionary, definitions: Packed, vault: Vault }

pub fn Shared.save(self, edit out: List<u8>) {
  @heads.strings.save(edit out)
  @values.strings.save(edit out)
  @definitions.save(edit out)
  @vault.bases.save(edit out)
  put_string(edit out, @vault.bytes)
}

pub fn Shared.load(edit reader: Reader) -> Shared {
  heads = Dictionary { strings: Packed.load(edit reader) }
  values = Dictionary { strings: Packed.load(edit reader) }
  definitions = Packed.load(edit reader)
  bases = Packed.load(edit reader)
  Shared { heads, values, definitions, vault: Vault { bases, bytes: reader.string() } }
}

pub inline fn Shared.head(self, token: Token) -> Head { Head.read(Reader(@heads.string(token))) }

pub fn Shared.pattern(self, value: Token) -> List<u8> { @vault.pattern(@values.string(value)) }

pub inline fn Shared.value(self, token: Token, domain: Str) -> Text {
  @vault.expand(@values.string(token), domain)
}

// The number of each of a template's heads, and of its value unless that's a blank.
pub fn Shared.lines(self, template: Size) -> List<(Size, Size?)> {
  var definition = Reader(@definitions.item(template))
  List.filled_by(definition.string().size, _ => {
    line = definition.next_bytes(line_size)
    slot = Size(line.load_le32(4))
    (Size(line.load_le32(0)), if slot % 2 == 0 { some(Size(slot / 2)) } else { none })
  })
}

// How many bytes of the vault are one row's alone.
pub fn Shared.bytes_in_vault(self, row: Reader) -> Size {
  var total: Size = 0
  @walk(
    row,
    (_, _) => true,
    (_, value) => if place_in_vault(value.string) is some((_, size)) { total += size },
  )
  total
}

// All of a row's records, in the order that they were supplied.
pub fn Shared.records(self, row: Reader, domain: Str) -> List<Record> {
  var records = List<Record>()
  @walk(
    row,
    (_, _) => true,
    (head_token, value) => {
      head = @head(head_token)
      records.push(head.record(pattern.expand(head.name, domain), @value(value, domain)))
    },
  )

  records
}

// Those of a row's records that belong to one name.
pub fn Shared.records_of(self, name: Str, row: Reader, domain: Str) -> List<Record> {
  wanted = Wanted(name, domain)
  var records = List<Record>()
  @walk(
    row,
    (_, tag) => wanted.may_have(tag),
    (head, value) => @add_if_wanted(head, value, wanted, edit records),
  )
  records
}

pub inline fn Shared.add_if_wanted(
  self,
  head_token: Token,
  value: Token,
  wanted: Wanted,
  edit records: List<Record>,
) {
  head = @head(head_token)
  if not wanted.may_have(owners.tag(head.name)) { return }
  name = pattern.expand(head.name, wanted.domain)
  if wanted.is_written_as(name) {
    records.push(head.record(name, @value(value, wanted.domain)))
  }
}

// Visits the head and value of each of a row's records, in order, but skips the template's lines
// whose numbers and tags aren't wanted.
pub inline fn Shared.walk(
  self,
  take row: Reader,
  wants: fn(Size, u8) -> Bool,
  visit: fn(Token, Token),
) {
  code = row.number()
  var tags: [u8] = [], lines: [u8] = [], edits = Reader([])
  if code > 0 {
    var definition = Reader(@definitions.item((code - 1) / 2))
    tags = definition.string()
    lines = definition.rest()
    if code % 2 == 0 { edits = Reader(row.string()) }
  }

  // The blanks are only read as far as they're needed.
  var blanks = List<Token>(), next = 0
  loop {
    is_last = edits.is_at_end()
    action = if is_last { 2 * (tags.size - next) } else { edits.number() }
    for line in next..next + action / 2 {
      if not wants(line, tags[line]) { continue }
      slot = Size(lines.load_le32(line * line_size + 4))
      while slot % 2 == 1 and blanks.size <= slot / 2 { blanks.push(Token.read(edit row)) }
      value = if slot % 2 == 1 { blanks[slot / 2] } else { Token.of_number(slot / 2) }
      visit(Token.of_number(lines.load_le32(line * line_size)), value)
    }

    if is_last { break }
    next += action / 2
    if action % 2 == 0 {
      next = edits.number()
    } else {
      head = Token.read(edit edits)
      visit(head, Token.read(edit edits))
    }
  }

  while code == 0 and not row.is_at_end() {
    head = Token.read(edit row)
    visit(head, Token.read(edit row))
  }
}
