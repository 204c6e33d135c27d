// What all the rows have in common, and how a row is read. rows.stet has the layout.
// `spelling` is always how the row's zone spells its domain.
import ./dictionary { Dictionary, Term, Token }
import ./owners { Wanted }
import ./packed { Packed }
import ./pattern
import ./record { Head, Record }
import ./row_meaning { Terms }
import ./rows { line_size }
import ./values { Vault, place_in_vault }
import ./walking { Kept, walk }
import ./wire { Reader }

// A template's number is the position of its definition.
pub data Shared { heads: Dictionary, values: Dictionary, definitions: Packed, vault: Vault }

// A row's records, as tokens.
pub spec fn Shared.terms_in(self, row: [u8]) -> [Terms] {
  row_meaning.records_in(row, row_meaning.template_lines(row, @definitions))
}

// The pattern that a value's token stands for.
pub spec fn Shared.pattern_for(self, value: Term) -> [u8] {
  values.pattern_of(@values.meaning(value), @vault.bases, @vault.bytes)
}

pub fn Shared.save_all_but_vault_bytes(self, edit out: List<u8>) {
  @heads.strings.save(edit out)
  @values.strings.save(edit out)
  @definitions.save(edit out)
  @vault.bases.save(edit out)
}

pub fn Shared.load(edit reader: Reader, take vault_bytes: List<u8>) -> Shared? {
  heads = Dictionary { strings: try Packed.load(edit reader) }
  values = Dictionary { strings: try Packed.load(edit reader) }
  definitions = try Packed.load(edit reader)
  bases = try Packed.load(edit reader)
  Shared { heads, values, definitions, vault: Vault { bases, bytes: vault_bytes } }
}

pub inline fn Shared.head(self, token: Token, row: [u8]) -> Head {
  Head.read(Reader(@heads.string(token, row)))
}

pub inline fn Shared.value(self, token: Token, row: [u8], spelling: Str) -> Text {
  @vault.expand(@values.string(token, row), spelling)
}

// The pattern of one of the dictionary's values.
pub fn Shared.pattern(self, number: Size) -> List<u8> {
  @vault.pattern(@values.strings.item(number))
}

// The number of each of a template's heads, and of its value unless that's a blank.
pub fn Shared.lines(self, template: Size) -> List<(Size, Size?)> {
  spec stored = row_meaning.lines_in(@definitions.at(template))
  claim result.size == stored.size
  claim every index, (head, value) in result {
    stored[index].head == :numbered(head)
      and if value is some(number) { stored[index].value == :fixed(:numbered(number)) }
  }

  var definition = Reader(@definitions.item(template))
  count = definition.string().size
  lines = definition.rest()
  List.filled_by(count, index => {
    slot = Size(lines.load_le32(index * line_size + 4))
    (
      Size(lines.load_le32(index * line_size)),
      if slot % 2 == 0 { some(Size(slot / 2)) } else { none },
    )
  })
}

// A row's records as they're kept, so that a caller can read just the parts that it needs.
pub fn Shared.kept_in(self, row: [u8]) -> List<Kept> {
  claim walking.terms_of(result, row) == @terms_in(row)

  var found = List<Kept>()
  found.reserve(32)
  walk(Reader(row), @definitions, :every_line, edit found)
  found
}

// How many bytes of the vault are one row's alone.
pub fn Shared.bytes_in_vault(self, row: Reader) -> Size {
  var found = List<Kept>()
  walk(row, @definitions, :every_line, edit found)
  found.sum(one => {
    if one.value.number() is none {
      place_in_vault(@values.string(one.value, row.bytes))?.1 else 0
    } else {
      0
    }
  })
}

// Records are all found before any is read, so that their values are fetched from memory together.
inline fn Shared.prefetch(self, value: Token, row: [u8]) {
  kept = @values.string(value, row)
  if value.number() is none {
    @vault.prefetch(kept)
  } else {
    kept.prefetch(0)
    kept.prefetch(kept.size - 1)
  }
}

// All of a row's records, in the order that they were supplied.
pub fn Shared.records(self, row: Reader, spelling: Str) -> List<Record> {
  claim @are_records(result, row.left(), spelling)

  var found = List<Kept>()
  found.reserve(32)
  walk(row, @definitions, :every_line, edit found)
  for one in found { @prefetch(one.value, row.bytes) }
  found.map(one => @record(one, row.bytes, spelling))
}

pub spec fn Shared.are_records(self, records: [Record], row: [u8], spelling: [u8]) -> Bool {
  terms = @terms_in(row)
  records.size == terms.size
    and every index, one in records { @is_record(one, terms[index], spelling) }
}

// Whether a record is what two tokens stand for in a zone that spells its domain this way.
pub spec fn Shared.is_record(self, one: Record, terms: Terms, spelling: [u8]) -> Bool {
  head = @heads.meaning(terms.head)
  one.ttl == record.ttl_in(head)
    and one.kind.bytes == record.kind_in(head)
    and one.name.bytes == pattern.expanded(record.name_in(head), spelling)
    and one.value.bytes == pattern.expanded(@pattern_for(terms.value), spelling)
}

pub inline fn Shared.record(self, one: Kept, row: [u8], spelling: Str) -> Record {
  claim @is_record(result, one.terms(row), spelling)

  head = @head(one.head, row)
  head.record(pattern.expand(head.name, spelling), @value(one.value, row, spelling))
}

// Those of a row's records that belong to one name.
pub inline fn Shared.records_of(self, wanted: Wanted, row: Reader, spelling: Str) -> List<Record> {
  var found = List<Kept>()
  found.reserve(12)
  walk(row, @definitions, :tagged(wanted), edit found)
  @wanted_among(found, row.bytes, spelling, wanted)
}

pub inline fn Shared.wanted_among(
  self,
  take found: List<Kept>,
  row: [u8],
  spelling: Str,
  wanted: Wanted,
) -> List<Record> {
  found.retain(one => wanted.may_have(owners.tag(@head(one.head, row).name)))
  for one in found { @prefetch(one.value, row) }

  var records = List<Record>()
  records.reserve_exact(found.size)
  for one in found {
    head = @head(one.head, row)
    name = pattern.expand(head.name, spelling)
    if wanted.is_written_as(name) {
      records.push(head.record(name, @value(one.value, row, spelling)))
    }
  }

  records
}
