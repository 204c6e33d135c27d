// A row is all that's stored for one domain. It starts with a number:
//
//   0       the records follow outright, as a token for each head and each value
//   2t + 1  it's template t, and a token for each of its blanks follows
//   2t + 2  the same, but a string of edits comes before those tokens
//
// An edit is one of these:
//
//   number 2k, number n   keep k lines, and jump to line n
//   number 2k + 1, record keep k lines, and add the record
//
// A template's definition is how many lines it has, and a tag for each (owners.stet). Then each
// line has four bytes for its head's number, and four that are 2n for value n or 2n + 1 for blank
// n.
import ./corpus { Corpus, Records }
import ./dictionary { Token, Tokens }
import ./owners
import ./record { Head }
import ./template { Difference, Template }
import ./wire { Reader, put_number, put_string }

pub const line_size = 8

// A row of more bytes than this only keeps a template that halves it.
const long_row = 1024

pub data Vocabulary { heads: Tokens, values: Tokens }

pub fn definition(template: Template, zones: Corpus, tokens: Vocabulary) -> List<u8> {
  var out = List<u8>()
  put_number(edit out, template.lines.size)
  for line in template.lines {
    out.push(owners.tag(Head.read(Reader(zones.heads.items.item(line.head))).name))
  }

  for line in template.lines {
    out.put_le32(u32(tokens.heads.number_of(line.head) else panic("a line's head is repeated")))
    out.put_le32(match line.value {
      :fixed(id) => 2 * u32(tokens.values.number_of(id) else panic("a fixed value has a number"))
      :blank(blank) => 2 * blank + 1
    })
  }

  out
}

pub fn definition_size(template: Template) -> Int {
  wire.number_size(template.lines.size) + template.lines.size * (1 + line_size)
}

pub fn outright(records: Records, tokens: Vocabulary) -> List<u8> {
  var out: List<u8> = [0]
  for index in 0..records.values.size { put_record(records, index, tokens, edit out) }
  out
}

pub inline fn outright_size(records: Records, tokens: Vocabulary) -> Int {
  claim if outright(records, tokens) returns _ { result == outright(records, tokens).size }

  var size = 1
  for index, value in records.values {
    invariant if outright(records, tokens) returns _ {
      size == outright.given(records, tokens).after(index).out.size
    }

    size += tokens.heads.size_of(records.head(index)) + tokens.values.size_of(value)
  }

  size
}

inline fn put_record(records: Records, index: Int, tokens: Vocabulary, edit out: List<u8>) {
  tokens.heads.put(records.head(index), edit out)
  tokens.values.put(records.values[index], edit out)
}

// Writes one row at a time, in scratch space that it keeps.
pub type Writer {
  pub readonly row: List<u8> = [],
  pub readonly difference: Difference = Difference {},
  edits: List<u8> = [],
}

pub fn Writer.new() -> Writer { Writer {} }

// Writes the row to store for a zone, given the template that was chosen for it, and returns how
// much room the template saves.
pub fn Writer.write(
  edit self,
  records: Records,
  choice: Size?,
  templates: [Template],
  tokens: Vocabulary,
) -> Int {
  // A template is applied only when it takes less room than storing the records outright.
  claim if outright(records, tokens) returns _ {
    @row == outright(records, tokens) or @row.size < outright(records, tokens).size
  }

  if choice is some(number) and templates[number].may_suit(records) {
    @write_templated(records, number, templates[number], tokens)
    saving = outright_size(records, tokens) - @row.size

    // A long row is slow to search, and only an outright one can be indexed (large_zones.stet).
    if saving > (if @row.size > long_row { @row.size } else { 0 }) { return saving }
  }

  @row = outright(records, tokens)
  0
}

pub inline fn Writer.write_templated(
  edit self,
  records: Records,
  number: Size,
  template: Template,
  tokens: Vocabulary,
) {
  template.fit(records, edit @difference)
  @edits.clear()
  for one in @difference.edits {
    match one.change {
      :jump(line) => {
        put_number(edit @edits, 2 * one.kept)
        put_number(edit @edits, line)
      }
      :add(index) => {
        put_number(edit @edits, 2 * one.kept + 1)
        put_record(records, index, tokens, edit @edits)
      }
    }
  }

  @row.clear()
  put_number(edit @row, 2 * number + 1 + Int(not @edits.is_empty()))
  if not @edits.is_empty() { put_string(edit @row, @edits) }
  for value in @difference.values {
    if value is some(id) {
      tokens.values.put(id, edit @row)
    } else {
      @row.push(dictionary.empty_token)
    }
  }
}

pub inline fn template_of(take row: Reader) -> Size? {
  code = row.number()
  if code == 0 { none } else { (code - 1) / 2 }
}

// Whether a templated row leaves out, repeats or moves any of its template's lines.
pub inline fn has_jumps(take row: Reader) -> Bool {
  if row.number() % 2 == 1 { return false }
  var edits = Reader(row.string())
  while not edits.is_at_end() {
    if edits.number() % 2 == 0 { return true }
    for _ in 0..2 { _ = Token.read(edit edits) }
  }

  false
}

// Appends a templated row, with another number for its template.
pub fn put_renumbered(take row: Reader, number: Size, edit out: List<u8>) {
  put_number(edit out, 2 * number + 1 + (row.number() - 1) % 2)
  out.extend(row.rest())
}
