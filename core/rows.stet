// A row is all that's stored for one domain. It starts with a number:
//
//   0       the records follow outright, as a token for each head and each value
//   2t + 1  it's template t, and a token for each of its blanks follows
//   2t + 2  the same, but a string of edits comes before those tokens
//
// An edit is one of these:
//
//   number 2k, number n   keep k lines, and jump to line n
//   number 2k + 1, record keep k lines, and add the record
//
// A template's definition is how many lines it has, and a tag for each (owners.stet). Then each
// line has four bytes for its head's number, and four that are 2n for value n or 2n + 1 for blank
// n.
import ./corpus { Corpus, Records }
import ./dictionary { Term, Token, Tokens, token_bytes }
import ./interner { Id }
import ./owners
import ./record { Head }
import ./row_meaning {
  StoredLine, Terms, edited, outright_row, record_at, record_bytes, records_in, stores, template_in,
}
import ./template { Difference, Edit, Line, Source, Template }
import ./wire { Reader, number_bytes, put_number, put_string }

part proofs/rows

pub const line_size = 8

// A row of more bytes than this only keeps a template that halves it.
const long_row = 1024

pub data Vocabulary { heads: Tokens, values: Tokens }

// A zone's records, as the tokens for their heads and values.
pub spec fn terms_of(records: Records, tokens: Vocabulary) -> [Terms] {
  claim row_meaning.are_valid(result)

  range_list(0, records.values.size).map(index => Terms {
    head: tokens.heads.term(records.head_at(index)),
    value: tokens.values.term(records.values[index]),
  })
}

// The same for a template's lines.
pub spec fn lines_of(template: Template, tokens: Vocabulary) -> [StoredLine] {
  template.lines.map(line => stored_line(line, tokens))
}

spec fn stored_line(line: Line, tokens: Vocabulary) -> StoredLine {
  head = tokens.heads.term(line.head)
  match line.value {
    :fixed(id) => StoredLine { head, value: :fixed(tokens.values.term(id)) }
    :blank(blank) => StoredLine { head, value: :blank(blank) }
  }
}

pub fn definition(template: Template, zones: Corpus, tokens: Vocabulary) -> List<u8> {
  claim row_meaning.lines_in(result) == lines_of(template, tokens)

  tags = template.lines.map(line => {
    owners.tag(Head.read(Reader(zones.heads.items.item(line.head))).name)
  })

  var out = List<u8>(), lines = List<u8>()
  for done, line in template.lines {
    invariant lines.size == line_size * done
    invariant every number in 0..done {
      row_meaning.line_in(lines, number) == stored_line(template.lines[number], tokens)
    }

    lines.put_le32(u32(tokens.heads.number_of(line.head) else panic("a line's head is repeated")))
    lines.put_le32(match line.value {
      :fixed(id) => 2 * u32(tokens.values.number_of(id) else panic("a fixed value has a number"))
      :blank(blank) => 2 * blank + 1
    })
  }

  put_string(edit out, tags)
  out.extend(lines)
  proof wire.number_reads_back(tags.size, tags + lines)
  out
}

pub fn definition_size(template: Template) -> Int {
  wire.number_size(template.lines.size) + template.lines.size * (1 + line_size)
}

pub fn outright(records: Records, tokens: Vocabulary) -> List<u8> {
  claim result == outright_row(terms_of(records, tokens))

  var out: List<u8> = [0]
  for index in 0..records.values.size { put_record(records, index, tokens, edit out) }

  out
}

pub inline fn outright_size(records: Records, tokens: Vocabulary) -> Int {
  claim result == outright_row(terms_of(records, tokens)).size

  var size = 1
  for index, value in records.values {
    invariant size == outright_row(terms_of(records, tokens)[..index]).size

    size += tokens.heads.size_of(records.head(index)) + tokens.values.size_of(value)
  }

  size
}

inline fn put_record(records: Records, index: Int, tokens: Vocabulary, edit out: List<u8>) {
  claim out == old out + record_bytes(record_at(terms_of(records, tokens), index))

  tokens.heads.put(records.head(index), edit out)
  tokens.values.put(records.values[index], edit out)
}

// The lines of a row's template, if it has one.
pub spec fn lines_for(row: [u8], templates: [Template], tokens: Vocabulary) -> [StoredLine] {
  if template_in(row) is some(number) and templates.get(number) is some(one) {
    lines_of(one, tokens)
  } else {
    []
  }
}

// Writes one row at a time, in scratch space that it keeps.
pub type Writer {
  pub readonly row: List<u8> = [],
  pub readonly difference: Difference = Difference {},
  edits: List<u8> = [],
}

pub fn Writer.new() -> Writer { Writer {} }

// Writes the row to store for a zone, given the template that was chosen for it, and returns how
// much room the template saves.
pub fn Writer.write(
  edit self,
  records: Records,
  choice: Size?,
  templates: [Template],
  tokens: Vocabulary,
) -> Int {
  // The row has exactly the records, and a template is applied only when it takes less room than
  // storing them outright.
  claim template_in(@row) is none or template_in(@row) == choice
  claim stores(@row, terms_of(records, tokens), lines_for(@row, templates, tokens))

  if choice is some(number) and templates[number].may_suit(records) {
    @write_templated(records, number, templates[number], tokens)
    saving = outright_size(records, tokens) - @row.size

    // A long row is slow to search, and only an outright one can be indexed (large_zones.stet).
    if saving > (if @row.size > long_row { @row.size } else { 0 }) { return saving }
  }

  @row = outright(records, tokens)
  proof row_meaning.outright_reads_back(terms_of(records, tokens))
  0
}

pub inline fn Writer.write_templated(
  edit self,
  records: Records,
  number: Size,
  template: Template,
  tokens: Vocabulary,
) {
  claim template_in(@row) == number
  claim records_in(@row, lines_of(template, tokens)) == terms_of(records, tokens)

  template.fit(records, edit @difference)
  @edits.clear()
  put_edits(@difference.edits, records, tokens, edit @edits)

  @row.clear()
  put_number(edit @row, 2 * number + 1 + Int(not @edits.is_empty()))
  if not @edits.is_empty() { put_string(edit @row, @edits) }
  put_blanks(@difference.values, tokens, edit @row)

  // The row's three parts read back, and the edits and the blanks give the records.
  prove @row == templated_row(number, @edits, blanks_bytes(@difference.values, tokens))
  proof templated_row_reads_back(number, @edits, blanks_bytes(@difference.values, tokens))
  proof difference_reads_back(template, @difference, records, tokens)
}

inline fn put_edits(edits: [Edit], records: Records, tokens: Vocabulary, edit out: List<u8>) {
  claim out == old out + edits_bytes(edits, terms_of(records, tokens))

  for one in edits {
    match one.change {
      :jump(line) => {
        put_number(edit out, 2 * one.kept)
        put_number(edit out, line)
      }
      :add(index) => {
        put_number(edit out, 2 * one.kept + 1)
        put_record(records, index, tokens, edit out)
      }
    }
  }
}

inline fn put_blanks(values: [Id?], tokens: Vocabulary, edit out: List<u8>) {
  claim out == old out + blanks_bytes(values, tokens)

  for done, value in values {
    invariant out == old out + blanks_bytes(values[..done], tokens)

    if value is some(id) {
      tokens.values.put(id, edit out)
    } else {
      out.push(dictionary.empty_token)
    }
  }
}

pub inline fn template_of(take row: Reader) -> Size? {
  claim result == template_in(row.left())

  code = row.number()
  if code == 0 { none } else { (code - 1) / 2 }
}

// Whether a templated row leaves out, repeats or moves any of its template's lines.
pub inline fn has_jumps(take row: Reader) -> Bool {
  claim result == row_meaning.has_jump(row_meaning.edits_in((old row).left()))

  if row.number() % 2 == 1 { return false }
  var edits = Reader(row.string())
  spec all = edits.left()
  while not edits.is_at_end() {
    invariant row_meaning.has_jump(edits.left()) == row_meaning.has_jump(all)

    if edits.number() % 2 == 0 { return true }
    for _ in 0..2 { _ = Token.read(edit edits) }
  }

  false
}

// Whether a row is a templated one with this number for its template. A smaller number can't make
// it longer.
spec fn is_renumbered(row: [u8], before: [u8], number: Int) -> Bool {
  earlier = template_in(before) else return true
  template_in(row) == number
    and row_meaning.edits_in(row) == row_meaning.edits_in(before)
    and row_meaning.blanks_in(row) == row_meaning.blanks_in(before)
    and (number > earlier or row.size <= before.size)
}

// Appends a templated row, with another number for its template.
pub fn put_renumbered(take row: Reader, number: Size, edit out: List<u8>) {
  claim (old out).is_prefix_of(out) and is_renumbered(out[old out.size..], (old row).left(), number)

  code = row.number()
  renumbered = 2 * number + 1 + (code - 1) % 2
  put_number(edit out, renumbered)
  out.extend(row.rest())

  proof wire.number_reads_back(renumbered, row.left())
  proof wire.no_number_is_shorter((old row).left())
  proof if renumbered <= code { wire.smaller_numbers_are_no_longer(renumbered, code) }
}
