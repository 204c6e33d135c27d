part of rows

spec fn edit_bytes(one: Edit, records: [Terms]) -> [u8] {
  match one.change {
    :jump(line) => number_bytes(2 * one.kept) + number_bytes(line)
    :add(index) => number_bytes(2 * one.kept + 1) + record_bytes(record_at(records, index))
  }
}

spec fn edits_bytes(edits: [Edit], records: [Terms]) -> [u8] {
  edits.flat_map(one => edit_bytes(one, records))
}

// The token that's written for a blank.
spec fn blank_term(value: Id?, tokens: Vocabulary) -> Term {
  claim dictionary.is_valid(result)

  if value is some(id) { tokens.values.term(id) } else { :spelled([]) }
}

spec fn blanks_bytes(values: [Id?], tokens: Vocabulary) -> [u8] {
  values.map(value => blank_term(value, tokens)).flat_map(term => token_bytes(term))
}

spec fn templated_row(number: Int, edits: [u8], blanks: [u8]) -> [u8] {
  if edits.is_empty() {
    number_bytes(2 * number + 1) + blanks
  } else {
    number_bytes(2 * number + 2) + (wire.string_bytes(edits) + blanks)
  }
}

proof fn templated_row_reads_back(number: Int, edits: [u8], blanks: [u8]) {
  require number >= 0

  spec row = templated_row(number, edits, blanks)
  claim template_in(row) == number
  claim row_meaning.edits_in(row) == edits and row_meaning.blanks_in(row) == blanks

  wire.number_reads_back(2 * number + 1, blanks)
  wire.number_reads_back(2 * number + 2, wire.string_bytes(edits) + blanks)
  wire.string_reads_back(edits, blanks)
}

spec fn record_from(source: Source, lines: [Terms], records: [Terms]) -> Terms {
  match source {
    :line(number) => record_at(lines, number)
    :addition(index) => record_at(records, index)
  }
}

spec fn records_from(sources: [Source], lines: [Terms], records: [Terms]) -> [Terms] {
  sources.map(source => record_from(source, lines, records))
}

proof fn lines_are_kept(start: Int, end: Int, lines: [Terms], records: [Terms]) {
  claim records_from(template.lines_between(start, end), lines, records)
    == row_meaning.kept(lines, start, end)
}

proof fn edit_reads_back(one: Edit, next: Int, rest: [u8], lines: [Terms], records: [Terms]) {
  require row_meaning.are_valid(records)

  spec kept = row_meaning.kept(lines, next, next + one.kept)
  claim edited(lines, edit_bytes(one, records) + rest, next) == match one.change {
    :jump(line) => kept + edited(lines, rest, line)
    :add(index) => kept + [record_at(records, index)] + edited(lines, rest, next + one.kept)
  }

  if one.change is :jump(line) {
    wire.number_reads_back(2 * one.kept, number_bytes(line) + rest)
    wire.number_reads_back(line, rest)
  }

  if one.change is :add(index) {
    spec added = record_bytes(record_at(records, index)) + rest
    wire.number_reads_back(2 * one.kept + 1, added)
    row_meaning.record_reads_back(record_at(records, index), rest)
  }
}

proof fn edits_read_back(edits: [Edit], rest: [u8], lines: [Terms], records: [Terms]) {
  require row_meaning.are_valid(records)
  claim edited(lines, edits_bytes(edits, records) + rest, 0)
    == records_from(template.sources_so_far(edits), lines, records)
      + edited(lines, rest, template.next_line(edits))

  if edits.last() is some(last) {
    spec earlier = edits[..edits.size - 1]
    spec next = template.next_line(earlier)
    prove edits == earlier + [last]
    prove edits_bytes(edits, records) + rest
      == edits_bytes(earlier, records) + (edit_bytes(last, records) + rest)
    edits_read_back(earlier, edit_bytes(last, records) + rest, lines, records)
    edit_reads_back(last, next, rest, lines, records)
    lines_are_kept(next, next + last.kept, lines, records)
  }
}

// The edits and the blanks that `fit` finds give back the records.
proof fn difference_reads_back(
  model: Template,
  difference: Difference,
  records: Records,
  tokens: Vocabulary,
) {
  spec sources = template.sources(difference.edits, model.lines.size)

  require sources.size == records.values.size, model.gives(sources, difference.values, records)

  spec terms = terms_of(records, tokens)
  spec blanks = blanks_bytes(difference.values, tokens)
  spec lines = row_meaning.filled(lines_of(model, tokens), blanks)
  claim edited(lines, edits_bytes(difference.edits, terms), 0) == terms

  edits_read_back(difference.edits, [], lines, terms)
  prove every blank, value in difference.values {
    dictionary.first_term(row_meaning.after_terms(blanks, blank)) == blank_term(value, tokens)
  } by {
    row_meaning.blank_reads_back(difference.values.map(one => blank_term(one, tokens)), blank)
  }

  prove every index, source in sources { record_from(source, lines, terms) == terms[index] }
}
