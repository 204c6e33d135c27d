// What a row's bytes say, for proofs. The writers in rows.stet and the readers in shared.stet are
// each proved to agree with this. rows.stet describes the layout.
import ./dictionary { Term, after_term, first_term, is_valid, token_bytes }
import ./packed { Packed }
import ./wire { after_number, after_string, first_number, first_string }

part proofs/row_meaning

// One record, as its two tokens.
pub spec data Terms { head: Term, value: Term }

// One of a template's lines.
pub spec data StoredLine { head: Term, value: Filling }

pub spec type Filling = fixed(Term) | blank(Int)

// The number of a row's template, if it has one.
pub spec fn template_in(row: [u8]) -> Int? {
  if first_number(row) == 0 { none } else { (first_number(row) - 1) / 2 }
}

// The lines of a row's template, given all of their definitions.
pub spec fn template_lines(row: [u8], definitions: Packed) -> [StoredLine] {
  if template_in(row) is some(number) { lines_in(definitions.at(number)) } else { [] }
}

// The lines of a template's definition.
pub spec fn lines_in(definition: [u8]) -> [StoredLine] {
  range_list(0, first_number(definition)).map(number => line_in(after_string(definition), number))
}

pub spec fn line_in(lines: [u8], number: Int) -> StoredLine {
  head = Int(lines.le32(8 * number) else 0)
  slot = Int(lines.le32(8 * number + 4) else 0)
  value: Filling = if slot % 2 == 0 { :fixed(:numbered(slot / 2)) } else { :blank(slot / 2) }
  StoredLine { head: :numbered(head), value }
}

// A row's records, given its template's lines if it has one.
pub spec fn records_in(row: [u8], lines: [StoredLine]) -> [Terms] {
  if first_number(row) == 0 { return listed_records(after_number(row)) }
  edited(filled(lines, blanks_in(row)), edits_in(row), 0)
}

pub spec fn edits_in(row: [u8]) -> [u8] {
  if first_number(row) % 2 == 0 { first_string(after_number(row)) } else { [] }
}

pub spec fn blanks_in(row: [u8]) -> [u8] {
  if first_number(row) % 2 == 0 { after_string(after_number(row)) } else { after_number(row) }
}

pub spec fn listed_records(tokens: [u8]) -> [Terms] {
  decreases tokens.size

  if tokens.is_empty() {
    []
  } else {
    [first_record(tokens)] + listed_records(after_record(tokens))
  }
}

pub spec fn first_record(tokens: [u8]) -> Terms {
  Terms { head: first_term(tokens), value: first_term(after_term(tokens)) }
}

pub spec fn after_record(tokens: [u8]) -> [u8] {
  claim result.size < tokens.size or (tokens.is_empty() and result.is_empty())

  after_term(after_term(tokens))
}

// A template's lines, with a row's tokens in their blanks.
pub spec fn filled(lines: [StoredLine], blanks: [u8]) -> [Terms] {
  lines.map(line => filled_line(line, blanks))
}

pub spec fn filled_line(line: StoredLine, blanks: [u8]) -> Terms {
  match line.value {
    :fixed(value) => Terms { head: line.head, value }
    :blank(blank) => Terms { head: line.head, value: first_term(after_terms(blanks, blank)) }
  }
}

pub spec fn after_terms(tokens: [u8], count: Int) -> [u8] {
  if count <= 0 { tokens } else { after_term(after_terms(tokens, count - 1)) }
}

// What some edits make of the lines, starting from line `next`.
pub spec fn edited(lines: [Terms], edits: [u8], next: Int) -> [Terms] {
  decreases edits.size

  if edits.is_empty() { return kept(lines, next, lines.size) }
  (action, rest) = (first_number(edits), after_number(edits))
  end = next + action / 2
  if action % 2 == 0 {
    kept(lines, next, end) + edited(lines, after_number(rest), first_number(rest))
  } else {
    kept(lines, next, end) + [first_record(rest)] + edited(lines, after_record(rest), end)
  }
}

pub spec fn has_jump(edits: [u8]) -> Bool {
  decreases edits.size

  if edits.is_empty() { return false }
  first_number(edits) % 2 == 0 or has_jump(after_record(after_number(edits)))
}

pub spec fn kept(lines: [Terms], start: Int, end: Int) -> [Terms] {
  range_list(start, max(start, end)).map(number => record_at(lines, number))
}

pub spec fn record_at(records: [Terms], index: Int) -> Terms {
  records.get(index) else Terms { head: :spelled([]), value: :spelled([]) }
}

// The row that has these records outright.
pub spec fn outright_row(records: [Terms]) -> [u8] {
  [u8(0)] + records.flat_map(one => record_bytes(one))
}

pub spec fn record_bytes(record: Terms) -> [u8] {
  token_bytes(record.head) + token_bytes(record.value)
}

// Whether a row has these records, either outright, or in less room by a template with these lines.
pub spec fn stores(row: [u8], records: [Terms], lines: [StoredLine]) -> Bool {
  records_in(row, lines) == records
    and if template_in(row) is none {
      row == outright_row(records)
    } else {
      row.size < outright_row(records).size
    }
}
