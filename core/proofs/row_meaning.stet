part of row_meaning

pub spec fn are_valid(records: [Terms]) -> Bool {
  every record in records { is_valid(record.head) and is_valid(record.value) }
}

pub proof fn record_reads_back(record: Terms, rest: [u8]) {
  require is_valid(record.head), is_valid(record.value)
  claim first_record(record_bytes(record) + rest) == record
  claim after_record(record_bytes(record) + rest) == rest

  dictionary.term_reads_back(record.head, token_bytes(record.value) + rest)
  dictionary.term_reads_back(record.value, rest)
}

proof fn records_read_back(records: [Terms]) {
  require are_valid(records)
  claim listed_records(records.flat_map(one => record_bytes(one))) == records

  if not records.is_empty() {
    spec rest = records[1..].flat_map(one => record_bytes(one))
    prove records.flat_map(one => record_bytes(one)) == record_bytes(records[0]) + rest
    record_reads_back(records[0], rest)
    records_read_back(records[1..])
  }
}

pub proof fn outright_reads_back(records: [Terms]) {
  require are_valid(records)
  claim template_in(outright_row(records)) is none
  claim listed_records(after_number(outright_row(records))) == records

  records_read_back(records)
}

pub proof fn blank_reads_back(terms: [Term], blank: Int) {
  require 0 <= blank <= terms.size, every term in terms { is_valid(term) }

  spec rest = after_terms(terms.flat_map(term => token_bytes(term)), blank)
  claim rest == terms[blank..].flat_map(term => token_bytes(term))
  claim blank == terms.size or first_term(rest) == terms[blank]

  if blank > 0 {
    blank_reads_back(terms, blank - 1)
    dictionary.term_reads_back(terms[blank - 1], terms[blank..].flat_map(term => token_bytes(term)))
  }

  if blank < terms.size {
    dictionary.term_reads_back(terms[blank], terms[blank + 1..].flat_map(term => token_bytes(term)))
  }
}

// Edits that have no jump leave out none of the lines.
pub proof fn line_is_kept(lines: [Terms], edits: [u8], next: Int, number: Int) {
  require not has_jump(edits), 0 <= next <= number < lines.size
  decreases edits.size
  claim edited(lines, edits, next).has(lines[number])

  spec end = if edits.is_empty() { lines.size } else { next + first_number(edits) / 2 }
  if number < end {
    prove kept(lines, next, end)[number - next] == lines[number]
  } else {
    line_is_kept(lines, after_record(after_number(edits)), end, number)
  }
}
