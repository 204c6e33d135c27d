part of packing

spec fn row_in(batches: [Packed], zone: Int) -> [u8] {
  if batches.get(zone / batch_size) is some(batch) { batch.at(zone % batch_size) } else { [] }
}

spec fn rows_in_batch(number: Int, zones: Corpus) -> Int {
  max(min(zones.zone_count() - number * batch_size, batch_size), 0)
}

// Whether a row stores its zone, by the templates as they're first numbered.
spec fn is_first(
  row: [u8],
  zone: Int,
  templates: [Template],
  zones: Corpus,
  tokens: Vocabulary,
) -> Bool {
  (template_in(row) is not some(number) or number < templates.size)
    and stores(
      row,
      rows.terms_of(zones.records_at(zone), tokens),
      rows.lines_for(row, templates, tokens),
    )
}

spec fn is_first_batch(
  batch: Packed,
  number: Int,
  templates: [Template],
  zones: Corpus,
  tokens: Vocabulary,
) -> Bool {
  batch.count() == rows_in_batch(number, zones) and every index in 0..batch.count() {
    is_first(batch.at(index), number * batch_size + index, templates, zones, tokens)
  }
}

// The same, by the definitions that are kept.
spec fn is_final(
  row: [u8],
  zone: Int,
  definitions: Packed,
  zones: Corpus,
  tokens: Vocabulary,
) -> Bool {
  stores(row, rows.terms_of(zones.records_at(zone), tokens), template_lines(row, definitions))
}

spec fn is_final_batch(
  batch: Packed,
  number: Int,
  definitions: Packed,
  zones: Corpus,
  tokens: Vocabulary,
) -> Bool {
  every index in 0..rows_in_batch(number, zones) {
    is_final(batch.at(index), number * batch_size + index, definitions, zones, tokens)
  }
}

// Whether each new number is no larger than the old one, and has the same template's definition.
spec fn is_renumbering(
  numbers: [Size?],
  templates: [Template],
  definitions: Packed,
  tokens: Vocabulary,
) -> Bool {
  definitions.count() <= numbers.size <= templates.size and every before, after in numbers {
    (definitions.count() < numbers.size or after == before)
      and if after is some(number) {
        number <= before
          and number < definitions.count()
          and row_meaning.lines_in(definitions.at(number))
            == rows.lines_of(templates[before], tokens)
      }
  }
}
