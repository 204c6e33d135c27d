import ./corpus { Collector, Corpus }
import ./dictionary
import ./owners { Wanted }
import ./packed { Packed }
import ./record { Record }
import ./shared { Shared }
import ./squeezing { Squeezer }
import ./template { Edit, Line, Slot, Template }
import ./values { Vault }
import ./wire { Reader }

// A record is a digit for its name and one for its value, so that records often have one in common.
type Digit = Int where 0 <= it <= 2

// A line's value is a digit, or one of three blanks.
type Mark = digit(Digit) | blank(Digit)

fn record_of(name: Int, value: Int) -> Record {
  Record { name: "n{name}", ttl: 60, kind: "TXT", value: "a value of {value}" }
}

// Zone 1 has the records. Zone 0 makes each digit its own id, and puts it in the dictionaries.
fn corpus_of(records: [Record]) -> (Corpus, Vocabulary, Shared) {
  var collected = Collector.new()
  collected.add("model.com", List.filled_by(9, n => record_of(n % 3, n % 3)))
  collected.add("a.com", records)
  zones = collected.finish().zones
  var squeezer = Squeezer.new()
  (heads, head_tokens) = dictionary.of_heads(zones.heads)
  (values, value_tokens) = dictionary.of_values(zones.values, edit squeezer)
  tokens = Vocabulary { heads: head_tokens, values: value_tokens }
  (
    zones,
    tokens,
    Shared {
      heads,
      values,
      definitions: Packed.new(),
      vault: Vault { bases: squeezer.bases, bytes: [] },
    },
  )
}

fn template_with(lines: [(Digit, Mark)], blank_count: Size) -> Template {
  Template {
    lines: lines.map(((name, mark)) => Line {
      head: u32(name),
      value: match mark {
        :digit(digit) => Slot.fixed(u32(digit))
        :blank(blank) => Slot.blank(u32(blank))
      },
    }),
    blank_count,
  }
}

// Stores the records against a template, expects them back, and returns the edits that it took.
fn round_trip(lines: List<(Digit, Mark)>, supplied: List<(Digit, Digit)>) -> List<Edit> {
  records = supplied.map(((name, value)) => record_of(name, value))
  (zones, tokens, bare) = corpus_of(records)
  model = template_with(lines, 3)
  var shared = bare, writer = Writer.new()
  shared.definitions.push(definition(model, zones, tokens))
  expect shared.definitions.item(0).size == definition_size(model)

  writer.write_templated(zones.records(1), 0, model, tokens)
  expect shared.records(Reader(writer.row), "a.com") == records
  expect shared.records_of(Wanted("n1.a.com", "a.com"), Reader(writer.row), "a.com")
    == records.filter(record => record.name == "n1")
  writer.difference.edits
}

test "any records come back from any template" (
  lines: List<(Digit, Mark)>,
  supplied: List<(Digit, Digit)>,
) {
  _ = round_trip(lines, supplied)
}

const three_lines: List<(Digit, Mark)> = [(0, :digit(0)), (1, :blank(0)), (2, :blank(0))]

test "filling in the blanks takes no edits" {
  expect round_trip(three_lines, [(0, 0), (1, 2), (2, 2)]).is_empty()
}

test "an addition, a removal and a repeat take one edit each" {
  expect round_trip(three_lines, [(0, 0), (0, 2), (1, 0), (2, 0)])
    == [Edit { kept: 1, change: :add(1) }]
  expect round_trip(three_lines, [(0, 0), (2, 0)]) == [Edit { kept: 1, change: :jump(2) }]
  expect round_trip(three_lines, [(0, 0)]) == [Edit { kept: 1, change: :jump(3) }]
  expect round_trip(three_lines, [(0, 0), (0, 0), (1, 0), (2, 0)])
    == [Edit { kept: 1, change: :jump(0) }]
}

test "a blank has one value, so a record that needs another is added" {
  expect round_trip(three_lines, [(0, 0), (1, 2), (2, 1)])
    == [Edit { kept: 2, change: :add(2) }, Edit { kept: 0, change: :jump(3) }]
}

test "a template that saves nothing isn't applied, even on a tie" {
  (zones, tokens, _) = corpus_of([record_of(1, 1)])
  records = zones.records(1)
  var writer = Writer.new()
  expect writer.write(records, 0, [template_with([(1, :blank(0))], 2)], tokens) == 0
  expect writer.row == outright(records, tokens)
  expect writer.write(records, 0, [template_with([(1, :blank(0))], 1)], tokens) == 1
  expect template_of(Reader(writer.row)) == 0
}
