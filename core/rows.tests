import ./corpus { Corpus }
import ./dictionary
import ./packed { Packed }
import ./record { Record }
import ./template { Difference, Edit, Slot, Template }
import ./wire { Reader }

// A record's value is a few digits, so that records often have parts in common.
type Digit = Int where 0 <= it <= 2
type Digits = List<Digit> where it.size <= 3

// One part of a template's line is a digit, or one of three blanks.
type Mark = digit(Digit) | blank(Digit)
type Marks = List<Mark> where it.size <= 3

fn record_of(digits: [Digit]) -> Record {
  Record { name: "@", ttl: 60, kind: "TXT", value: digits.map(digit => "{digit} ").join("") }
}

// Stores the records against a template, expects them back, and returns the edits that it took.
fn round_trip(lines: List<Marks>, supplied: List<Digits>) -> List<Edit> {
  records = supplied.map(digits => record_of(digits))
  var zones = Corpus.new()
  zones.add("a.com", records)
  zones.add("model.com", lines.map(marks => record_of(marks.map(mark => match mark {
    :digit(digit) | :blank(digit) => digit
  }))))

  var model = Template { lines: [], blank_count: 3 }
  for index, parts in zones.records(1) {
    var line = parts.map(id => Slot.fixed(id))
    for at, mark in lines[index] {
      if mark is :blank(blank) { line[at + 1] = :blank(u32(blank)) }
    }

    model.lines.push(line)
  }

  (strings, tokens) = dictionary.choose(zones)
  var definitions = Packed.new(), difference = Difference {}, row = List<u8>()
  definitions.push(definition(model, tokens))
  model.fit(zones.records(0), edit difference)
  put_templated(0, difference, zones.records(0), tokens, edit row)

  var found = List<Record>()
  shared = Shared { strings, definitions }
  shared.each_record(Reader(row), "a.com", (_, _) => true, view => found.push(view.owned()))
  expect found == records
  difference.edits
}

test "any records come back from any template" (lines: List<Marks>, supplied: List<Digits>) {
  _ = round_trip(lines, supplied)
}

const three_lines: List<Marks> = [[:digit(0)], [:digit(1), :blank(0)], [:digit(2), :blank(0)]]

test "filling in the blanks takes no edits" {
  expect round_trip(three_lines, [[0], [1, 2], [2, 2]]).is_empty()
}

test "an addition, a removal and a repeat take one edit each" {
  expect round_trip(three_lines, [[0], [2], [1, 0], [2, 0]]) == [Edit { kept: 1, change: :add(1) }]
  expect round_trip(three_lines, [[0], [2, 0]]) == [Edit { kept: 1, change: :jump(2) }]
  expect round_trip(three_lines, [[0]]) == [Edit { kept: 1, change: :jump(3) }]
  expect round_trip(three_lines, [[0], [0], [1, 0], [2, 0]]) == [Edit { kept: 1, change: :jump(0) }]
}

test "a blank has one value, so a record that needs another is added" {
  expect round_trip(three_lines, [[0], [1, 2], [2, 1]])
    == [Edit { kept: 2, change: :add(2) }, Edit { kept: 0, change: :jump(3) }]

  expect round_trip([[:blank(0), :blank(0)]], [[1, 2]]).size == 2
}

test "a template that saves nothing isn't applied, even on a tie" {
  var zones = Corpus.new()
  zones.add("a.com", [record_of([1])])
  (_, tokens) = dictionary.choose(zones)
  records = zones.records(0)
  all_blank = Template { lines: [[:blank(0), :blank(1)]], blank_count: 2 }
  half_blank = Template { lines: [[:fixed(records[0][0]), :blank(0)]], blank_count: 1 }
  expect row(records, 0, [all_blank], tokens) == outright(records, tokens)
  expect template_of(Reader(row(records, 0, [half_blank], tokens))) == 0
}
