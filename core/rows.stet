// A row is all that's stored for one domain. It starts with a number, which is 0 if the records
// follow outright, as a token for each of their parts. Otherwise it's one more than the number of a
// template, and is followed by a token for each of the template's blanks, and then by edits:
//
//   number 2k, number n   keep k lines, and jump to line n
//   number 2k + 1, record keep k lines, and add the record
//
// A template's definition is how many blanks it has, and then each line as a string. A line is like
// a record, but has the token 0 and a number for each blank.
import ./corpus { Parts }
import ./dictionary { Dictionary, Tokens }
import ./packed { Packed }
import ./pattern
import ./record { View }
import ./template { Difference, Template }
import ./wire { Reader, put_number, put_string, text }

const blank_token: u8 = 0

pub fn definition(template: Template, tokens: Tokens) -> List<u8> {
  var out = List<u8>(), bytes = List<u8>()
  put_number(edit out, template.blank_count)
  for line in template.lines {
    bytes.clear()
    for slot in line {
      match slot {
        :fixed(id) => tokens.put(id, edit bytes)
        :blank(blank) => {
          bytes.push(blank_token)
          put_number(edit bytes, blank)
        }
      }
    }

    put_string(edit out, bytes)
  }

  out
}

pub fn outright(records: [Parts], tokens: Tokens) -> List<u8> {
  var out = List<u8>()
  out.reserve(64)
  put_number(edit out, 0)
  for record in records { tokens.put_record(record, edit out) }
  out
}

pub fn outright_size(records: [Parts], tokens: Tokens) -> Int {
  tested claim result == outright(records, tokens).size

  1 + records.sum(record => record.sum(id => tokens.size_of(id)))
}

// The row to store for a zone, given the template that was chosen for it.
pub fn row(records: [Parts], choice: Size?, templates: [Template], tokens: Tokens) -> List<u8> {
  // A template is applied only when it takes less room than storing the records outright.
  claim result == outright(records, tokens) or result.size < outright(records, tokens).size

  plain = outright(records, tokens)
  number = choice else return plain
  var difference = Difference {}, templated = List<u8>()
  templates[number].fit(records, edit difference)
  put_templated(number, difference, records, tokens, edit templated)
  if templated.size < plain.size { templated } else { plain }
}

pub fn template_of(take row: Reader) -> Size? { Size.of(row.number() - 1) }

pub fn put_templated(
  number: Size,
  difference: Difference,
  records: [Parts],
  tokens: Tokens,
  edit out: List<u8>,
) {
  put_number(edit out, number + 1)
  for value in difference.values {
    if value is some(id) { tokens.put(id, edit out) } else { out.push(dictionary.empty_token) }
  }

  for one in difference.edits {
    match one.change {
      :jump(line) => {
        put_number(edit out, 2 * one.kept)
        put_number(edit out, line)
      }
      :add(index) => {
        put_number(edit out, 2 * one.kept + 1)
        tokens.put_record(records[index], edit out)
      }
    }
  }
}

// What all the rows have in common. A template's number is the position of its definition.
pub data Shared { strings: Dictionary, definitions: Packed }

// Visits some of a row's records, in the order that they were supplied. `wants` is given each
// record's name and kind, and the value isn't put together unless it says yes.
pub fn Shared.each_record(
  self,
  row: Reader,
  domain: Str,
  wants: fn(Str, Str) -> Bool,
  visit: fn(View),
) {
  var buffer = List<u8>()
  buffer.reserve(256)
  @walk(row, (edit reader, values) => {
    var head = Reader(@read_part(edit reader, values))
    piece_count = head.number()
    ttl = u32(head.number())
    kind = text(head.string())

    buffer.clear()
    pattern.expand(head.rest(), domain, edit buffer)
    name_size = buffer.size
    is_wanted = wants(text(buffer), kind)
    for _ in 0..piece_count {
      piece = @read_part(edit reader, values)
      if is_wanted { pattern.expand(piece, domain, edit buffer) }
    }

    if is_wanted {
      visit(View { name: text(buffer[..name_size]), ttl, kind, value: text(buffer[name_size..]) })
    }
  })
}

// Calls `read_record` with a reader at each of the row's records, and the values of the blanks.
inline fn Shared.walk(self, take reader: Reader, read_record: fn(edit Reader, [[u8]])) {
  var values = List<[u8]>()
  number = Size.of(reader.number() - 1) else {
    while not reader.is_at_end() { read_record(edit reader, values) }
    return
  }

  var lines = Lines(@definitions.item(number))
  for _ in 0..lines.blank_count { values.push(@strings.read(edit reader)) }
  while not reader.is_at_end() {
    code = reader.number()
    for _ in 0..code / 2 {
      var line = lines.take_line()
      read_record(edit line, values)
    }

    if code % 2 == 1 { read_record(edit reader, values) } else { lines.jump(reader.number()) }
  }

  while not lines.rest.is_at_end() {
    var line = lines.take_line()
    read_record(edit line, values)
  }
}

inline fn Shared.read_part(self, edit reader: Reader, values: [[u8]]) -> [u8] {
  if reader.rest()[0] != blank_token { return @strings.read(edit reader) }
  _ = reader.number()
  values[reader.number()]
}

// A place in a template's definition. `rest` starts at line `next`, and `top` at line 0.
type Lines { blank_count: Size, top: Reader, rest: Reader, next: Int = 0 }

inline fn Lines.new(definition: [u8]) -> Lines {
  var top = Reader(definition)
  blank_count = top.number()
  Lines { blank_count, top, rest: top }
}

inline fn Lines.take_line(edit self) -> Reader {
  @next += 1
  Reader(@rest.string())
}

fn Lines.jump(edit self, line: Size) {
  if line < @next {
    @rest = @top
    @next = 0
  }

  while @next < line { _ = @take_line() }
}
