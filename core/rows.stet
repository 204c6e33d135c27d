// A row is all that's stored for one domain: a token for each part of each of its records.
import ./corpus { Parts }
import ./dictionary { Dictionary, Tokens }
import ./pattern
import ./record { View }
import ./wire { Reader, text }

pub fn put_outright(records: [Parts], tokens: Tokens, edit out: List<u8>) {
  for record in records { tokens.put_record(record, edit out) }
}

// Visits a row's records in the order that they were supplied.
pub fn each_record(row: [u8], domain: Str, dictionary: Dictionary, visit: fn(View)) {
  var reader = Reader(row), buffer = List<u8>()
  buffer.reserve(256)
  while not reader.is_at_end() {
    read_record(edit reader, domain, dictionary, edit buffer, visit)
  }
}

// The record's name and value are put together in the buffer.
inline fn read_record(
  edit reader: Reader,
  domain: Str,
  dictionary: Dictionary,
  edit buffer: List<u8>,
  visit: fn(View),
) {
  var head = Reader(dictionary.read(edit reader))
  piece_count = head.number()
  ttl = u32(head.number())
  kind = head.string()

  buffer.clear()
  pattern.expand(head.rest(), domain, edit buffer)
  name_size = buffer.size
  for _ in 0..piece_count {
    pattern.expand(dictionary.read(edit reader), domain, edit buffer)
  }

  name = text(buffer[..name_size])
  visit(View { name, ttl, kind: text(kind), value: text(buffer[name_size..]) })
}
