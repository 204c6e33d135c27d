// A record is stored as two strings. One is its value's pattern, and the other is its head:
//
//   four bytes  the TTL
//   string      the kind
//   the rest    the name's pattern
import ./pattern
import ./wire { Reader, put_string, text }

// One DNS record, with its fields as a zone file has them, such as
// `Record { name: "www", ttl: 3600, kind: "CNAME", value: "example.com." }`.
pub data Record { name: Text, ttl: u32, kind: Text, value: Text }

// A record that borrows its text.
pub data View { name: Str, ttl: u32, kind: Str, value: Str }

pub inline fn View.of(record: Record) -> View {
  View { name: record.name, ttl: record.ttl, kind: record.kind, value: record.value }
}

pub data Head { ttl: u32, kind: [u8], name: [u8] }

// Writes a head that still has the name as it was supplied.
pub inline fn put_head(record: Record, edit out: List<u8>) {
  out.put_le32(record.ttl)
  put_string(edit out, record.kind)
  out.extend(record.name)
}

// Turns the name in such a head into its pattern, and returns the head's new size.
pub fn abstract_head(edit head: [u8], domain: [u8]) -> Size {
  name_start = head.size - Head.read(Reader(head)).name.size
  name_start + pattern.abstract_name(edit head[name_start..], domain)
}

pub inline fn Head.read(take reader: Reader) -> Head {
  ttl = reader.next_bytes(4).load_le32(0)
  kind = reader.string()
  Head { ttl, kind, name: reader.rest() }
}

pub inline fn Head.record(self, take name: Text, take value: Text) -> Record {
  Record { name, ttl: @ttl, kind: text(@kind), value }
}
