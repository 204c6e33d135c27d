// A record is stored as two strings. One is its value's pattern, and the other is its head:
//
//   four bytes  the TTL
//   string      the kind
//   the rest    the name's pattern
import ./wire { Reader, store_bytes, store_number, text }

// One DNS record, with its fields as a zone file has them, such as
// `Record { name: "www", ttl: 3600, kind: "CNAME", value: "example.com." }`.
pub data Record { name: Text, ttl: u32, kind: Text, value: Text }

// A record that borrows its text.
pub data View { name: Str, ttl: u32, kind: Str, value: Str }

pub inline fn View.of(record: Record) -> View {
  View { name: record.name, ttl: record.ttl, kind: record.kind, value: record.value }
}

pub data Head { ttl: u32, kind: [u8], name: [u8] }

pub inline fn head_size(record: Record) -> Size {
  4 + wire.string_size(record.kind) + record.name.size
}

// Writes a head that still has the name as it was supplied, and returns where it ends.
pub inline fn store_head(record: Record, edit room: [u8], start: Size) -> Size {
  room.store_le32(start, record.ttl)
  name_start =
    store_bytes(edit room, store_number(edit room, start + 4, record.kind.size), record.kind)
  store_bytes(edit room, name_start, record.name)
}

pub inline fn Head.read(take reader: Reader) -> Head {
  ttl = reader.next_bytes(4).load_le32(0)
  kind = reader.string()
  Head { ttl, kind, name: reader.rest() }
}

pub inline fn Head.record(self, take name: Text, take value: Text) -> Record {
  Record { name, ttl: @ttl, kind: text(@kind), value }
}
