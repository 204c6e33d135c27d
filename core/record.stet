// A record is stored as two strings. One is its value's pattern, and the other is its head:
//
//   four bytes  the TTL
//   string      the kind
//   the rest    the name's pattern
import ./wire { Reader, store_bytes, store_number, text }

// One DNS record, with its fields as a zone file has them, such as
// `Record { name: "www", ttl: 3600, kind: "CNAME", value: "example.com." }`.
pub data Record { name: Text, ttl: u32, kind: Text, value: Text }

pub data Head { ttl: u32, kind: [u8], name: [u8] }

// A record's head, with the name as it was supplied.
pub spec fn head_bytes(record: Record) -> [u8] {
  record.ttl.le_bytes() + wire.string_bytes(record.kind) + record.name.bytes
}

pub proof fn head_reads_back(record: Record) {
  spec head = head_bytes(record)
  claim ttl_in(head) == record.ttl and kind_in(head) == record.kind and name_in(head) == record.name

  wire.string_reads_back(record.kind, record.name)
}

// Writes a head as a string, still with the name as it was supplied, and returns where it ends.
pub inline fn store_head(record: Record, edit room: [u8], start: Size) -> Size {
  claim result <= room.size
    and room[..result] == (old room)[..start] + wire.string_bytes(head_bytes(record))

  (kind, name) = (record.kind.bytes, record.name.bytes)
  kind_start = if 5 + kind.size + name.size < 128 {
    store_short_start(record, edit room, start)
  } else {
    store_long_start(record, edit room, start)
  }

  store_bytes(edit room, store_bytes(edit room, kind_start, kind), name)
}

// All that comes before the kind's bytes.
spec fn head_start(record: Record) -> [u8] {
  wire.number_bytes(head_bytes(record).size)
    + record.ttl.le_bytes()
    + wire.number_bytes(record.kind.size)
}

// Both sizes take one byte, so they and the TTL can be written at once.
inline fn store_short_start(record: Record, edit room: [u8], start: Size) -> Size {
  proved require 5 + record.kind.size + record.name.size < 128
  claim result <= room.size and room[..result] == (old room)[..start] + head_start(record)

  (size, kind_size) = (u8(5 + record.kind.size + record.name.size), u8(record.kind.size))
  room.store_le64(start, u64(size) | (u64(record.ttl) << 8) | (u64(kind_size) << 40))
  start + 6
}

fn store_long_start(record: Record, edit room: [u8], start: Size) -> Size {
  claim result <= room.size and room[..result] == (old room)[..start] + head_start(record)

  ttl_start = store_number(edit room, start, 4 + wire.string_size(record.kind) + record.name.size)
  room.store_le32(ttl_start, record.ttl)
  store_number(edit room, ttl_start + 4, record.kind.size)
}

// The fields of a head's bytes.
pub spec fn ttl_in(head: [u8]) -> u32 { head.le32(0) else 0 }

pub spec fn kind_in(head: [u8]) -> [u8] { wire.first_string(head[min(4, head.size)..]) }

pub spec fn name_in(head: [u8]) -> [u8] { wire.after_string(head[min(4, head.size)..]) }

pub inline fn Head.read(take reader: Reader) -> Head {
  spec head = (old reader).left()
  claim result.ttl == ttl_in(head) and result.kind == kind_in(head) and result.name == name_in(head)

  ttl = reader.next_bytes(4).load_le32(0)
  kind = reader.string()
  Head { ttl, kind, name: reader.rest() }
}

pub inline fn Head.record(self, take name: Text, take value: Text) -> Record {
  Record { name, ttl: @ttl, kind: text(@kind), value }
}
