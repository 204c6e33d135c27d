// One DNS record, with its fields as a zone file has them, such as
// `Record { name: "www", ttl: 3600, kind: "CNAME", value: "example.com." }`.
pub data Record { name: Text, ttl: u32, kind: Text, value: Text }

// A record that borrows its text.
pub data View { name: Str, ttl: u32, kind: Str, value: Str }

pub inline fn View.owned(self) -> Record {
  Record { name: @name, ttl: @ttl, kind: @kind, value: @value }
}
