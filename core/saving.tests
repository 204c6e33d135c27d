import ./corpus { Collector }
import ./record { Record }

fn is_accepted(take body: Reader) -> Bool {
  var sealed = copy body.rest()
  sealed.put_le32(checksum(sealed))
  load(sealed) is not none
}

test "a store of the wrong size is refused, even with the right checksum" {
  var zones = Collector.new()
  zones.add("a.com", [Record { name: "key", ttl: 60, kind: "TXT", value: "Key+".repeat(40) }])
  saved = save(Contents(zones))
  body = saved[..saved.size - checksum_size]
  expect is_accepted(Reader(body))
  expect not is_accepted(Reader(body.list() + [0]))
  for end in 0..body.size { expect not is_accepted(Reader(body[..end])) }
}
