import zones { Store }
import ./fleet { FleetSize, fleet }
import ./helpers { record, store_of, zone }
import ./model

test "a lookup gives what a search of every record finds" (seed: u64, size: FleetSize) {
  hosted = fleet(seed, size)
  store = store_of(hosted)
  for name in model.names_to_try(hosted) { expect store.lookup(name) == model.lookup(hosted, name) }
}

fn sample() -> Store {
  store_of([
    zone("a.com", [
      "@ A 192.0.2.1",
      "www A 192.0.2.2",
      "a.com. MX 10 mail.a.com.",
      "WWW.A.com. AAAA 2001:db8::2",
      "www.a.com TXT hello",
      "*.eu A 192.0.2.3",
      "shop NS ns.b.org.",
      "b.org. A 192.0.2.66",
    ]),
    zone("shop.a.com", ["@ A 192.0.2.4"]),
    zone("b.org", ["@ A 192.0.2.5"]),
  ])
}

test "a name's records are found however either side spells it" {
  expect sample().lookup(each("www.a.com", "Www.A.Com.")) == [
    record("www A 192.0.2.2"),
    record("WWW.A.com. AAAA 2001:db8::2"),
    record("www.a.com TXT hello"),
  ]

  expect sample().lookup("a.com") == [record("@ A 192.0.2.1"), record("a.com. MX 10 mail.a.com.")]
}

test "the closest domain answers, whatever another one says of the name" {
  expect sample().lookup("shop.a.com") == [record("@ A 192.0.2.4")]
  expect sample().lookup("b.org") == [record("@ A 192.0.2.5")]
}

test "a name with no records differs from one outside every domain" {
  expect sample().lookup(each("ftp.a.com", "www.shop.a.com")) is some(found) and found.is_empty()
  expect sample().lookup(each("", ".", "com", "media.com", "a.com.net")) is none
}

test "a wildcard is looked up by its own name" {
  expect sample().lookup("*.eu.a.com") == [record("*.eu A 192.0.2.3")]
  expect sample().lookup("paris.eu.a.com") is some(found) and found.is_empty()
}
