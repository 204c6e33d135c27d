// Which names are followed when a server retires.
import zones { Store }
import ./fleet { FleetSize, fleet }
import ./helpers { Zone, each_padding, lines, store_of, zone }
import ./model

test "those affected are those whose records resolve to the server" (seed: u64, size: FleetSize) {
  hosted = fleet(seed, size).sorted_by(one => one.domain[..])
  store = store_of(hosted)
  needs = hosted.map(one => (one.domain[..], model.depends_on(hosted, one)))
  for server in model.names_to_try(hosted) {
    expected = needs.filter(need => need.1.has(server)).map(need => copy need.0)
    expect store.affected_by_retiring(server) == expected
  }
}

fn sample() -> Store {
  store_of([
    zone(
      "host.net",
      each_padding("pad# A 198.51.100.1") + [
        "ns1 A 192.0.2.53",
        "web CNAME box7",
        "box7 A 192.0.2.7",
        "*.sites A 192.0.2.80",
        "key.moved.sites TXT hello",
        "loop CNAME loop.a.com.",
      ],
    ),
    zone("a.com", ["@ NS ns1.host.net.", "www CNAME web.host.net.", "loop CNAME loop.host.net."]),
    zone("b.com", ["www CNAME www.a.com."]),
    zone("c.com", ["www CNAME c.sites.host.net."]),
    zone("d.com", ["www CNAME moved.sites.host.net.", "@ NS ns.elsewhere.org."]),
  ])
}

test "retiring an address affects those who reach it through hosted names" {
  expect sample().domains_using("192.0.2.53") == ["host.net"]
  expect sample().affected_by_retiring("192.0.2.53") == ["a.com", "host.net"]
  expect sample().affected_by_retiring(each("192.0.2.7", "Box7.Host.Net."))
    == ["a.com", "b.com", "host.net"]
}

test "a wildcard answers only for names that don't exist" {
  expect sample().affected_by_retiring("192.0.2.80") == ["c.com", "host.net"]
}

fn pool(name: Str) -> Store {
  store_of([
    zone("host.net", ["{name} A 192.0.2.80"]),
    zone("bo.org", ["www CNAME a.pool.host.net."]),
  ])
}

test "an escaped star isn't a wildcard" {
  escaped = pool(`\052.pool`)
  expect escaped.affected_by_retiring("192.0.2.80") == ["host.net"]
  expect lines(escaped, ["192.0.2.80"])
    == ["host.net, lost", `\052.pool A 192.0.2.80: 192.0.2.80, lost`]

  plain = pool("*.pool")
  expect plain.affected_by_retiring("192.0.2.80") == ["bo.org", "host.net"]
  expect lines(plain, ["192.0.2.80"]) == [
    "bo.org, lost",
    "www CNAME a.pool.host.net.: a.pool.host.net > 192.0.2.80, lost",
    "host.net, lost",
    "*.pool A 192.0.2.80: 192.0.2.80, lost",
  ]
}

test "a loop of aliases ends" {
  expect sample().affected_by_retiring("loop.a.com") == ["a.com", "host.net"]
}

test "an alias of any kind is followed, and no other record is" {
  kind = each("CNAME", "ALIAS", "ANAME", "DNAME", "NS", "PTR")
  store = store_of([
    zone(
      "host.net",
      each_padding("pad# A 198.51.100.1") + ["web {kind} box7", "box7 AAAA 2001:db8::7"],
    ),
    zone("a.com", ["www CNAME web.host.net."]),
  ])

  expect store.affected_by_retiring("2001:db8::7").has("a.com")
    == (kind is "CNAME" | "ALIAS" | "ANAME")
}

test "a wildcard's records are kept once, however many hosts it answers for" {
  wildcards = List.filled_by(1000, n => "* A 10.0.{n / 256}.{n % 256}")
  users = List.filled_by(1000, n => "c{n} CNAME h{n}.host.net.")
  store = store_of([zone("host.net", wildcards), zone("a.com", users)])
  expect store.affected_by_retiring("10.0.3.7") == ["a.com", "host.net"]
  expect store.affected_by_retiring(each("*.host.net", "host.net 1 WILDCARD")).is_empty()
  expect store.to_bytes().size < 100 * (wildcards.size + users.size)
}

const version_3_addresses: [u8] = embed "golden/version-3-addresses.zones"

test "an address isn't followed as a name, even in a store that was saved earlier" {
  hosted: List<Zone> = [
    zone("192.0.2.80", ["@ A 198.51.100.7"]),
    zone("1", ["* A 198.51.100.7"]),
    zone("ann.com", ["@ A 192.0.2.80"]),
    zone("bo.org", ["@ A 203.0.113.1"]),
  ]

  store = each(store_of(hosted), zones.open(version_3_addresses))
  expect store.affected_by_retiring("198.51.100.7") == ["1", "192.0.2.80"]
  expect lines(store, ["198.51.100.7"]) == [
    "1, lost",
    "* A 198.51.100.7: 198.51.100.7, lost",
    "192.0.2.80, lost",
    "@ A 198.51.100.7: 198.51.100.7, lost",
  ]

  expect store.affected_by_retiring("192.0.2.80") == ["ann.com"]
  expect store.records("192.0.2.80") == hosted[0].records
  expect store.lookup("192.0.2.80") == hosted[0].records
}

test "nor is an address that only its own domain points at" {
  store = store_of([zone("1", each_padding() + ["* A 198.51.100.7", "www A 192.0.2.1"])])
  expect lines(store, ["198.51.100.7"]) == ["1, lost", "* A 198.51.100.7: 198.51.100.7, lost"]
}
