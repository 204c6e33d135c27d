import zones { Footprint, Record }
import ./fleet { FleetSize, fleet }
import ./helpers { Zone, record, store_of, zone }

test "a fleet's records come back exactly as they were supplied" (seed: u64, size: FleetSize) {
  hosted = fleet(seed, size)
  store = store_of(hosted)
  for one in hosted { expect store.records(one.domain) == one.records }
}

fn on_plan(domain: Str, address: Str) -> Zone {
  zone(domain, [
    "@ NS ns1.host.net.",
    "@ NS ns2.host.net.",
    "@ A {address}",
    "www CNAME {domain}.",
    "mail A {address}",
    "@ MX 10 mail.{domain}.",
  ])
}

fn lookalikes(count: Size) -> List<Zone> {
  List.filled_by(count, n => on_plan("d{n}.com", "192.0.2.{n % 50}"))
}

test "lookalike domains share a template, and a row is its number and one value" {
  hosted = lookalikes(1000)
  store = store_of(hosted)
  for one in hosted {
    expect store.footprint(one.domain) == Footprint { template: 0, bytes: 2 }
  }

  expect store.footprint("absent.com") is none
}

test "a domain with an addition, a removal or an override keeps the template" {
  var hosted = lookalikes(1000)
  hosted[1].records.push(record("shop CNAME shops.example."))
  _ = hosted[2].records.remove(3)
  hosted[3].records[0].value = "ns.elsewhere.org."
  store = store_of(hosted)
  for one in hosted {
    expect store.footprint(one.domain)?.template == 0
    expect store.records(one.domain) == one.records
  }
}

test "a domain that's like no other is stored outright" {
  store = store_of(lookalikes(100) + [zone("odd.org", ["@ NS ns1.host.net.", "x TXT odd"])])
  expect store.footprint("odd.org") is some(odd) and odd.template is none
}

test "a template that would cost more than it saves isn't kept" {
  store = store_of(lookalikes(each(1, 2)))
  expect store.footprint("d0.com") is some(first) and first.template is none
}

test "domains that all differ a little still find a template" {
  var hosted = lookalikes(40)
  for n, edit one in hosted {
    one.records.extend([n, n + 1].map(k => record("extra{k} TXT x")))
  }

  store = store_of(hosted)
  expect hosted.all(one => store.footprint(one.domain)?.template is not none)
}

test "domains that each have another mix of the same options find a template" {
  var hosted = lookalikes(64)
  for n, edit one in hosted {
    for option in 0..6 {
      if (n >> option) % 2 == 1 { one.records.push(record("option{option} TXT on")) }
    }
  }

  store = store_of(hosted)
  expect hosted.all(one => store.footprint(one.domain)?.template is not none)
}

test "plans that differ only in their values each get a template" {
  var hosted = lookalikes(600)
  for n, edit one in hosted {
    for at in 0..2 { one.records[at].value = "ns{at}.host{n % 3}.net." }
  }

  // This one has its plan's first name server, and another plan's second.
  hosted[3].records[1].value = "ns1.host1.net."
  store = store_of(hosted)
  footprints = hosted.map(one => store.footprint(one.domain) else panic("it was added"))
  for n, one in hosted {
    expect store.records(one.domain) == one.records
    expect footprints[n].template == footprints[n % 3].template
    expect n == 3 or footprints[n].bytes == 2
  }

  expect Set.of(footprints.filter_map(footprint => footprint.template)).size == 3
  expect store.domains_using("ns1.host0.net").size == 199
  expect store.domains_using("ns1.host1.net").size == 201
}

test "a large zone only takes a template that halves its row" {
  var hosted = lookalikes(100)
  for n in 0..8 {
    hosts = List.filled_by(1000, k => record("host{k} A 10.0.{k / 256}.{k % 256}"))
    hosted[n].records.extend(
      if n == 2 { hosts.map(one => Record { ..one, ttl: 60 }) } else { hosts }
    )
  }

  store = store_of(hosted)
  expect store.footprint("d2.com") is some(alone) and alone.template is none
  expect store.footprint("d1.com")?.template is not none
  expect store.lookup(each("host7.d0.com", "host7.d1.com")) == [record("host7 A 10.0.0.7")]
  expect store.lookup("host7.d2.com") == [Record { ..record("host7 A 10.0.0.7"), ttl: 60 }]
}

test "a long value counts in its domain's footprint, unless another domain has it too" {
  var hosted = lookalikes(100)
  for n in 0..3 {
    hosted[n].records.push(record("key TXT p={"Ab{n / 2}+".repeat(100)}"))
  }

  store = store_of(hosted)
  for one in hosted[..3] { expect store.records(one.domain) == one.records }
  expect store.footprint(each("d0.com", "d1.com")) is some(sharing) and sharing.bytes < 10
  expect store.footprint("d2.com") is some(alone) and 300 < alone.bytes < 330
}

test "a long value that a domain repeats isn't in its footprint, or kept for each record" {
  keys = List.filled_by(10, n => "k{n} TXT p={"Ab0+".repeat(100)}")
  twice = store_of([zone("a.com", keys[..2])])
  expect twice.footprint("a.com") is some(own) and own.bytes < 40

  // The value takes 300 bytes, once it's squeezed.
  expect store_of([zone("a.com", keys)]).to_bytes().size - twice.to_bytes().size < 300
}

test "a serial number that's each domain's own costs little more than its digits" {
  var hosted = lookalikes(1000)
  for n, edit one in hosted {
    one.records.push(
      record("@ SOA ns1.host.net. admin.{one.domain}. {7000 + n} 7200 900 1209600 300")
    )
  }

  store = store_of(hosted)
  for one in hosted {
    expect store.records(one.domain) == one.records
    expect store.footprint(one.domain) is some(own) and own.bytes <= 12
  }

  expect store.domains_using("ns1.host.net").size == 1000
}
