import zones { Store, Unreadable }
import ./census
import ./fleet { FleetSize, fleet }
import ./helpers { Zone, record, store_of, zone }
import ./model
import ./report_model { World }

test "a reopened store gives the same answers" (seed: u64, size: FleetSize) {
  hosted = fleet(seed, size)
  built = store_of(hosted)
  opened = zones.open(built.to_bytes())
  expect opened.domains() == built.domains()
  for one in hosted { expect opened.records(one.domain) == one.records }
  for name in model.names_to_try(hosted) {
    expect opened.lookup(name) == built.lookup(name)
    expect opened.affected_by_retiring(name) == built.affected_by_retiring(name)
  }
}

fn sample() -> Store {
  var hosted = List.filled_by(20, n => zone("d{n}.com", [
    "@ NS ns.host.net.",
    "@ A 192.0.2.{n}",
    "@ MX 10 mail.d{n}.com.",
    "mail A 192.0.2.25",
  ]))

  hosted[3].records[0].value = "ns.elsewhere.org."
  store_of(hosted + [zone("host.net", ["ns A 192.0.2.53"])])
}

test "bytes that were cut short, added to or changed are refused" {
  saved = sample().to_bytes()
  expect zones.open(saved + [0]) fails Unreadable {}
  for at in 0..saved.size {
    expect zones.open(saved[..at]) fails Unreadable {}
    var changed = copy saved
    changed[at] ^= 1 << (at % 8)
    expect zones.open(changed) fails Unreadable {}
  }
}

const version_1: [u8] = embed "golden/version-1.zones"

test "a store that the first version saved still opens" {
  opened = zones.open(version_1)
  built = sample()
  for domain in built.domains() { expect opened.records(domain) == built.records(domain) }
  expect opened.affected_by_retiring("192.0.2.53")
    == built.domains().filter(name => name != "d3.com")
  expect opened.domains_using("192.0.2.7") == ["d7.com"]
}

const version_1_fleet: [u8] = embed "golden/version-1-fleet.zones"

test "a fleet that the first version saved, with every kind of edit, gives the same answers" {
  opened = zones.open(version_1_fleet)
  hosted = fleet(8, 60)
  expect opened.domains() == hosted.map(one => one.domain).sorted()
  for one in hosted { expect opened.records(one.domain) == one.records }
  for name in model.names_to_try(hosted) {
    expect opened.lookup(name) == model.lookup(hosted, name)
    expect opened.domains_using(name) == model.domains_using(hosted, name)
  }
}

const version_2: [u8] = embed "golden/version-2.zones"

test "a store that the second version saved still opens" {
  var hosted = List.filled_by(20, n => zone("d{n}.com", [
    "@ NS ns.host.net.",
    "@ A 192.0.2.{n}",
    "@ MX 10 mail.d{n}.com.",
    "mail A 192.0.2.25",
    "@ TXT a-site-verification-token={n}",
  ]))

  hosted[3].records[0].value = "ns.elsewhere.org."
  for n in 0..20 by 5 {
    hosted[n].records.push(record("default._domainkey TXT p={"Key{n}+".repeat(30)}"))
  }

  hosts = List.filled_by(130, n => "h{n} CNAME ns")
  hosted.push(zone("host.net", [copy "ns A 192.0.2.53"].list() + hosts))

  opened = zones.open(version_2)
  for one in hosted { expect opened.records(one.domain) == one.records }
  for name in model.names_to_try(hosted) {
    expect opened.lookup(name) == model.lookup(hosted, name)
    expect opened.domains_using(name) == model.domains_using(hosted, name)
  }

  expect opened.affected_by_retiring("192.0.2.53")
    == opened.domains().filter(name => name != "d3.com")
}

const version_2_kinds: [u8] = embed "golden/version-2-kinds.zones"

test "a store that the second version saved isn't listed by the servers in its comments" {
  opened = zones.open(version_2_kinds)
  expect opened.lookup("d3.com") is some(found)
    and found.has(record("@ NS ns.elsewhere.org. ; was ns2.host.net."))
  expect opened.domains_using("ns.elsewhere.org") == ["d3.com"]
  expect not opened.domains_using("ns2.host.net").has("d3.com")
}

const version_4_capitals: [u8] = embed "golden/version-4.zones"

test "a store that the fourth version saved keeps each zone's capitals" {
  opened = zones.open(version_4_capitals)
  for spelling in ["Shop0.com", "SHOP1.COM", "shop2.com", "Shop3.com"] {
    expect opened.lookup("www.{spelling}") == [record("www.{spelling}. CNAME {spelling}.")]
  }

  expect opened.records("eu.shop0.com") == [record("EU.Shop0.com. CNAME www.Shop0.com.")]
}

const kept_stores = embed "golden/"

// Lists are saved too, so this fails if records come to be read another way and old ones aren't
// made again.
test "every kept store, of any version, gives the answers that its own records call for" {
  for (_, saved) in kept_stores {
    opened = zones.open(saved)
    census.expect_answers(opened, zones_in(opened))
  }
}

test "every kept store gives the model's report for each of its servers" {
  set_time_limit(120s)
  for (_, saved) in kept_stores {
    opened = zones.open(saved)
    world = World(zones_in(opened))
    for item in world.servers.keys() + ["0.0.0.0/0", "::/0"] {
      world.expect_report(opened, [item])
      world.expect_report(opened, ["0.0.0.0/0", "::/0"], [item])
    }
  }
}

const version_3_wildcards: [u8] = embed "golden/version-3-wildcards.zones"

// A report looks for a wildcard's stand-in by its number, so a new one could be another wildcard's.
test "wildcards are numbered as they are in a store that's been saved" {
  saved = store_of(zones_in(zones.open(version_3_wildcards))).to_bytes()
  stand_in = "host.net {each(3, 6, 8, 9)} WILDCARD"
  expect version_3_wildcards.contains(stand_in) and saved.contains(stand_in)
}

fn zones_in(store: Store) -> List<Zone> {
  store.domains().map(domain => {
    Zone { domain, records: store.records(domain) else panic("it's in the store") }
  })
}
