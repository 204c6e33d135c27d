// Domains that are named like an address, or like the end of one.
import zones
import ./helpers { Zone, each_padding, lines, store_of, zone }

const version_3_addresses: [u8] = embed "golden/version-3-addresses.zones"

test "an address isn't followed as a name, even in a store that was saved earlier" {
  hosted: List<Zone> = [
    zone("192.0.2.80", ["@ A 198.51.100.7"]),
    zone("1", ["* A 198.51.100.7"]),
    zone("ann.com", ["@ A 192.0.2.80"]),
    zone("bo.org", ["@ A 203.0.113.1"]),
  ]

  store = each(store_of(hosted), zones.open(version_3_addresses))
  expect store.affected_by_retiring("198.51.100.7") == ["1", "192.0.2.80"]
  expect lines(store, ["198.51.100.7"]) == [
    "1, lost",
    "* A 198.51.100.7: 198.51.100.7, lost",
    "192.0.2.80, lost",
    "@ A 198.51.100.7: 198.51.100.7, lost",
  ]

  expect store.affected_by_retiring("192.0.2.80") == ["ann.com"]
  expect store.records("192.0.2.80") == hosted[0].records
  expect store.lookup("192.0.2.80") == hosted[0].records
}

test "nor is one that only its own domain points at" {
  store = store_of([zone("1", each_padding() + ["* A 198.51.100.7", "www A 192.0.2.1"])])
  expect lines(store, ["198.51.100.7"]) == ["1, lost", "* A 198.51.100.7: 198.51.100.7, lost"]
}
