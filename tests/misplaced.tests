// The owner's examples of an address that's in the wrong place, or of the wrong family.
import zones { Store }
import ./helpers { Zone, lines, store_of, zone }

fn name_servers(other: Str) -> List<Zone> {
  [zone("host.net", ["ns1 A 192.0.2.1"]), zone("ann.com", ["@ NS ns1.host.net.", "@ NS {other}"])]
}

fn without_ns1(verdict: Str) -> List<Text> {
  [
    "ann.com, {verdict}",
    "@ NS ns1.host.net.: ns1.host.net > 192.0.2.1, {verdict}",
    "host.net, lost",
    "ns1 A 192.0.2.1: 192.0.2.1, lost",
  ]
}

test "an address in an NS record is no spare, even if it's staying" {
  (other, verdict) =
    each(("203.0.113.9", "lost"), ("203.0.113.9.", "lost"), ("ns.other.example.", "spare"))
  store = store_of(name_servers(other))
  expect lines(store, ["192.0.2.1"]) == without_ns1(verdict)
  expect lines(store, ["192.0.2.1"], ["203.0.113.9"]) == without_ns1(verdict)
}

const version_4_misplaced: [u8] = embed "golden/version-4-misplaced.zones"

test "nor is it one in a store that was saved earlier" {
  expect lines(zones.open(version_4_misplaced), ["192.0.2.1"]) == without_ns1("lost")
}

fn expect_only_user(store: Store, server: Str, domain: Text) {
  expect store.domains_using(server) == [domain]
  expect store.affected_by_retiring(server) == [domain]
}

test "such an address is still listed and routed" {
  store = each(store_of(name_servers("203.0.113.9")), zones.open(version_4_misplaced))
  expect_only_user(store, "203.0.113.9", "ann.com")
  expect lines(store, ["203.0.113.9"]) == ["ann.com, spare", "@ NS 203.0.113.9: 203.0.113.9, spare"]
}

test "an address in an alias on the way is no spare" {
  (kind, verdict) = each(("CNAME", "lost"), ("ALIAS", "lost"), ("A", "spare"))
  store = store_of([
    zone("host.net", ["mx A 192.0.2.25"]),
    zone("bo.org", ["@ MX 10 mx.host.net.", "@ MX 20 backup", "backup {kind} 203.0.113.9"]),
  ])

  expect lines(store, ["192.0.2.25"]) == [
    "bo.org, {verdict}",
    "@ MX 10 mx.host.net.: mx.host.net > 192.0.2.25, {verdict}",
    "host.net, lost",
    "mx A 192.0.2.25: 192.0.2.25, lost",
  ]
}

test "an HTTPS record's host and each of its hints are judged by themselves" {
  (other, verdict) = each(
    ("2 203.0.113.9", "lost"),
    ("2 . ipv6hint=203.0.113.9", "lost"),
    ("2 . ipv4hint=203.0.113.9.", "lost"),
    ("2 . ipv4hint=::ffff:203.0.113.9", "lost"),
    ("2 . ipv4hint=203.0.113.9", "spare"),
    (`2 . ipv4hint="203.0.113.8.,203.0.113.9"`, "spare"),
    ("2 203.0.113.9 ipv4hint=203.0.113.9", "spare"),
    ("2 cdn.example. ipv6hint=203.0.113.9", "spare"),
  )

  first = "@ HTTPS 1 . ipv4hint=192.0.2.80"
  store = store_of([zone("cy.net", [first, "@ HTTPS {other}"])])
  expect lines(store, ["192.0.2.80"]) == ["cy.net, {verdict}", "{first}: 192.0.2.80, {verdict}"]
  expect_only_user(store, "203.0.113.9", "cy.net")
}

test "a misplaced IPv4 address still rules out an IPv6 spare" {
  own: List<Text> = ["@ MX 10 old.example.", "@ MX 20 six", "six AAAA 2001:db8::25"]
  (records, verdict) = each((own, "spare"), (own + ["@ MX 30 203.0.113.9"], "lost"))
  expect lines(store_of([zone("ann.com", records)]), ["old.example"])
    == ["ann.com, {verdict}", "@ MX 10 old.example.: old.example, {verdict}"]
}
