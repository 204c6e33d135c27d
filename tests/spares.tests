// Each record's verdict, and what counts as a spare. tangles.tests checks the same on drawn zones.
import zones { Store }
import ./helpers { Zone, each_padding, lines, store_of, zone }
import ./samples { policy, rack, reseller, soa, without_web }

// The verdicts of a.com's records, with its hosts in another zone that may be indexed.
fn verdicts(own: List<Text>, hosts: List<Text>, items: [Text], staying: [Text] = []) -> Text {
  store = store_of([zone("a.com", own), zone("h.net", hosts + each_padding())])
  affected = store.retirement_report(items, staying).first() else panic("a.com is affected")
  affected.findings.map(found => found.verdict.name).join(" ")
}

// The kinds of service whose records have a host.
const host_kinds: List<Text> = [
  "NS", "MX", "CNAME", "DNAME", "ALIAS", "ANAME", "SRV", "NAPTR", "KX", "AFSDB", "HTTPS", "SVCB",
]

test "only an SOA, a PTR and an SPF policy are mentions" {
  mention = each(
    "@ soa old.org. admin 1",
    "1 ptr old.org.",
    "@ TXT v=spf1 a:old.org",
    "@ SPF v=spf1 a:old.org",
  )
  expect verdicts([mention], [], ["old.org"]) == "mention"
  expect verdicts(["@ {each(host_kinds)} 1 old.org."], [], ["old.org"]) == "lost"
}

test "a spare has to have the same name and kind, however those are spelled" {
  same = each("www cname", "WWW.A.COM. CNAME", "www.a.com Cname")
  expect verdicts(["www CNAME old.org.", "{same} new.org."], [], ["old.org"]) == "spare"
  other = each("www ALIAS", "www. CNAME", "x.www CNAME", "* CNAME")
  expect verdicts(["www CNAME old.org.", "{other} new.org."], [], ["old.org"]) == "lost"
}

const bo_and_cy_without_ns1: List<Text> = [
  "bo.org, mention",
  "{soa}: ns1.host.net, mention",
  "cy.net, lost",
  "@ NS ns1.host.net: ns1.host.net, lost",
]

test "a host with no records, a loop and a retiring host's other reading save nobody" {
  ann: List<Text> = [
    "ann.com, spare",
    "{soa}: ns1.host.net, mention",
    "@ NS ns1.host.net.: ns1.host.net, spare",
  ]
  expect lines(reseller(), ["ns1.host.net"]) == ann + bo_and_cy_without_ns1
}

test "servers that were each other's spare retire together" {
  ann: List<Text> = [
    "ann.com, lost",
    "{soa}: ns1.host.net, mention",
    "@ NS ns1.host.net.: ns1.host.net, lost",
    "@ NS ns2.host.net.: ns2.host.net > 198.51.100.2, lost",
  ]

  expect lines(reseller(), ["NS1.host.net.", "198.51.100.2", "ns1.host.net"])
    == ann + bo_and_cy_without_ns1 + ["host.net, lost", "ns2 A 198.51.100.2: 198.51.100.2, lost"]
}

// The verdict of an MX for old.h.net, which retires, beside one for some other host.
fn beside(other: Str, hosts: List<Text>) -> Text {
  verdicts(["@ MX 10 old.h.net.", "@ MX 20 {other}"], hosts, ["old.h.net"]).cut(' ').0
}

test "a name with nothing to follow, or that only loops, is no spare" {
  expect beside(each(".", "gone.h.net.", "gone", "t.h.net.", "a.h.net."), [
    "t TXT hello", "t MX 10 new.org.", "a CNAME b", "b CNAME a",
  ]) == "lost"
}

test "a loop with a way out is a spare, wherever it's entered" {
  ring: List<Text> = ["a CNAME b", "b CNAME c", "c CNAME a", "b ALIAS new.org."]
  expect beside(each("a.h.net.", "b.h.net.", "c.h.net."), ring) == "spare"
}

test "a way through a retiring host is no spare" {
  expect beside("new.h.net.", ["new CNAME old", "old A 192.0.2.1"]) == "lost"
}

test "an IPv6 address is only a spare if no IPv4 address was reached before" {
  new: List<Text> = ["new AAAA 2001:db8::1"]
  expect beside("new.h.net.", new + ["old AAAA 2001:db8::2"]) == "spare"
  expect beside("new.h.net.", new + ["old CNAME outside.org."]) == "spare"
  expect beside("new.h.net.", new + ["old CNAME box", "box A 192.0.2.1"]) == "lost"
  expect beside("new.h.net.", new + ["old AAAA ::ffff:192.0.2.1"]) == "lost"
  expect beside("outside.org.", ["old A 192.0.2.1"]) == "spare"
}

test "an IPv6 address is no spare for an IPv4 one" {
  expect lines(reseller(), ["192.0.2.25"]) == [
    "ann.com, lost",
    "@ MX 10 mx.host.net.: mx.host.net > 192.0.2.25, lost",
    "{policy}: 192.0.2.25, mention",
    "bo.org, spare",
    "@ MX 10 mx.host.net.: mx.host.net > 192.0.2.25, spare",
    "host.net, lost",
    "mx A 192.0.2.25: 192.0.2.25, lost",
  ]
}

test "an IPv4 address is a spare for an IPv6 one" {
  expect lines(reseller(), [each("2001:DB8:0::25", "::/0")]) == [
    "ann.com, spare",
    "@ MX 10 mx.host.net.: mx.host.net > 2001:db8::25, spare",
    "bo.org, spare",
    "@ MX 10 mx.host.net.: mx.host.net > 2001:db8::25, spare",
    "host.net, lost",
    "mx AAAA 2001:db8::25: 2001:db8::25, lost",
  ]
}

test "a host that's read both ways is no spare if either reading leads to a retiring server" {
  expect beside(each("new.org", "y.w"), []) == "spare"
  both: List<Text> = ["both A 192.0.2.2", "both CNAME old"]
  expect beside("both.h.net.", both) == "spare"
  expect beside("both.h.net", both) == "lost"

  // Here it's on the way, and the relative reading is the one that leads there.
  expect beside("via.h.net.", ["via CNAME new.org.", "new.org CNAME old"]) == "spare"
  expect beside("via.h.net.", ["via CNAME new.org", "new.org CNAME old"]) == "lost"
  expect beside("x.w.h.net.", ["*.w CNAME new.org", "new.org CNAME old"]) == "lost"
}

test "two records that are spelled like one host's readings are still two" {
  own: List<Text> = ["@ NS ns.old.org.a.com.", "@ NS ns.old.org.", "* A 192.0.2.1"]
  expect verdicts(own, [], ["ns.old.org"]) == "spare"
}

test "an address hint isn't a reading of the host beside it" {
  target = each("old.org", "old.org.")
  expect verdicts(["@ HTTPS 1 {target} ipv4hint=192.0.2.1"], [], ["old.org"]) == "spare"
  expect verdicts(["@ HTTPS 1 {target} ipv4hint=192.0.2.1"], [], ["192.0.2.1"]) == "spare"
  expect verdicts(["@ HTTPS 1 . ipv4hint=192.0.2.1 ipv6hint=::1"], [], ["192.0.2.1"]) == "lost"
}

test "a padded address and a placeholder save nobody, but a real address does" {
  own: List<Text> = ["@ A 192.0.2.80", "@ A 192.000.002.080", "@ A pending", "www CNAME @"]
  expect lines(store_of([zone("cy.net", own)]), ["192.0.2.80"]) == without_web("cy.net", "lost")
  expect lines(store_of([zone("cy.net", own + ["@ A 203.0.113.9"])]), ["192.0.2.80"])
    == without_web("cy.net", "spare")
}

test "an A or AAAA record is a spare only if its whole value is an address of its kind" {
  (other, verdict) = each(
    ("A 203.0.113.9 pending", "lost"),
    ("A 203.0.113.9.", "lost"),
    ("AAAA 203.0.113.9", "lost"),
    ("AAAA ::ffff:203.0.113.9", "lost"),
    ("A 203.0.113.9 ; pending", "spare"),
    ("A ( 203.0.113.9 )", "spare"),
  )

  store = store_of([zone("cy.net", ["@ A 192.0.2.80", "@ {other}", "www CNAME @"])])
  expect lines(store, ["192.0.2.80"]) == without_web("cy.net", verdict)
  expect store.domains_using("203.0.113.9") == ["cy.net"]
  expect store.affected_by_retiring("203.0.113.9") == ["cy.net"]
}

test "an A or AAAA record whose value isn't an address gives no spare" {
  kind = each("A", "aaaa")
  value =
    each("pending", "192.000.002.002", "new.org.", "good.h.net.", "192.0.2.2 x", "::ffff:192.0.2.2")
  good: List<Text> = ["good A 192.0.2.2"]
  expect verdicts(["@ {kind} 192.0.2.1", "@ {kind} {value}"], good, ["192.0.2.1"]) == "lost"

  // Here it's on the way.
  expect beside("bad.h.net.", good + ["bad {kind} {value}"]) == "lost"
  expect beside("x.w.h.net.", good + ["*.w {kind} {value}"]) == "lost"
}

test "such a record doesn't spoil another that has a spare" {
  other = each("A 192.0.2.2", "CNAME new.org.")
  expect beside("new.h.net.", ["new A new.org.", "new {other}"]) == "spare"
}

test "an IPv4 address that such a record led to still rules out an IPv6 spare" {
  hosts: List<Text> = ["new AAAA 2001:db8::1", "new A box.h.net.", "box A 192.0.2.2"]
  expect beside("new.h.net.", hosts) == "lost"
}

test "an outside host is a spare only if it's well formed" {
  (other, verdict) = each(
    ("mx.host.net..", "lost"),
    ("mx.host.net:25", "lost"),
    ("192.000.002.025", "lost"),
    ("mx.other.example.", "spare"),
  )

  store = store_of([
    zone("host.net", ["mx A 192.0.2.25"]),
    zone("ann.com", ["@ MX 10 mx.host.net.", "@ MX 20 {other}"]),
  ])

  expect lines(store, ["192.0.2.25"]) == [
    "ann.com, {verdict}",
    "@ MX 10 mx.host.net.: mx.host.net > 192.0.2.25, {verdict}",
    "host.net, lost",
    "mx A 192.0.2.25: 192.0.2.25, lost",
  ]
}

test "a malformed outside host is no spare on the way" {
  host = each("new.org..", "new.org:25", "192.0.2.256.")
  expect beside(each("bad.h.net.", "x.w.h.net."), ["bad CNAME {host}", "*.w CNAME {host}"])
    == "lost"
}

fn name_servers(other: Str) -> List<Zone> {
  [zone("host.net", ["ns1 A 192.0.2.1"]), zone("ann.com", ["@ NS ns1.host.net.", "@ NS {other}"])]
}

fn without_ns1(verdict: Str) -> List<Text> {
  [
    "ann.com, {verdict}",
    "@ NS ns1.host.net.: ns1.host.net > 192.0.2.1, {verdict}",
    "host.net, lost",
    "ns1 A 192.0.2.1: 192.0.2.1, lost",
  ]
}

test "an address in an NS record is no spare, even if it's staying" {
  (other, verdict) =
    each(("203.0.113.9", "lost"), ("203.0.113.9.", "lost"), ("ns.other.example.", "spare"))
  store = store_of(name_servers(other))
  expect lines(store, ["192.0.2.1"]) == without_ns1(verdict)
  expect lines(store, ["192.0.2.1"], ["203.0.113.9"]) == without_ns1(verdict)
}

const version_4_misplaced: [u8] = embed "golden/version-4-misplaced.zones"

test "nor is it one in a store that was saved earlier" {
  expect lines(zones.open(version_4_misplaced), ["192.0.2.1"]) == without_ns1("lost")
}

fn expect_only_user(store: Store, server: Str, domain: Text) {
  expect store.domains_using(server) == [domain]
  expect store.affected_by_retiring(server) == [domain]
}

test "such an address is still listed and routed" {
  store = each(store_of(name_servers("203.0.113.9")), zones.open(version_4_misplaced))
  expect_only_user(store, "203.0.113.9", "ann.com")
  expect lines(store, ["203.0.113.9"]) == ["ann.com, spare", "@ NS 203.0.113.9: 203.0.113.9, spare"]
}

test "a misplaced IPv4 address still rules out an IPv6 spare" {
  own: List<Text> = ["@ MX 10 old.example.", "@ MX 20 six", "six AAAA 2001:db8::25"]
  (records, verdict) = each((own, "spare"), (own + ["@ MX 30 203.0.113.9"], "lost"))
  expect lines(store_of([zone("ann.com", records)]), ["old.example"])
    == ["ann.com, {verdict}", "@ MX 10 old.example.: old.example, {verdict}"]
}

test "an address in any kind of record's place for a host is no spare, however it's written" {
  // The last one comes out as an address in this domain.
  address = each("192.0.2.1", "192.0.2.1.", "::ffff:192.0.2.1", "( 2001:DB8::1 )", "192")
  kind = each(host_kinds)
  store = store_of([zone("0.2.1", ["@ {kind} 1 old.org.", "@ {kind} 2 {address}"])])
  expect lines(store, ["old.org"]) == ["0.2.1, lost", "@ {kind} 1 old.org.: old.org, lost"]
}

test "nor is one on the way, though it spoils no other record for the same address" {
  (kind, host) = (each("CNAME", "ALIAS", "ANAME"), each("bad.h.net.", "x.w.h.net."))
  (right, address) = each(("A", "192.0.2.2"), ("AAAA", "2001:db8::2"))
  hosts: List<Text> = ["bad {kind} {address}", "*.w {kind} {address}", "good {right} {address}"]
  expect beside(host, hosts) == "lost"
  expect beside(host, hosts + ["bad {right} {address}", "*.w CNAME good"]) == "spare"
}

test "an address in an alias on the way is no spare" {
  (kind, verdict) = each(("CNAME", "lost"), ("ALIAS", "lost"), ("A", "spare"))
  store = store_of([
    zone("host.net", ["mx A 192.0.2.25"]),
    zone("bo.org", ["@ MX 10 mx.host.net.", "@ MX 20 backup", "backup {kind} 203.0.113.9"]),
  ])

  expect lines(store, ["192.0.2.25"]) == [
    "bo.org, {verdict}",
    "@ MX 10 mx.host.net.: mx.host.net > 192.0.2.25, {verdict}",
    "host.net, lost",
    "mx A 192.0.2.25: 192.0.2.25, lost",
  ]
}

test "an HTTPS record's host and each of its hints are judged by themselves" {
  (other, verdict) = each(
    ("2 203.0.113.9", "lost"),
    ("2 . ipv6hint=203.0.113.9", "lost"),
    ("2 . ipv4hint=203.0.113.9.", "lost"),
    ("2 . ipv4hint=::ffff:203.0.113.9", "lost"),
    ("2 . ipv4hint=203.0.113.9", "spare"),
    (`2 . ipv4hint="203.0.113.8.,203.0.113.9"`, "spare"),
    ("2 203.0.113.9 ipv4hint=203.0.113.9", "spare"),
    ("2 cdn.example. ipv6hint=203.0.113.9", "spare"),
  )

  first = "@ HTTPS 1 . ipv4hint=192.0.2.80"
  store = store_of([zone("cy.net", [first, "@ HTTPS {other}"])])
  expect lines(store, ["192.0.2.80"]) == ["cy.net, {verdict}", "{first}: 192.0.2.80, {verdict}"]
  expect_only_user(store, "203.0.113.9", "cy.net")
}

test "a hint is a spare only if it's an address of its own family, with no final dot" {
  (hint, verdict) = each(
    ("ipv4hint=192.0.2.1", "spare"),
    ("ipv4hint=192.0.2.1,192.0.2.1.", "spare"),
    ("ipv4hint=2001:db8::1", "lost"),
    ("ipv4hint=192.0.2.1. ; ipv4hint=192.0.2.1", "lost"),
    ("( ipv6hint=2001:DB8:0::1 )", "spare"),
    ("ipv6hint=2001:db8::1.", "lost"),
    ("ipv6hint=::ffff:192.0.2.1", "lost"),
    ("ipv6hint=2001:db8::1,192.0.2.1", "lost"),
  )

  record = "@ {each("HTTPS", "SVCB")} 1 old.org. {hint}"
  expect verdicts([record], [], ["old.org"]) == verdict
}

test "nothing else about a value is checked" {
  (kind, value) = each(
    ("MX", "high new.org."),
    ("MX", "new.org."),
    ("SRV", "0 5 99999 new.org."),
    ("HTTPS", "ipv4hint=192.0.2.1"),
    ("MX", "20 mx.h.net:25"),
  )

  own: List<Text> = ["@ {kind} 1 old.org.", "@ {kind} {value}", "* A 192.0.2.2"]
  expect verdicts(own, [], ["old.org"]) == "spare"
}

test "a host is a spare though its domain loses every name server" {
  store = store_of([
    zone("host.net", ["@ NS ns1", "ns1 A 192.0.2.1", "mx A 192.0.2.25", "mx2 A 203.0.113.9"]),
    zone("ann.com", ["@ MX 10 mx.host.net.", "@ MX 20 mx2.host.net."]),
    zone("bo.org", ["www CNAME mx2.host.net."]),
  ])

  expect lines(store, ["192.0.2.0/24"]) == [
    "ann.com, spare",
    "@ MX 10 mx.host.net.: mx.host.net > 192.0.2.25, spare",
    "host.net, lost",
    "@ NS ns1: ns1.host.net > 192.0.2.1, lost",
    "ns1 A 192.0.2.1: 192.0.2.1, lost",
    "mx A 192.0.2.25: 192.0.2.25, lost",
  ]
}

test "a useless address is a spare, and an HTTPS record's null target isn't followed" {
  other = each("0.0.0.0", "127.0.0.1")
  store = store_of([zone("cy.net", ["@ A 192.0.2.80", "@ A {other}", "@ HTTPS 1 . alpn=h2"])])
  expect lines(store, ["192.0.2.80"]) == ["cy.net, spare", "@ A 192.0.2.80: 192.0.2.80, spare"]
}

// The verdict of an MX for old.h.net, which retires with a network, beside one for a staying host.
fn beside_staying(host: Text, hosts: List<Text>) -> Text {
  own: List<Text> = ["@ MX 10 old.h.net.", "@ MX 20 {host}"]
  verdicts(own, hosts, ["old.h.net", "192.0.2.0/24", host], [host]).cut(' ').0
}

test "a staying host is a spare if it's outside, or still reaches an address or an outside host" {
  expect beside_staying(each("new.org.", "a.h.net.", "b.h.net."), [
    "a A 192.0.2.1", "a A 198.51.100.1", "b CNAME new.org.",
  ]) == "spare"
}

test "a staying address is a spare only where an address belongs" {
  expect beside_staying("192.0.2.1", []) == "lost"
  start = each("@ A ", "@ HTTPS 1 . ipv4hint=")
  own: List<Text> = ["{start}192.0.2.2", "{start}192.0.2.1"]
  expect verdicts(own, [], ["192.0.2.0/24"], ["192.0.2.1"]) == "spare"
}

// Rule 8 in NOTES.md outranks staff's word that the host will be there.
test "a staying host that would resolve to nothing is no spare" {
  expect beside_staying(each("a.h.net.", "b.h.net.", "gone.h.net.", "loop.h.net.", "bad.h.net."), [
    "a A 192.0.2.1", "b CNAME old", "old A 198.51.100.1", "loop CNAME loop", "bad A pending",
  ]) == "lost"
}

test "a staying IPv6 address is no spare for an IPv4 one" {
  expect lines(rack(), ["192.0.2.25", "2001:db8::/32"], ["2001:DB8:0::25"]) == [
    "ann.com, lost",
    "@ MX 10 mx.host.net.: mx.host.net > 192.0.2.25, lost",
    "host.net, lost",
    "mx A 192.0.2.25: 192.0.2.25, lost",
  ]
}

test "the limits on IPv6 and on two readings apply to a staying host" {
  expect beside_staying("new.h.net.", ["new AAAA ::1", "old AAAA ::2"]) == "spare"
  expect beside_staying("new.h.net.", ["new AAAA ::1", "old A 192.0.2.1"]) == "lost"
  both: List<Text> = ["both A 198.51.100.1", "both A 192.0.2.1"]
  expect beside_staying("both.h.net.", both) == "spare"
  expect beside_staying("both.h.net", both) == "lost"
}

test "a staying server is no spare behind a retiring host, or as an A record's value" {
  expect verdicts(["@ NS old.h.net."], ["old A 192.0.2.1"], ["old.h.net"], ["192.0.2.1"]) == "lost"
  expect verdicts(["@ A 192.0.2.1", "@ A new.org."], [], ["192.0.2.1"], ["new.org"]) == "lost"
}
