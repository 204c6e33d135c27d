import ./helpers { each_padding, lines, store_of, zone }

// The verdicts of a.com's records, with its hosts in another zone that may be indexed.
fn verdicts(own: List<Text>, hosts: List<Text>, items: [Text], staying: [Text] = []) -> Text {
  store = store_of([zone("a.com", own), zone("h.net", hosts + each_padding())])
  affected = store.retirement_report(items, staying).first() else panic("a.com is affected")
  affected.findings.map(found => found.verdict.name).join(" ")
}

// The kinds of service whose records have a host.
const host_kinds: List<Text> = [
  "NS", "MX", "CNAME", "DNAME", "ALIAS", "ANAME", "SRV", "NAPTR", "KX", "AFSDB", "HTTPS", "SVCB",
]

test "only an SOA, a PTR and an SPF policy are mentions" {
  mention = each(
    "@ soa old.org. admin 1",
    "1 ptr old.org.",
    "@ TXT v=spf1 a:old.org",
    "@ SPF v=spf1 a:old.org",
  )
  expect verdicts([mention], [], ["old.org"]) == "mention"
  expect verdicts(["@ {each(host_kinds)} 1 old.org."], [], ["old.org"]) == "lost"
}

test "a spare has to have the same name and kind, however those are spelled" {
  same = each("www cname", "WWW.A.COM. CNAME", "www.a.com Cname")
  expect verdicts(["www CNAME old.org.", "{same} new.org."], [], ["old.org"]) == "spare"
  other = each("www ALIAS", "www. CNAME", "x.www CNAME", "* CNAME")
  expect verdicts(["www CNAME old.org.", "{other} new.org."], [], ["old.org"]) == "lost"
}

// The verdict of an MX for old.h.net, which retires, beside one for some other host.
fn beside(other: Str, hosts: List<Text>) -> Text {
  verdicts(["@ MX 10 old.h.net.", "@ MX 20 {other}"], hosts, ["old.h.net"]).cut(' ').0
}

test "a name with nothing to follow, or that only loops, is no spare" {
  expect beside(each(".", "gone.h.net.", "gone", "t.h.net.", "a.h.net."), [
    "t TXT hello", "t MX 10 new.org.", "a CNAME b", "b CNAME a",
  ]) == "lost"
}

test "a loop with a way out is a spare, wherever it's entered" {
  ring: List<Text> = ["a CNAME b", "b CNAME c", "c CNAME a", "b ALIAS new.org."]
  expect beside(each("a.h.net.", "b.h.net.", "c.h.net."), ring) == "spare"
}

test "a way through a retiring host is no spare" {
  expect beside("new.h.net.", ["new CNAME old", "old A 192.0.2.1"]) == "lost"
}

test "an IPv6 address is only a spare if no IPv4 address was reached before" {
  new: List<Text> = ["new AAAA 2001:db8::1"]
  expect beside("new.h.net.", new + ["old AAAA 2001:db8::2"]) == "spare"
  expect beside("new.h.net.", new + ["old CNAME outside.org."]) == "spare"
  expect beside("new.h.net.", new + ["old CNAME box", "box A 192.0.2.1"]) == "lost"
  expect beside("new.h.net.", new + ["old AAAA ::ffff:192.0.2.1"]) == "lost"
  expect beside("outside.org.", ["old A 192.0.2.1"]) == "spare"
}

test "a host that's read both ways is no spare if either reading leads to a retiring server" {
  expect beside(each("new.org", "y.w"), []) == "spare"
  both: List<Text> = ["both A 192.0.2.2", "both CNAME old"]
  expect beside("both.h.net.", both) == "spare"
  expect beside("both.h.net", both) == "lost"

  // Here it's on the way, and the relative reading is the one that leads there.
  expect beside("via.h.net.", ["via CNAME new.org.", "new.org CNAME old"]) == "spare"
  expect beside("via.h.net.", ["via CNAME new.org", "new.org CNAME old"]) == "lost"
  expect beside("x.w.h.net.", ["*.w CNAME new.org", "new.org CNAME old"]) == "lost"
}

test "two records that are spelled like one host's readings are still two" {
  own: List<Text> = ["@ NS ns.old.org.a.com.", "@ NS ns.old.org.", "* A 192.0.2.1"]
  expect verdicts(own, [], ["ns.old.org"]) == "spare"
}

test "an address hint isn't a reading of the host beside it" {
  target = each("old.org", "old.org.")
  expect verdicts(["@ HTTPS 1 {target} ipv4hint=192.0.2.1"], [], ["old.org"]) == "spare"
  expect verdicts(["@ HTTPS 1 {target} ipv4hint=192.0.2.1"], [], ["192.0.2.1"]) == "spare"
  expect verdicts(["@ HTTPS 1 . ipv4hint=192.0.2.1 ipv6hint=::1"], [], ["192.0.2.1"]) == "lost"
}

test "an A or AAAA record whose value isn't an address gives no spare" {
  kind = each("A", "aaaa")
  value =
    each("pending", "192.000.002.002", "new.org.", "good.h.net.", "192.0.2.2 x", "::ffff:192.0.2.2")
  good: List<Text> = ["good A 192.0.2.2"]
  expect verdicts(["@ {kind} 192.0.2.1", "@ {kind} {value}"], good, ["192.0.2.1"]) == "lost"

  // Here it's on the way.
  expect beside("bad.h.net.", good + ["bad {kind} {value}"]) == "lost"
  expect beside("x.w.h.net.", good + ["*.w {kind} {value}"]) == "lost"
}

test "such a record doesn't spoil another that has a spare" {
  other = each("A 192.0.2.2", "CNAME new.org.")
  expect beside("new.h.net.", ["new A new.org.", "new {other}"]) == "spare"
}

test "an IPv4 address that such a record led to still rules out an IPv6 spare" {
  hosts: List<Text> = ["new AAAA 2001:db8::1", "new A box.h.net.", "box A 192.0.2.2"]
  expect beside("new.h.net.", hosts) == "lost"
}

test "a malformed outside host is no spare on the way" {
  host = each("new.org..", "new.org:25", "192.0.2.256.")
  expect beside(each("bad.h.net.", "x.w.h.net."), ["bad CNAME {host}", "*.w CNAME {host}"])
    == "lost"
}

test "an address in any kind of record's place for a host is no spare, however it's written" {
  // The last one comes out as an address in this domain.
  address = each("192.0.2.1", "192.0.2.1.", "::ffff:192.0.2.1", "( 2001:DB8::1 )", "192")
  kind = each(host_kinds)
  store = store_of([zone("0.2.1", ["@ {kind} 1 old.org.", "@ {kind} 2 {address}"])])
  expect lines(store, ["old.org"]) == ["0.2.1, lost", "@ {kind} 1 old.org.: old.org, lost"]
}

test "nor is one on the way, though it spoils no other record for the same address" {
  (kind, host) = (each("CNAME", "ALIAS", "ANAME"), each("bad.h.net.", "x.w.h.net."))
  (right, address) = each(("A", "192.0.2.2"), ("AAAA", "2001:db8::2"))
  hosts: List<Text> = ["bad {kind} {address}", "*.w {kind} {address}", "good {right} {address}"]
  expect beside(host, hosts) == "lost"
  expect beside(host, hosts + ["bad {right} {address}", "*.w CNAME good"]) == "spare"
}

test "a hint is a spare only if it's an address of its own family, with no final dot" {
  (hint, verdict) = each(
    ("ipv4hint=192.0.2.1", "spare"),
    ("ipv4hint=192.0.2.1,192.0.2.1.", "spare"),
    ("ipv4hint=2001:db8::1", "lost"),
    ("ipv4hint=192.0.2.1. ; ipv4hint=192.0.2.1", "lost"),
    ("( ipv6hint=2001:DB8:0::1 )", "spare"),
    ("ipv6hint=2001:db8::1.", "lost"),
    ("ipv6hint=::ffff:192.0.2.1", "lost"),
    ("ipv6hint=2001:db8::1,192.0.2.1", "lost"),
  )

  record = "@ {each("HTTPS", "SVCB")} 1 old.org. {hint}"
  expect verdicts([record], [], ["old.org"]) == verdict
}

test "nothing else about a value is checked" {
  (kind, value) = each(
    ("MX", "high new.org."),
    ("MX", "new.org."),
    ("SRV", "0 5 99999 new.org."),
    ("HTTPS", "ipv4hint=192.0.2.1"),
    ("MX", "20 mx.h.net:25"),
  )

  own: List<Text> = ["@ {kind} 1 old.org.", "@ {kind} {value}", "* A 192.0.2.2"]
  expect verdicts(own, [], ["old.org"]) == "spare"
}

// The verdict of an MX for old.h.net, which retires with a network, beside one for a staying host.
fn beside_staying(host: Text, hosts: List<Text>) -> Text {
  own: List<Text> = ["@ MX 10 old.h.net.", "@ MX 20 {host}"]
  verdicts(own, hosts, ["old.h.net", "192.0.2.0/24", host], [host]).cut(' ').0
}

test "a staying host is a spare if it's outside, or still reaches an address or an outside host" {
  expect beside_staying(each("new.org.", "a.h.net.", "b.h.net."), [
    "a A 192.0.2.1", "a A 198.51.100.1", "b CNAME new.org.",
  ]) == "spare"
}

test "a staying address is a spare only where an address belongs" {
  expect beside_staying("192.0.2.1", []) == "lost"
  start = each("@ A ", "@ HTTPS 1 . ipv4hint=")
  own: List<Text> = ["{start}192.0.2.2", "{start}192.0.2.1"]
  expect verdicts(own, [], ["192.0.2.0/24"], ["192.0.2.1"]) == "spare"
}

// Rule 8 in NOTES.md outranks staff's word that the host will be there.
test "a staying host that would resolve to nothing is no spare" {
  expect beside_staying(each("a.h.net.", "b.h.net.", "gone.h.net.", "loop.h.net.", "bad.h.net."), [
    "a A 192.0.2.1", "b CNAME old", "old A 198.51.100.1", "loop CNAME loop", "bad A pending",
  ]) == "lost"
}

test "the limits on IPv6 and on two readings apply to a staying host" {
  expect beside_staying("new.h.net.", ["new AAAA ::1", "old AAAA ::2"]) == "spare"
  expect beside_staying("new.h.net.", ["new AAAA ::1", "old A 192.0.2.1"]) == "lost"
  both: List<Text> = ["both A 198.51.100.1", "both A 192.0.2.1"]
  expect beside_staying("both.h.net.", both) == "spare"
  expect beside_staying("both.h.net", both) == "lost"
}

test "a staying server is no spare behind a retiring host, or as an A record's value" {
  expect verdicts(["@ NS old.h.net."], ["old A 192.0.2.1"], ["old.h.net"], ["192.0.2.1"]) == "lost"
  expect verdicts(["@ A 192.0.2.1", "@ A new.org."], [], ["192.0.2.1"], ["new.org"]) == "lost"
}
