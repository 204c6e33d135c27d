// Which domains and records a report has, and their routes.
import zones { BadNetwork, Store }
import ./fleet { FleetSize, fleet }
import ./helpers { Zone, each_padding, lines, record, store_of, zone }
import ./report_model
import ./samples { host_net, like_ann, reseller, without_web }

fn routes_of(domain: Str, store: Store, items: [Text]) -> List<Text> {
  affected = store.retirement_report(items).first_where(one => one.domain == domain) else return []
  affected.findings.map(found => found.route.join(" > "))
}

test "a fleet's reports are the model's" (seed: u64, size: FleetSize) {
  hosted = fleet(seed, size)
  report_model.expect_reports(store_of(hosted), hosted, 8, seed)
}

const host_without_web: List<Text> = [
  "host.net, spare",
  "lb A 192.0.2.80: 192.0.2.80, spare",
  "*.pool CNAME lb: lb.host.net > 192.0.2.80, spare",
]

test "an address retires by itself, or in a network" {
  bo: List<Text> = [
    "bo.org, spare",
    "www CNAME b7.pool.host.net.: b7.pool.host.net > lb.host.net > 192.0.2.80, spare",
  ]

  expect lines(reseller(), [each("192.0.2.80", "192.0.2.64/26", "::ffff:192.0.2.64/122")])
    == without_web("ann.com", "lost") + bo + host_without_web
}

test "two routes tie" {
  expect lines(reseller(), ["198.51.100.80", "192.0.2.80/32"])
    == without_web("ann.com", "lost") + [
      "bo.org, lost",
      "www CNAME b7.pool.host.net.: b7.pool.host.net > lb.host.net > 192.0.2.80, lost",
      "host.net, lost",
      "lb A 198.51.100.80: 198.51.100.80, lost",
      "lb A 192.0.2.80: 192.0.2.80, lost",
      "*.pool CNAME lb: lb.host.net > 192.0.2.80, lost",
    ]
}

test "a route ends at the first retiring server, and a record's own name is no part of it" {
  expect lines(reseller(), ["192.0.2.80", "lb.host.net"])
    == without_web("ann.com", "lost") + [
      "bo.org, lost",
      "www CNAME b7.pool.host.net.: b7.pool.host.net > lb.host.net, lost",
      "host.net, lost",
      "lb A 192.0.2.80: 192.0.2.80, spare",
      "*.pool CNAME lb: lb.host.net, lost",
    ]
}

test "a question that touches nobody gives an empty report" {
  expect lines(reseller(), []).is_empty()
  expect lines(reseller(), ["192.0.2.128/25", "nobody.example"]).is_empty()
}

test "domains that share a template are each judged by their own records" {
  var hosted = List.filled_by(1000, n => like_ann("d{n}.com"))
  hosted[7].records[3].value = "203.0.113.7"
  hosted[8].records.push(record("@ A 203.0.113.8"))
  store = store_of(hosted + [host_net()])
  expect ["d0.com", "d7.com", "d8.com"].all(domain => store.footprint(domain)?.template == 0)

  affected = hosted.map(one => one.domain).filter(domain => domain != "d7.com").sorted()
  expected = affected.flat_map(
    domain => without_web(domain, if domain == "d8.com" { "spare" } else { "lost" })
  ) + host_without_web
  expect lines(store, ["192.0.2.80"]) == expected
  expect lines(zones.open(store.to_bytes()), ["192.0.2.80"]) == expected
}

test "a domain's own hosts are followed, and its records come as supplied, repeats included" {
  own: List<Text> = ["WWW cname Web", "web CNAME x.pool", "*.pool A 192.0.2.1", "WWW cname Web"]
  store = store_of([zone("A.com.", own + each_padding())])
  expect lines(store, ["192.0.2.1"]) == [
    "a.com, lost",
    "WWW cname Web: web.a.com > x.pool.a.com > 192.0.2.1, lost",
    "web CNAME x.pool: x.pool.a.com > 192.0.2.1, lost",
    "*.pool A 192.0.2.1: 192.0.2.1, lost",
    "WWW cname Web: web.a.com > x.pool.a.com > 192.0.2.1, lost",
  ]

  expect routes_of("a.com", store, ["Web.A.com."]) == ["web.a.com", "web.a.com"]
  expect lines(store, ["www.a.com"]).is_empty()
  expect store.retirement_report([each("*.pool.a.com", "a.com 2 WILDCARD")]) fails BadNetwork { .. }
}

test "a wildcard raises a false alarm for a host with no final dot, even one that's staying" {
  staying = each(List<Text>(), ["mx.outside.com"])
  wildcard: List<Text> = ["ann.com, lost", "* A 192.0.2.80: 192.0.2.80, lost"]
  dotless = store_of([zone("ann.com", ["* A 192.0.2.80", "@ MX 10 mx.outside.com"])])
  expect lines(dotless, ["192.0.2.80"], staying)
    == wildcard + ["@ MX 10 mx.outside.com: mx.outside.com.ann.com > 192.0.2.80, lost"]

  dotted = store_of([zone("ann.com", ["* A 192.0.2.80", "@ MX 10 mx.outside.com."])])
  expect lines(dotted, ["192.0.2.80"], staying) == wildcard
}

// The first record's route, which starts at "start", in its own zone or from another.
fn route_among(hosts: List<Text>, items: [Text]) -> Text {
  domain = each("h.net", "user.com")
  start: List<Text> = ["www CNAME start.h.net."]
  hosted: List<Zone> = if domain == "h.net" {
    [zone("h.net", start + hosts + each_padding())]
  } else {
    [zone(domain, start), zone("h.net", hosts + each_padding())]
  }

  routes_of(domain, store_of(hosted), items)[0].replace(".h.net", "")
}

test "a shorter route beats one that's first by bytes" {
  hosts: List<Text> = [
    "start CNAME a", "start CNAME z", "a CNAME b", "b A 10.0.0.1", "z A 10.0.0.2",
  ]
  expect route_among(hosts, ["10.0.0.1", "10.0.0.2"]) == "start > z > 10.0.0.2"
}

test "equal routes are compared from their first server, by bytes and not by value" {
  hosts: List<Text> = [
    "start CNAME b", "start CNAME a", "b A 1.0.0.1", "a A 9.0.0.1", "a A 10.0.0.1",
  ]
  expect route_among(hosts, ["1.0.0.1", "9.0.0.1", "10.0.0.1"]) == "start > a > 10.0.0.1"
}

test "a wildcard doesn't make a route longer" {
  hosts: List<Text> = ["start CNAME b", "start CNAME a.w", "b A 10.0.0.1", "*.w A 10.0.0.2"]
  expect route_among(hosts, ["10.0.0.1", "10.0.0.2"]) == "start > a.w > 10.0.0.2"
}

test "a route leaves a loop" {
  hosts: List<Text> = ["start CNAME a", "a CNAME start", "a AAAA 2001:DB8:0::01"]
  expect route_among(hosts, ["2001:db8::1"]) == "start > a > 2001:db8::1"
}

test "a route goes through an A record whose value is a host" {
  hosts: List<Text> = ["start A box.h.net", "box A 10.0.0.1"]
  expect route_among(hosts, ["10.0.0.1"]) == "start > box > 10.0.0.1"
}

fn domains_in(store: Store, items: [Text], staying: [Text] = []) -> Text {
  store.retirement_report(items, staying).map(one => one.domain).join(" ")
}

test "a network retires every address in it, and none of the other family" {
  store = store_of([
    zone("below.com", ["@ A 192.0.1.255"]),
    zone("first.com", ["@ A 192.0.2.0"]),
    zone("last.com", ["@ AAAA ::ffff:192.0.2.255"]),
    zone("over.com", ["@ A 192.0.3.0"]),
    zone("padded.com", ["@ A 192.000.002.001"]),
    zone("six.com", ["@ AAAA 2001:db8:ffff::1"]),
  ])

  expect domains_in(store, [each("192.0.2.0/24", "::ffff:192.0.2.0/120", "::FFFF:c000:200/120")])
    == "first.com last.com"
  expect domains_in(store, [each("0.0.0.0/0", "::ffff:0:0/96")])
    == "below.com first.com last.com over.com"
  expect domains_in(store, ["::/0"]) == "six.com"
  expect domains_in(store, ["::fffe:0:0/95"]) == ""
  expect domains_in(store, ["192.0.2.0/31", "2001:DB8::/32", "192.0.2.0", "192.0.2.0/24"])
    == "first.com last.com six.com"

  // A staying network holds the same addresses as a retiring one.
  all: List<Text> = ["0.0.0.0/0", "::/0"]
  expect domains_in(store, all, [each("192.0.2.0/24", "::ffff:192.0.2.0/120")])
    == "below.com over.com six.com"
  expect domains_in(store, all, ["::/0"]) == "below.com first.com last.com over.com"
  expect domains_in(store, all, ["0.0.0.0/0"]) == "six.com"
}

test "a network finds a domain that's named like the address that it points at" {
  (domain, address, network) = each(
    ("192.0.2.1", "192.0.2.1", "192.0.2.0/24"),
    ("1", "192.0.2.1", "192.0.2.0/24"),
    ("2001:db8::a", "2001:db8::a", "2001:db8::/32"),
  )

  built = store_of([zone(domain, ["@ A {address}"]), zone("2", ["@ A 10.0.0.2"])])
  expect domains_in(built, [network]) == domain
  expect domains_in(zones.open(built.to_bytes()), [network]) == domain
  expect domains_in(built, [network, address], [each(network, address)]) == ""
}

test "a host that's completed into the look of an address isn't in its network" {
  store = store_of([zone("2.1", ["@ CNAME ::ffff:192.0"])])
  expect store.affected_by_retiring("192.0.2.1").is_empty()
  expect domains_in(store, ["192.0.2.0/24"]) == ""
}
