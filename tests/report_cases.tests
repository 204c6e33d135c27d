// The owner's examples of a report, each given whole.
import zones { Store }
import ./helpers { Zone, lines, record, refusal, store_of, zone }

fn host_net() -> Zone {
  zone("host.net", [
    "ns1 A 192.0.2.1",
    "ns2 A 198.51.100.2",
    "mx A 192.0.2.25",
    "mx AAAA 2001:db8::25",
    "lb A 198.51.100.80",
    "lb A 192.0.2.80",
    "*.pool CNAME lb",
    "loop CNAME loop",
  ])
}

const soa = "@ SOA ns1.host.net. admin.host.net. 1 7200 900 1209600 300"
const policy = `@ TXT "v=spf1 ip4:192.0.2.25 -all"`

fn like_ann(domain: Str) -> Zone {
  zone(domain, [
    soa,
    "@ NS ns1.host.net.",
    "@ NS ns2.host.net.",
    "@ A 192.0.2.80",
    "www CNAME @",
    "@ MX 10 mx.host.net.",
    policy,
  ])
}

fn sample() -> Store {
  store_of([
    host_net(),
    like_ann("ann.com"),
    zone("bo.org", [
      soa,
      "@ NS ns.other.example.",
      "www CNAME b7.pool.host.net.",
      "@ MX 10 mx.host.net.",
      "BO.ORG. mx 20 backup.other.example.",
    ]),
    zone("cy.net", [
      "@ NS ns1.host.net",
      "@ NS gone.host.net.",
      "@ NS loop.host.net.",
      "* A 203.0.113.9",
    ]),
  ])
}

const bo_and_cy_without_ns1: List<Text> = [
  "bo.org, mention",
  "{soa}: ns1.host.net, mention",
  "cy.net, lost",
  "@ NS ns1.host.net: ns1.host.net, lost",
]

test "a host with no records, a loop and a retiring host's other reading save nobody" {
  ann: List<Text> = [
    "ann.com, spare",
    "{soa}: ns1.host.net, mention",
    "@ NS ns1.host.net.: ns1.host.net, spare",
  ]
  expect lines(sample(), ["ns1.host.net"]) == ann + bo_and_cy_without_ns1
}

test "servers that were each other's spare retire together" {
  ann: List<Text> = [
    "ann.com, lost",
    "{soa}: ns1.host.net, mention",
    "@ NS ns1.host.net.: ns1.host.net, lost",
    "@ NS ns2.host.net.: ns2.host.net > 198.51.100.2, lost",
  ]

  expect lines(sample(), ["NS1.host.net.", "198.51.100.2", "ns1.host.net"])
    == ann + bo_and_cy_without_ns1 + ["host.net, lost", "ns2 A 198.51.100.2: 198.51.100.2, lost"]
}

fn without_web(domain: Str, verdict: Str) -> List<Text> {
  [
    "{domain}, {verdict}",
    "@ A 192.0.2.80: 192.0.2.80, {verdict}",
    "www CNAME @: {domain} > 192.0.2.80, {verdict}",
  ]
}

const host_without_web: List<Text> = [
  "host.net, spare",
  "lb A 192.0.2.80: 192.0.2.80, spare",
  "*.pool CNAME lb: lb.host.net > 192.0.2.80, spare",
]

test "an address retires by itself, or in a network" {
  bo: List<Text> = [
    "bo.org, spare",
    "www CNAME b7.pool.host.net.: b7.pool.host.net > lb.host.net > 192.0.2.80, spare",
  ]

  expect lines(sample(), [each("192.0.2.80", "192.0.2.64/26", "::ffff:192.0.2.64/122")])
    == without_web("ann.com", "lost") + bo + host_without_web
}

test "two routes tie" {
  expect lines(sample(), ["198.51.100.80", "192.0.2.80/32"])
    == without_web("ann.com", "lost") + [
      "bo.org, lost",
      "www CNAME b7.pool.host.net.: b7.pool.host.net > lb.host.net > 192.0.2.80, lost",
      "host.net, lost",
      "lb A 198.51.100.80: 198.51.100.80, lost",
      "lb A 192.0.2.80: 192.0.2.80, lost",
      "*.pool CNAME lb: lb.host.net > 192.0.2.80, lost",
    ]
}

test "a route ends at the first retiring server, and a record's own name is no part of it" {
  expect lines(sample(), ["192.0.2.80", "lb.host.net"])
    == without_web("ann.com", "lost") + [
      "bo.org, lost",
      "www CNAME b7.pool.host.net.: b7.pool.host.net > lb.host.net, lost",
      "host.net, lost",
      "lb A 192.0.2.80: 192.0.2.80, spare",
      "*.pool CNAME lb: lb.host.net, lost",
    ]
}

test "an IPv6 address is no spare for an IPv4 one" {
  expect lines(sample(), ["192.0.2.25"]) == [
    "ann.com, lost",
    "@ MX 10 mx.host.net.: mx.host.net > 192.0.2.25, lost",
    "{policy}: 192.0.2.25, mention",
    "bo.org, spare",
    "@ MX 10 mx.host.net.: mx.host.net > 192.0.2.25, spare",
    "host.net, lost",
    "mx A 192.0.2.25: 192.0.2.25, lost",
  ]
}

test "an IPv4 address is a spare for an IPv6 one" {
  expect lines(sample(), [each("2001:DB8:0::25", "::/0")]) == [
    "ann.com, spare",
    "@ MX 10 mx.host.net.: mx.host.net > 2001:db8::25, spare",
    "bo.org, spare",
    "@ MX 10 mx.host.net.: mx.host.net > 2001:db8::25, spare",
    "host.net, lost",
    "mx AAAA 2001:db8::25: 2001:db8::25, lost",
  ]
}

test "a question that touches nobody gives an empty report" {
  expect lines(sample(), []).is_empty()
  expect lines(sample(), ["192.0.2.128/25", "nobody.example"]).is_empty()
}

test "a refusal names the first item that isn't a network" {
  expect refusal(sample(), ["ns1.host.net", "192.0.2.80/24", "192.0.2/24"])?.item == "192.0.2.80/24"
  item = each("192.0.2/24", "192.0.2.0/33", "192.0.2.0/", "host.net/24")
  expect refusal(sample(), [item])?.item == item
}

test "domains that share a template are each judged by their own records" {
  var hosted = List.filled_by(1000, n => like_ann("d{n}.com"))
  hosted[7].records[3].value = "203.0.113.7"
  hosted[8].records.push(record("@ A 203.0.113.8"))
  store = store_of(hosted + [host_net()])
  expect ["d0.com", "d7.com", "d8.com"].all(domain => store.footprint(domain)?.template == 0)

  affected = hosted.map(one => one.domain).filter(domain => domain != "d7.com").sorted()
  expected = affected.flat_map(
    domain => without_web(domain, if domain == "d8.com" { "spare" } else { "lost" })
  ) + host_without_web
  expect lines(store, ["192.0.2.80"]) == expected
  expect lines(zones.open(store.to_bytes()), ["192.0.2.80"]) == expected
}

test "a padded address and a placeholder save nobody, but a real address does" {
  own: List<Text> = ["@ A 192.0.2.80", "@ A 192.000.002.080", "@ A pending", "www CNAME @"]
  expect lines(store_of([zone("cy.net", own)]), ["192.0.2.80"]) == without_web("cy.net", "lost")
  expect lines(store_of([zone("cy.net", own + ["@ A 203.0.113.9"])]), ["192.0.2.80"])
    == without_web("cy.net", "spare")
}

test "an A or AAAA record is a spare only if its whole value is an address of its kind" {
  (other, verdict) = each(
    ("A 203.0.113.9 pending", "lost"),
    ("A 203.0.113.9.", "lost"),
    ("AAAA 203.0.113.9", "lost"),
    ("AAAA ::ffff:203.0.113.9", "lost"),
    ("A 203.0.113.9 ; pending", "spare"),
    ("A ( 203.0.113.9 )", "spare"),
  )

  store = store_of([zone("cy.net", ["@ A 192.0.2.80", "@ {other}", "www CNAME @"])])
  expect lines(store, ["192.0.2.80"]) == without_web("cy.net", verdict)
  expect store.domains_using("203.0.113.9") == ["cy.net"]
  expect store.affected_by_retiring("203.0.113.9") == ["cy.net"]
}

test "an outside host is a spare only if it's well formed" {
  (other, verdict) = each(
    ("mx.host.net..", "lost"),
    ("mx.host.net:25", "lost"),
    ("192.000.002.025", "lost"),
    ("mx.other.example.", "spare"),
  )

  store = store_of([
    zone("host.net", ["mx A 192.0.2.25"]),
    zone("ann.com", ["@ MX 10 mx.host.net.", "@ MX 20 {other}"]),
  ])

  expect lines(store, ["192.0.2.25"]) == [
    "ann.com, {verdict}",
    "@ MX 10 mx.host.net.: mx.host.net > 192.0.2.25, {verdict}",
    "host.net, lost",
    "mx A 192.0.2.25: 192.0.2.25, lost",
  ]
}
