// The owner's sample stores, which the tests on reports, spares and items ask about.
import zones { Store }
import ./helpers { Zone, store_of, zone }

pub fn host_net() -> Zone {
  zone("host.net", [
    "ns1 A 192.0.2.1",
    "ns2 A 198.51.100.2",
    "mx A 192.0.2.25",
    "mx AAAA 2001:db8::25",
    "lb A 198.51.100.80",
    "lb A 192.0.2.80",
    "*.pool CNAME lb",
    "loop CNAME loop",
  ])
}

pub const soa = "@ SOA ns1.host.net. admin.host.net. 1 7200 900 1209600 300"
pub const policy = `@ TXT "v=spf1 ip4:192.0.2.25 -all"`

pub fn like_ann(domain: Str) -> Zone {
  zone(domain, [
    soa,
    "@ NS ns1.host.net.",
    "@ NS ns2.host.net.",
    "@ A 192.0.2.80",
    "www CNAME @",
    "@ MX 10 mx.host.net.",
    policy,
  ])
}

pub fn reseller() -> Store {
  store_of([
    host_net(),
    like_ann("ann.com"),
    zone("bo.org", [
      soa,
      "@ NS ns.other.example.",
      "www CNAME b7.pool.host.net.",
      "@ MX 10 mx.host.net.",
      "BO.ORG. mx 20 backup.other.example.",
    ]),
    zone("cy.net", [
      "@ NS ns1.host.net",
      "@ NS gone.host.net.",
      "@ NS loop.host.net.",
      "* A 203.0.113.9",
    ]),
  ])
}

// The part of a report for a domain like ann.com, when 192.0.2.80 retires.
pub fn without_web(domain: Str, verdict: Str) -> List<Text> {
  [
    "{domain}, {verdict}",
    "@ A 192.0.2.80: 192.0.2.80, {verdict}",
    "www CNAME @: {domain} > 192.0.2.80, {verdict}",
  ]
}

// Every IPv4 address here is in one network, for a part of it to stay.
pub fn rack() -> Store {
  store_of([
    zone("host.net", [
      "ns1 A 192.0.2.1",
      "ns2 A 192.0.2.2",
      "mx A 192.0.2.25",
      "mx AAAA 2001:db8::25",
      "lb A 192.0.2.80",
      "lb A 192.0.2.81",
    ]),
    zone("ann.com", ["@ NS ns1.host.net.", "@ NS ns2.host.net.", "@ MX 10 mx.host.net."]),
    zone("bo.org", ["www CNAME lb.host.net."]),
  ])
}
