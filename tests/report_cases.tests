// The owner's examples of a report, each given whole.
import zones
import ./helpers { lines, record, refusal, store_of }
import ./samples { host_net, like_ann, reseller, without_web }

const host_without_web: List<Text> = [
  "host.net, spare",
  "lb A 192.0.2.80: 192.0.2.80, spare",
  "*.pool CNAME lb: lb.host.net > 192.0.2.80, spare",
]

test "an address retires by itself, or in a network" {
  bo: List<Text> = [
    "bo.org, spare",
    "www CNAME b7.pool.host.net.: b7.pool.host.net > lb.host.net > 192.0.2.80, spare",
  ]

  expect lines(reseller(), [each("192.0.2.80", "192.0.2.64/26", "::ffff:192.0.2.64/122")])
    == without_web("ann.com", "lost") + bo + host_without_web
}

test "two routes tie" {
  expect lines(reseller(), ["198.51.100.80", "192.0.2.80/32"])
    == without_web("ann.com", "lost") + [
      "bo.org, lost",
      "www CNAME b7.pool.host.net.: b7.pool.host.net > lb.host.net > 192.0.2.80, lost",
      "host.net, lost",
      "lb A 198.51.100.80: 198.51.100.80, lost",
      "lb A 192.0.2.80: 192.0.2.80, lost",
      "*.pool CNAME lb: lb.host.net > 192.0.2.80, lost",
    ]
}

test "a route ends at the first retiring server, and a record's own name is no part of it" {
  expect lines(reseller(), ["192.0.2.80", "lb.host.net"])
    == without_web("ann.com", "lost") + [
      "bo.org, lost",
      "www CNAME b7.pool.host.net.: b7.pool.host.net > lb.host.net, lost",
      "host.net, lost",
      "lb A 192.0.2.80: 192.0.2.80, spare",
      "*.pool CNAME lb: lb.host.net, lost",
    ]
}

test "a question that touches nobody gives an empty report" {
  expect lines(reseller(), []).is_empty()
  expect lines(reseller(), ["192.0.2.128/25", "nobody.example"]).is_empty()
}

test "a refusal names the first item that isn't a network" {
  expect refusal(reseller(), ["ns1.host.net", "192.0.2.80/24", "192.0.2/24"])?.item
    == "192.0.2.80/24"
  item = each("192.0.2/24", "192.0.2.0/33", "192.0.2.0/", "host.net/24")
  expect refusal(reseller(), [item])?.item == item
}

test "domains that share a template are each judged by their own records" {
  var hosted = List.filled_by(1000, n => like_ann("d{n}.com"))
  hosted[7].records[3].value = "203.0.113.7"
  hosted[8].records.push(record("@ A 203.0.113.8"))
  store = store_of(hosted + [host_net()])
  expect ["d0.com", "d7.com", "d8.com"].all(domain => store.footprint(domain)?.template == 0)

  affected = hosted.map(one => one.domain).filter(domain => domain != "d7.com").sorted()
  expected = affected.flat_map(
    domain => without_web(domain, if domain == "d8.com" { "spare" } else { "lost" })
  ) + host_without_web
  expect lines(store, ["192.0.2.80"]) == expected
  expect lines(zones.open(store.to_bytes()), ["192.0.2.80"]) == expected
}
