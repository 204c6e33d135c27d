// Which servers retire when a question has staying items. spares.tests says when one is a spare.
import ./helpers { lines }
import ./samples { rack }

test "one address stays in a retiring network" {
  staying = each("192.0.2.2", "::ffff:192.0.2.2", "192.0.2.2/31", "192.0.2.2 nobody.example")
  expect lines(rack(), ["192.0.2.0/28"], staying.words().map(item => copy item)) == [
    "ann.com, spare",
    "@ NS ns1.host.net.: ns1.host.net > 192.0.2.1, spare",
    "host.net, lost",
    "ns1 A 192.0.2.1: 192.0.2.1, lost",
  ]
}

const without_first_lb: List<Text> = [
  "bo.org, spare",
  "www CNAME lb.host.net.: lb.host.net > 192.0.2.80, spare",
  "host.net, spare",
  "lb A 192.0.2.80: 192.0.2.80, spare",
]

test "a network and an address stay in a wider network" {
  expect lines(rack(), ["192.0.2.0/24"], ["192.0.2.0/26", "192.0.2.81"]) == without_first_lb
}

test "a route goes on through a staying host" {
  expect lines(rack(), ["lb.host.net", "192.0.2.80"], ["lb.host.net"]) == without_first_lb
}

test "a staying host is compared as a retiring one is" {
  expect lines(rack(), ["ns1.host.net", "ns2.host.net"], ["NS2.host.net."])
    == ["ann.com, spare", "@ NS ns1.host.net.: ns1.host.net, spare"]
}

test "nothing retires if it's all staying, even by a wider item" {
  expect lines(rack(), ["192.0.2.1"], ["192.0.2.0/24"]).is_empty()
  expect lines(rack(), [], ["192.0.2.1"]).is_empty()
}
