// Which items a question may have.
import zones { Store }
import ./helpers { store_of, zone }
import ./report_cases { lines, refusal }

fn sample() -> Store { store_of([zone("ann.com", ["@ A 192.0.2.1"])]) }

const mistyped: List<Text> = [
  "192.0.2.1 ",
  "192.0.2.*",
  "192.0.2.1-9",
  "192.000.002.001",
  "192.0.2.256",
  "ns1.host.net:53",
  "ns1..host.net",
  "*.host.net",
  "",
]

test "a mistyped item is refused, and isn't said to be a network" {
  item = each(mistyped)
  refused = refusal(sample(), [item]) else panic("it wasn't refused")
  expect refused.item == item
  expect "{refused}" == "\"{item}\" isn't an address, a network or a well-formed host"
}

test "an address or a well-formed host is accepted, even if nobody uses it" {
  expect lines(sample(), [each("NS1.host.net.", "_sip.é.example", "3com.net", "localhost")])
    .is_empty()
  expect lines(sample(), ["192.0.2.1."]) == ["ann.com, lost", "@ A 192.0.2.1: 192.0.2.1, lost"]
}

test "the lists take any text" {
  item = each(mistyped)
  expect sample().domains_using(item).is_empty() and sample().affected_by_retiring(item).is_empty()
}

test "a mistyped item and a bad network are refused in the same order" {
  expect refusal(sample(), ["192.0.2.0/24"], ["192.0.2.*", "192.0.2/24"])?.item == "192.0.2.*"
  expect refusal(sample(), ["192.0.2/24", "192.0.2.*"], ["ns1..host.net"])?.item == "192.0.2/24"
}
