// Which items a question may have.
import random { Rng }
import zones { BadNetwork, Store }
import ./helpers { Zone, lines, refusal, store_of, zone }
import ./report_model { World }
import ./samples { rack, reseller }

fn hosted() -> List<Zone> { [zone("ann.com", ["@ A 192.0.2.1"])] }

fn sample() -> Store { store_of(hosted()) }

const mistyped: List<Text> = [
  "192.0.2.1 ",
  "192.0.2.*",
  "192.0.2.1-9",
  "192.000.002.001",
  "192.0.2.256",
  "ns1.host.net:53",
  "ns1..host.net",
  "*.host.net",
  "",
]

test "a mistyped item is refused, and isn't said to be a network" {
  item = each(mistyped)
  refused = refusal(sample(), [item]) else panic("it wasn't refused")
  expect refused.item == item
  expect "{refused}" == "\"{item}\" isn't an address, a network or a well-formed host"
}

test "an address or a well-formed host is accepted, even if nobody uses it" {
  expect lines(sample(), [each("NS1.host.net.", "_sip.é.example", "3com.net", "localhost")])
    .is_empty()
  expect lines(sample(), ["192.0.2.1."]) == ["ann.com, lost", "@ A 192.0.2.1: 192.0.2.1, lost"]
}

test "the lists take any text" {
  item = each(mistyped)
  expect sample().domains_using(item).is_empty() and sample().affected_by_retiring(item).is_empty()
}

test "an item with a slash that isn't a network refuses the question, whatever the store has" {
  item =
    each("/", "/24", "192.0.2.1/24", "192.0.2.0/-1", "192.0.2.0/24/24", "::1/64", "::/129", "A/B")
  store = store_of([])
  _ = store.retirement_report(["10.0.0.0/8", item, "later/1"]) catch e {
    expect e == BadNetwork { item }
    expect "{e}" == "\"{item}\" isn't a network, or has bits set past its prefix"
    return
  }

  panic("it wasn't refused")
}

test "a host with a slash has its lists, but a report on it is refused" {
  (domain, host) = ("2.0.192.in-addr.arpa", "1.0/25.2.0.192.in-addr.arpa")
  store = store_of([zone(domain, ["1 CNAME {host}."])])
  expect store.domains_using(host) == [domain]
  expect store.affected_by_retiring(host) == [domain]
  expect refusal(store, [host])?.item == host
}

test "a refusal names the first item that isn't a network" {
  expect refusal(reseller(), ["ns1.host.net", "192.0.2.80/24", "192.0.2/24"])?.item
    == "192.0.2.80/24"
  item = each("192.0.2/24", "192.0.2.0/33", "192.0.2.0/", "host.net/24")
  expect refusal(reseller(), [item])?.item == item
}

test "a refusal names the first bad retiring item, or else the first bad staying one" {
  staying: List<Text> = ["192.0.2.2", "192.0.2.81/28", "host.net/24"]
  expect refusal(rack(), ["192.0.2.0/24"], staying)?.item == "192.0.2.81/28"
  expect refusal(rack(), ["192.0.2/24"], staying)?.item == "192.0.2/24"
  expect refusal(rack(), [], staying)?.item == "192.0.2.81/28"
}

test "a mistyped item and a bad network are refused in the same order" {
  expect refusal(sample(), ["192.0.2.0/24"], ["192.0.2.*", "192.0.2/24"])?.item == "192.0.2.*"
  expect refusal(sample(), ["192.0.2/24", "192.0.2.*"], ["ns1..host.net"])?.item == "192.0.2/24"
}

const meant: List<Text> = ["192.0.2.1", "2001:db8::1", "192.0.2.0/24", "NS1.host.net.", "a.b", "x"]

// An item with a few characters put in, changed or left out.
fn typed(edit rng: Rng) -> Text {
  var chars = meant[rng.below(meant.size)].char_list()
  while rng.chance(0.5) {
    at = rng.below(chars.size + 1)
    if at < chars.size and rng.chance(0.5) { _ = chars.remove(at) }
    if rng.chance(0.3) { continue }
    chars.insert(at, [Char(u8(rng.below(128))), '.', '7', 'é'][rng.below(4)])
  }

  chars.map(char => "{char}").join("")
}

test "a question is refused for the first item that's no address, network or host" (seed: u64) {
  var rng = random.new(seed)
  (store, world) = (sample(), World(hosted()))
  for _ in 0..20 {
    items = List.filled_by(rng.below(3), _ => typed(edit rng))
    world.expect_report(store, items, List.filled_by(rng.below(3), _ => typed(edit rng)))
  }
}

// This doesn't look at the rule for a host. A digit could make it another address.
test "a stray character in or after an address never reads as nothing breaking" {
  store = sample()
  for byte in 0..128 {
    if u8(byte).is_digit() { continue }
    for at in 0..=9 {
      // 192.0.2.x1 is a well-formed host, which README.md gives as a limit.
      if at == 8 and (u8(byte).is_letter() or u8(byte) is '-' | '_') { continue }
      var item = "192.0.2.1"
      item.insert(at, "{Char(u8(byte))}")
      expect refusal(store, [item]) is not none or not lines(store, [item]).is_empty()
    }
  }
}
