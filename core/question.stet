// Which servers retire together: those that a retiring item covers, and no staying item does.
import addr
import parallel
import ./backlinks { ServerId }
import ./names
import ./server_index { ServerIndex }
import ./servers
import ./wire { text }

// How many of the index's servers are tried against the networks by one pass of a parallel loop.
pub const batch_size = 1 << 14

// Whether a question may have the item, which has to be a network, an address or a well-formed
// host.
pub fn is_item(item: Str) -> Bool {
  claim if item.has('/') { result == (addr.parse_net(item) is not none) }

  if item.has('/') { return addr.parse_net(item) is not none }
  name = names.canonical(item)
  addr.parse(name) is not none or names.is_host(name)
}

// An item that a question may not have, as it was supplied. It needn't look like a network.
pub data BadNetwork { item: Text }

BadNetwork is Shown {
  fn text(self) -> Text {
    if @item.has('/') {
      "\"{@item}\" isn't a network, or has bits set past its prefix"
    } else {
      "\"{@item}\" isn't an address, a network or a well-formed host"
    }
  }
}

// The retiring or the staying items. `named` has the canonical spelling of each server that's given
// by itself.
type Items { named: Set<Text>, networks: addr.Table<Bool> }

fn Items.new(items: [Text]) -> Items fails BadNetwork {
  claim if succeeds {
    every item in items { item.has('/') or result.named.has(servers.canonical(item)) }
  }

  claim if succeeds and items.is_empty() { result.named.is_empty() and not result.has_networks() }

  var named = Set<Text>(), networks = addr.Table<Bool>.new()
  for item in items {
    if not is_item(item) { fail BadNetwork { item } }
    if item.has('/') {
      _ = networks.put(addr.parse_net(item) else panic("an item with a slash is a network"), true)
    } else {
      named.add(servers.canonical(item))
    }
  }

  Items { named, networks }
}

fn Items.has_networks(self) -> Bool { not @networks.all.is_empty() }

fn Items.covers(self, server: Str) -> Bool { @named.has(server) or @is_in_network(server) }

fn Items.is_in_network(self, server: Str) -> Bool {
  @has_networks()
    and servers.address_from_canonical(server) is some(address)
    and @networks.longest_match(address) is not none
}

pub type Question { retiring: Items, staying: Items }

pub fn Question.new(retiring: [Text], staying: [Text]) -> Question fails BadNetwork {
  // A host or an address that's given as staying never retires, whatever the retiring items are.
  claim if succeeds {
    every item in staying { item.has('/') or not result.retires(servers.canonical(item)) }
  }

  // With nothing staying, each host or address that's given does retire.
  claim if succeeds and staying.is_empty() {
    every item in retiring { item.has('/') or result.retires(servers.canonical(item)) }
  }

  Question { retiring: Items(retiring), staying: Items(staying) }
}

pub fn Question.has_retiring_networks(self) -> Bool { @retiring.has_networks() }

// Whether a canonical server retires.
pub fn Question.retires(self, server: Str) -> Bool {
  @retiring.covers(server) and not @staying.covers(server)
}

// The servers that retire and are given by themselves.
pub fn Question.named(self) -> Set<Text> {
  @retiring.named.filter(server => not @staying.covers(server))
}

// Those of an index's servers that retire, each once.
pub fn Question.listed_in(self, index: ServerIndex) -> List<ServerId> {
  // Routes are found by working back from these.
  claim every id in result { @retires(text(index.servers.string(id))) }

  var found = @named().filter_map(server => {
    if @retiring.is_in_network(server) { none } else { index.find(server) }
  })

  if not @has_retiring_networks() { return found }

  // The index has no order, so every server is tried.
  (count, sieve) = (index.servers.count(), Sieve(@retiring.networks.all.keys()))
  batches = parallel.filled_by(count.ceil_div(batch_size), number => {
    var inside = List<ServerId>()
    for id in number * batch_size..min((number + 1) * batch_size, count) {
      invariant every one in inside { @retires(text(index.servers.string(one))) }

      server = index.servers.string(id)
      if not sieve.passes(server) { continue }
      name = text(server)
      if @retiring.is_in_network(name) and not @staying.covers(name) { inside.push(ServerId(id)) }
    }

    inside
  })

  for batch in batches {
    invariant every id in found { @retires(text(index.servers.string(id))) }

    found.extend(batch)
  }

  found
}

// Rules out most servers by their spelling, which is far quicker than parsing them. `ipv4_start` is
// the leading numbers that all of the IPv4 networks' addresses have, if there are any such
// networks.
type Sieve { ipv4_start: List<u8>? = none, has_ipv6: Bool = false }

fn Sieve.new(networks: [addr.Net]) -> Sieve {
  var sieve = Sieve {}
  for network in networks {
    if network.first.unmapped() is not :v4(_) {
      sieve.has_ipv6 = true
      continue
    }

    for end in [network.first, network.last()] {
      spelling = "{end.unmapped()}"
      common = spelling.bytes.common_prefix(sieve.ipv4_start else spelling.bytes)
      sieve.ipv4_start = copy common[..(common.find_last('.') else -1) + 1]
    }
  }

  sieve
}

inline fn Sieve.passes(self, server: [u8]) -> Bool {
  (@ipv4_start is some(start) and server.starts_with(start)) or (@has_ipv6 and server.has(':'))
}

test "the sieve passes every address in its networks" (addresses: List<(addr.Addr, u8)>) {
  nearby = addresses.map(((address, length)) => {
    (
      address.unmapped(),
      addr.Net.new(address, length % (8 * address.bytes().size + 1)) else panic("the length fits"),
    )
  })

  for count in 0..=nearby.size {
    sieve = Sieve(nearby[..count].map(one => one.1))
    for (address, network) in nearby[..count] {
      if network.contains(address) { expect sieve.passes("{address}") }
    }
  }
}
