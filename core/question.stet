// The servers and networks that retire together.
import addr
import parallel
import ./backlinks { ServerId }
import ./server_index { ServerIndex }
import ./servers
import ./wire { text }

// How many of the index's servers are tried against the networks by one pass of a parallel loop.
pub const batch_size = 1 << 14

// An item of a question, as it was supplied, that has a slash but isn't a network.
pub data BadNetwork { item: Text }

BadNetwork is Shown {
  fn text(self) -> Text {
    "\"{@item}\" isn't a network, or has bits set past its prefix"
  }
}

// `named` has the canonical spelling of each server that's asked for by itself.
pub type Question { pub readonly named: Set<Text>, networks: addr.Table<Bool> }

pub fn Question.new(items: [Text]) -> Question fails BadNetwork {
  var named = Set<Text>(), networks = addr.Table<Bool>.new()
  for item in items {
    if item.has('/') {
      _ = networks.put(addr.parse_net(item) else fail BadNetwork { item }, true)
    } else {
      named.add(servers.canonical(item))
    }
  }

  Question { named, networks }
}

pub fn Question.has_networks(self) -> Bool { not @networks.all.is_empty() }

// Whether a canonical server retires.
pub fn Question.covers(self, server: Str) -> Bool { @named.has(server) or @is_in_network(server) }

fn Question.is_in_network(self, server: Str) -> Bool {
  servers.as_address(server) is some(address) and @networks.longest_match(address) is not none
}

// Those of an index's servers that retire, each once.
pub fn Question.listed_in(self, index: ServerIndex) -> List<ServerId> {
  var found =
    @named.filter_map(server => if @is_in_network(server) { none } else { index.find(server) })
  if not @has_networks() { return found }

  // The index has no order, so every server is tried.
  count = index.servers.count()
  batches = parallel.filled_by(count.ceil_div(batch_size), number => {
    var inside = List<ServerId>()
    for id in number * batch_size..min((number + 1) * batch_size, count) {
      if @is_in_network(text(index.servers.string(id))) { inside.push(ServerId(id)) }
    }

    inside
  })

  for batch in batches { found.extend(batch) }
  found
}
