import bitset { BitSet }
import ./wire { Reader }

type Few = Int where 0 <= it <= 2
data Domain { template: Few?, servers: List<Few> }

fn backlinks_of(domains: [Domain]) -> Backlinks {
  var uses = Uses.new()
  for domain in domains {
    uses.add(domain.template.map(number => Size(number)), domain.servers.map(id => ServerId(id)))
  }

  uses.invert(3, 3)
}

fn users(links: Backlinks, server: Int) -> List<Size> {
  var found = BitSet.new()
  add_users(Reader(links.entries.item(server)), links.members, edit found)
  found.list()
}

test "a server leads back to exactly the domains that use it" (domains: List<Domain>) {
  links = backlinks_of(domains)
  everyone = List.filled_by(domains.size, n => Size(n))
  for server in 0..3 {
    expect users(links, server) == everyone.filter(n => domains[n].servers.any(id => id == server))
  }
}

test "a server that a template stands for lists only the exceptions" {
  var domains = List.filled(1000, Domain { template: 0, servers: [1] })
  domains[5].servers = [2]
  links = backlinks_of(domains)
  expect links.entries.item(1) == [1, 0, 1, 5, 0]
  expect users(links, 1).size == 999
  expect users(links, 2) == [5]
}

test "being excluded from one server doesn't undo being found by another" {
  var domains = List.filled(3, Domain { template: 0, servers: [1] })
  domains[0].servers = [2]
  links = backlinks_of(domains)
  var found = BitSet.new()
  for server in [2, 1] {
    add_users(Reader(links.entries.item(server)), links.members, edit found)
  }

  expect found.list() == [0, 1, 2]
}
