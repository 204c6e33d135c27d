import ./domain_set { DomainSet }
import ./packed { Packed }
import ./wire { Reader }

type Few = Int where 0 <= it <= 2
data Domain { template: Few?, servers: List<Few> }

data Backlinks { members: Packed, entries: Packed }

// Template n stands for the servers from 1 to n. The domains are cut into ranges of `range_size`.
fn backlinks_of(domains: [Domain], range_size: Int = 1000) -> Backlinks {
  var members = Packed.new(), sections = List.filled(3, List<u8>())
  for first in 0..domains.size by range_size {
    var links = Links.new(members.count(), 3)
    for position in first..min(first + range_size, domains.size) {
      domain = domains[position]
      var used = domain.servers.map(id => ServerId(id))
      template = domain.template else {
        links.add(position, none, edit used)
        continue
      }

      inherited = List.filled_by(template, n => ServerId(n + 1))
      if not links.knows(template) { links.stand_for(template, inherited) }
      if position % 2 == 0 and inherited.all(id => used.has(id)) {
        links.add_heir(position, template, used.filter(id => not inherited.has(id)))
      } else {
        links.add(position, template, edit used)
      }
    }

    for list in links.members { members.push(list.bytes) }
    for server, edit entry in sections { links.put_section(ServerId(server), edit entry) }
  }

  var entries = Packed.new()
  for entry in sections { entries.push(entry) }
  Backlinks { members, entries }
}

fn users(links: Backlinks, server: Int) -> List<Size> {
  var found = DomainSet.new()
  add_users(Reader(links.entries.item(server)), links.members, edit found)
  found.list().map(position => Size(position))
}

test "a server leads back to exactly the domains that use it" (domains: List<Domain>) {
  links = backlinks_of(domains, each(3, 1000))
  everyone = List.filled_by(domains.size, n => Size(n))
  for server in 0..3 {
    expect users(links, server) == everyone.filter(n => domains[n].servers.any(id => id == server))
  }
}

test "a server that a template stands for lists only the exceptions" {
  var domains = List.filled(1000, Domain { template: 1, servers: [1] })
  domains[5].servers = [2]
  links = backlinks_of(domains)
  expect links.entries.item(1) == [1, 1, 1, 5, 0]
  expect users(links, 1).size == 999
  expect users(links, 2) == [5]
}

test "being excluded from one server doesn't undo being found by another" {
  var domains = List.filled(3, Domain { template: 1, servers: [1] })
  domains[0].servers = [2]
  links = backlinks_of(domains)
  var found = DomainSet.new()
  for server in [2, 1] {
    add_users(Reader(links.entries.item(server)), links.members, edit found)
  }

  expect found.list() == [0, 1, 2]
}
