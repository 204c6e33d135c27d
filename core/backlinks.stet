// The lists that lead back from a server to the domains that use it. Both are numbers here.
//
// Each template has a list of its members, and stands for the servers that most of them use. So a
// server's entry is short however many domains it has. It's three lists, as strings:
//
//   templates  those that stand for the server
//   excluded   their members that don't use it, having overridden or removed it
//   direct     the domains that use it, but not through their template
import bitset { BitSet }
import ./packed { Packed }
import ./postings
import ./wire { Reader, put_string }

pub type ServerId = u32

// The servers of each domain so far. A domain's number is the order in which it was added.
pub type Uses { servers: List<ServerId> = [], ends: List<Size> = [], templates: List<Size?> = [] }

pub fn Uses.new() -> Uses { Uses {} }

// The servers may be in any order, and may repeat.
pub fn Uses.add(edit self, template: Size?, take servers: List<ServerId>) {
  servers.sort()
  servers.dedup()
  @servers.extend(servers)
  @ends.push(@servers.size)
  @templates.push(template)
}

fn Uses.of(self, domain: Size) -> [ServerId] {
  @servers[if domain == 0 { 0 } else { @ends[domain - 1] }..@ends[domain]]
}

// `members` has a list for each template, and `entries` an entry for each server.
pub data Backlinks { members: Packed, entries: Packed }

type Section = templates | excluded | direct

// One item of a server's entry.
data Link { server: ServerId, section: Section, number: Size }

pub fn Uses.invert(self, template_count: Size, server_count: Size) -> Backlinks {
  var members = List.filled(template_count, List<Size>()), links = List<Link>()
  for domain, template in @templates { members[template else continue].push(domain) }

  var votes = List.filled(server_count, 0), usual = List<List<ServerId>>(), packed = Packed.new()
  for template, domains in members {
    usual.push(@used_by_most(domains, edit votes))
    for server in usual[template] {
      links.push(Link { server, section: :templates, number: template })
    }

    packed.push(postings.encode(domains))
  }

  for domain, template in @templates {
    inherited = if template is some(number) { usual[number][..] } else { [] }
    Exceptions { excluded, direct } = exceptions(@of(domain), inherited)
    for server in excluded {
      links.push(Link { server, section: :excluded, number: domain })
    }

    for server in direct {
      links.push(Link { server, section: :direct, number: domain })
    }
  }

  Backlinks { members: packed, entries: entries_of(links, server_count) }
}

// In rising order. `votes` is scratch space, which is all 0 before and after.
fn Uses.used_by_most(self, domains: [Size], edit votes: [Int]) -> List<ServerId> {
  var winners = List<ServerId>()
  for domain in domains {
    for server in @of(domain) {
      votes[server] += 1
      if votes[server] == domains.size / 2 + 1 { winners.push(server) }
    }
  }

  for domain in domains {
    for server in @of(domain) { votes[server] = 0 }
  }

  winners.sort()
  winners
}

data Exceptions { excluded: List<ServerId>, direct: List<ServerId> }

// How the servers that a domain uses differ from those that its template stands for.
// allow(slow-guard): the merge goes through both lists anyway.
fn exceptions(used: [ServerId], inherited: [ServerId]) -> Exceptions {
  require used.is_sorted(), inherited.is_sorted()

  // A server that the domain has overridden is excluded, and isn't listed some other way.
  claim every server in inherited {
    if not used.has(server) {
      result.excluded.has(server) and not result.direct.has(server)
    }
  }

  // Read as `add_listed` reads them, the lists give exactly the servers that it uses.
  claim every server: ServerId {
    used.has(server)
      == (result.direct.has(server) or (inherited.has(server) and not result.excluded.has(server)))
  }

  Exceptions { excluded: without(inherited, used), direct: without(used, inherited) }
}

fn without(servers: [ServerId], others: [ServerId]) -> List<ServerId> {
  proved require servers.is_sorted(), others.is_sorted()
  claim result == servers.filter(server => not others.has(server))

  var left = List<ServerId>(), at = 0
  for done, server in servers {
    invariant left == servers[..done].filter(one => not others.has(one))
    invariant at == 0 or (done > 0 and others[at - 1] < servers[done - 1])

    while at < others.size and others[at] < server {
      invariant at == 0 or others[at - 1] < server

      at += 1
    }

    if at == others.size or others[at] != server { left.push(server) }
  }

  left
}

fn entries_of(take links: List<Link>, server_count: Size) -> Packed {
  // The sort is stable, so each section's numbers stay in rising order.
  links.sort_by_int(link => Int(link.server) * Section.all.size + Int(link.section))
  var entries = Packed.new(), entry = List<u8>(), numbers = List<Size>(), at = 0
  for server in 0..server_count {
    entry.clear()
    for section in Section.all {
      numbers.clear()
      while links.get(at) is some(link) and link.server == server and link.section == section {
        numbers.push(link.number)
        at += 1
      }

      put_string(edit entry, postings.encode(numbers))
    }

    entries.push(entry)
  }

  entries
}

// Adds the domains of a server's entry to `found`.
pub fn add_users(take entry: Reader, members: Packed, edit found: BitSet) {
  var inheriting = List<Size>()
  for template in postings.decode(entry.string()) {
    inheriting.append(postings.decode(members.item(template)))
  }

  excluded = postings.decode(entry.string())
  add_listed(inheriting, excluded, postings.decode(entry.string()), edit found)
}

fn add_listed(inheriting: [Size], excluded: [Size], direct: [Size], edit found: BitSet) {
  // Exactly the listed domains are added, and none that was found earlier is lost.
  claim every domain: Size {
    found.has(domain)
      == ((old found).has(domain)
        or direct.has(domain)
        or (inheriting.has(domain) and not excluded.has(domain)))
  }

  overriding = BitSet.of(excluded)
  for domain in inheriting {
    if not overriding.has(domain) { found.add(domain) }
  }

  for domain in direct { found.add(domain) }
}
