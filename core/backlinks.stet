// The lists that lead back from a server to the domains that use it. Both are numbers here.
//
// Each template has a list of its members, and stands for the servers of its fixed values. So a
// server's entry is short however many domains it has. It has a section for each range of domains
// in which it's met, and that's three lists, as strings:
//
//   templates  the numbers of the lists of members, for the templates that stand for the server
//   excluded   those members that don't use it, having overridden or removed it
//   direct     the domains that use it in a blank or in a record of their own
import bitset { BitSet }
import ./packed { Packed }
import ./postings { Postings }
import ./wire { Reader, put_string }

pub type ServerId = u32

// The lists for one range of domains, which have to be added in rising order.
pub type Links {
  // The number for the first template's list of members.
  first_list: Size,
  pub readonly members: List<Postings>,
  // The servers that each template stands for, in rising order, once they're known.
  inherited: List<List<ServerId>?>,
  // Each server's direct users, and the other two lists of the few that a template stands for.
  direct: List<Postings> = [],
  heirs: Map<ServerId, Heirs> = Map(),
}

type Heirs { templates: List<Size> = [], excluded: Postings = Postings.new() }

pub fn Links.new(first_list: Size, template_count: Size) -> Links {
  members = List.filled(template_count, Postings.new())
  Links { first_list, members, inherited: List.filled_by(template_count, _ => none) }
}

pub inline fn Links.knows(self, template: Size) -> Bool { @inherited[template] is not none }

// This comes before the template's first member. Here and below, servers may be in any order, and
// may repeat.
pub fn Links.stand_for(edit self, template: Size, take servers: List<ServerId>) {
  sort_distinct(edit servers)
  for server in servers {
    @heirs.get_or_insert(server, Heirs {}).templates.push(@first_list + template)
  }

  @inherited[template] = servers
}

// Adds a domain, with all of the servers that it uses.
pub fn Links.add(edit self, domain: Size, template: Size?, edit used: List<ServerId>) {
  sort_distinct(edit used)
  if template is some(number) { @members[number].add(domain) }
  inherited = if template is some(number) {
    (@inherited[number] else panic("a template is known before its members"))[..]
  } else {
    []
  }

  Exceptions { excluded, direct } = exceptions(used, inherited)
  for server in excluded { @heirs[server].excluded.add(domain) }
  for server in direct { @add_direct(server, domain) }
}

// Adds a domain that uses all that its template stands for, and some other servers.
pub inline fn Links.add_heir(edit self, domain: Size, template: Size, others: [ServerId]) {
  @members[template].add(domain)
  for server in others { @add_direct(server, domain) }
}

inline fn Links.add_direct(edit self, server: ServerId, domain: Size) {
  while @direct.size <= server { @direct.push(Postings.new()) }
  @direct[server].add(domain)
}

inline fn sort_distinct(edit servers: List<ServerId>) {
  servers.sort()
  servers.dedup()
}

pub fn Links.put_section(self, server: ServerId, edit out: List<u8>) {
  if @heirs.get(server) is some(heirs) {
    put_string(edit out, postings.encode(heirs.templates.sorted()))
    put_string(edit out, heirs.excluded.bytes)
  } else {
    for _ in 0..2 { put_string(edit out, []) }
  }

  put_string(edit out, if @direct.get(server) is some(list) { list.bytes[..] } else { [] })
}

data Exceptions { excluded: List<ServerId>, direct: List<ServerId> }

// How the servers that a domain uses differ from those that its template stands for.
// allow(slow-guard): the merge goes through both lists anyway.
fn exceptions(used: [ServerId], inherited: [ServerId]) -> Exceptions {
  require used.is_sorted(), inherited.is_sorted()

  // A server that the domain has overridden is excluded, and isn't listed some other way.
  claim every server in inherited {
    if not used.has(server) {
      result.excluded.has(server) and not result.direct.has(server)
    }
  }

  // Read as `add_listed` reads them, the lists give exactly the servers that it uses.
  claim every server: ServerId {
    used.has(server)
      == (result.direct.has(server) or (inherited.has(server) and not result.excluded.has(server)))
  }

  Exceptions { excluded: without(inherited, used), direct: without(used, inherited) }
}

fn without(servers: [ServerId], others: [ServerId]) -> List<ServerId> {
  proved require servers.is_sorted(), others.is_sorted()
  claim result == servers.filter(server => not others.has(server))

  var left = List<ServerId>(), at = 0
  for done, server in servers {
    invariant left == servers[..done].filter(one => not others.has(one))
    invariant at == 0 or (done > 0 and others[at - 1] < servers[done - 1])

    while at < others.size and others[at] < server {
      invariant at == 0 or others[at - 1] < server

      at += 1
    }

    if at == others.size or others[at] != server { left.push(server) }
  }

  left
}

// Adds the domains of a server's entry to `found`.
pub fn add_users(take entry: Reader, members: Packed, edit found: BitSet) {
  // No two sections have a domain in common, so one set does for all that they exclude.
  var room = List<Size>(), excluded = BitSet.new()
  nobody = BitSet.new()
  while not entry.is_at_end() {
    templates = postings.decode(entry.string())
    add_stored(entry.string(), nobody, edit excluded, edit room)
    for list in templates {
      add_stored(members.item(list), excluded, edit found, edit room)
    }

    add_stored(entry.string(), nobody, edit found, edit room)
  }
}

inline fn add_stored(list: [u8], excluded: BitSet, edit found: BitSet, edit room: List<Size>) {
  count = postings.decode_into(Reader(list), edit room)
  add_listed(room[..count], excluded, edit found)
}

inline fn add_listed(listed: [Size], excluded: BitSet, edit found: BitSet) {
  // Exactly the listed domains that aren't excluded are added, and none that was found earlier is
  // lost.
  claim every domain: Size {
    found.has(domain)
      == ((old found).has(domain) or (listed.has(domain) and not excluded.has(domain)))
  }

  // Starting from the end, the set only has to grow once.
  for domain in reverse listed {
    if not excluded.has(domain) { found.add(domain) }
  }
}
