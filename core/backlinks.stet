// The lists that lead back from a server to the domains that use it. Both are numbers here.
//
// Each template has a list of its members, and stands for the servers of its fixed values. So a
// server's entry is short however many domains it has. It has a section for each range of domains
// in which it's met, and that's three lists, as strings:
//
//   templates  the numbers of the lists of members, for the templates that stand for the server
//   excluded   those members that don't use it, having overridden or removed it
//   direct     the domains that use it in a blank or in a record of their own
import ./domain_set { DomainSet }
import ./packed { Packed }
import ./postings { Postings, numbers_in }
import ./wire { Reader, after_string, first_string, put_string, string_bytes }

part proofs/backlinks

pub type ServerId = u32

// The lists for one range of domains, which have to be added in rising order.
pub type Links {
  // The number for the first template's list of members.
  pub readonly first_list: Size,
  pub readonly members: List<Postings>,
  // The servers that each template stands for, in rising order, once they're known.
  inherited: List<List<ServerId>?>,
  // Each server's direct users, and the other two lists of the few that a template stands for.
  direct: List<Postings> = [],
  heirs: Map<ServerId, Heirs> = Map(),
  // Every domain so far is below this.
  end: Size = 0,
}
  claim @members.size == @inherited.size
  claim every server: ServerId {
    every list: Int {
      templates_for(@heirs, server).any(one => one == list)
        == is_inherited(@inherited, list - @first_list, server)
    }
  }
  claim every template, list in @members {
    every domain: Int {
      if list.has(domain) { domain < @end and @inherited.get(template) is some(some(_)) }
    }
  }
  claim every server: ServerId {
    every domain: Int {
      if is_direct(@direct, server, domain) or is_excluded(@heirs, server, domain) { domain < @end }
    }
  }

// Whether the domain is on the server's list.
pub spec fn Links.lists(self, server: ServerId, domain: Int) -> Bool {
  is_direct(@direct, server, domain)
    or (not is_excluded(@heirs, server, domain)
      and any template, list in @members { @stands_for(template, server) and list.has(domain) })
}

pub spec fn Links.stands_for(self, template: Int, server: ServerId) -> Bool {
  is_inherited(@inherited, template, server)
}

type Heirs { templates: List<Size> = [], excluded: Postings = Postings.new() }

pub fn Links.new(first_list: Size, template_count: Size) -> Links {
  claim every server: ServerId {
    every template: Int { not result.stands_for(template, server) }
  }

  claim every server: ServerId {
    every domain: Int { not result.lists(server, domain) }
  }

  members = List.filled(template_count, Postings.new())
  Links { first_list, members, inherited: List.filled_by(template_count, _ => none) }
}

pub inline fn Links.knows(self, template: Size) -> Bool { @inherited[template] is not none }

// This comes before the template's first member. Here and below, servers may be in any order, and
// may repeat.
pub fn Links.stand_for(edit self, template: Size, take servers: List<ServerId>) {
  require not @knows(template)
  claim every server: ServerId {
    every other: Int {
      @stands_for(other, server)
        == if other == template {
          servers.has(server)
        } else {
          (old self).stands_for(other, server)
        }
    }
  }

  claim every server: ServerId {
    every domain: Int { @lists(server, domain) == (old self).lists(server, domain) }
  }

  sort_distinct(edit servers)
  for done, server in servers {
    invariant every other: ServerId {
      every list: Int {
        templates_for(@heirs, other).any(one => one == list)
          == (templates_for(old @heirs, other).any(one => one == list)
            or (list == @first_list + template and servers[..done].has(other)))
      }
    }

    invariant every other: ServerId {
      every domain: Int {
        is_excluded(@heirs, other, domain) == is_excluded(old @heirs, other, domain)
      }
    }

    @heirs.get_or_insert(server, Heirs {}).templates.push(@first_list + template)
  }

  @inherited[template] = servers
}

// Adds a domain, with all of the servers that it uses.
pub fn Links.add(edit self, domain: Size, template: Size?, edit used: List<ServerId>) {
  require domain >= @end

  // It's listed for exactly those servers, and so for none of its template's that it has
  // overridden.
  claim every server: ServerId { @lists(server, domain) == (old used).has(server) }
  claim @only_adds(old self, domain)

  sort_distinct(edit used)
  @end = domain + 1
  if template is some(number) { @members[number].add(domain) }
  inherited = if template is some(number) {
    (@inherited[number] else panic("a template is known before its members"))[..]
  } else {
    []
  }

  Exceptions { excluded, direct } = exceptions(used, inherited)
  add_excluded(edit @heirs, excluded, domain)
  add_direct(edit @direct, direct, domain)
}

// Adds a domain that uses all that its template stands for, and some other servers.
pub inline fn Links.add_heir(edit self, domain: Size, template: Size, others: [ServerId]) {
  require domain >= @end, @knows(template)
  claim every server: ServerId {
    @lists(server, domain) == (@stands_for(template, server) or others.has(server))
  }

  claim @only_adds(old self, domain)

  @end = domain + 1
  @members[template].add(domain)
  add_direct(edit @direct, others, domain)
}

// No other domain's servers have changed, and nor have any template's.
spec fn Links.only_adds(self, before: Links, domain: Int) -> Bool {
  @inherited == before.inherited and every server: ServerId {
    every other: Int {
      other == domain or @lists(server, other) == before.lists(server, other)
    }
  }
}

inline fn add_excluded(edit heirs: Map<ServerId, Heirs>, servers: [ServerId], domain: Size) {
  claim every server: ServerId {
    every other: Int {
      is_excluded(heirs, server, other)
        == (is_excluded(old heirs, server, other) or (other == domain and servers.has(server)))
    }
  }

  claim every server: ServerId {
    templates_for(heirs, server) == templates_for(old heirs, server)
  }

  for server in servers { heirs[server].excluded.add(domain) }
}

inline fn add_direct(edit direct: List<Postings>, servers: [ServerId], domain: Size) {
  claim every server: ServerId {
    every other: Int {
      is_direct(direct, server, other)
        == (is_direct(old direct, server, other) or (other == domain and servers.has(server)))
    }
  }

  for server in servers {
    while direct.size <= server { direct.push(Postings.new()) }
    direct[server].add(domain)
  }
}

inline fn sort_distinct(edit servers: List<ServerId>) {
  claim every server: ServerId { servers.has(server) == (old servers).has(server) }

  servers.sort()
  servers.dedup()
}

// Whether a server's entry has the domain, given every template's lists of members.
pub spec fn entry_lists(entry: [u8], members: Packed, domain: Int) -> Bool {
  decreases entry.size

  if entry.is_empty() { return false }
  Section { templates, excluded, direct, rest } = first_section(entry)
  is_member = any list in numbers_in(templates) { numbers_in(members.at(list)).has(domain) }
  (is_member and not numbers_in(excluded).has(domain))
    or numbers_in(direct).has(domain)
    or entry_lists(rest, members, domain)
}

spec data Section { templates: [u8], excluded: [u8], direct: [u8], rest: [u8] }

spec fn first_section(entry: [u8]) -> Section {
  claim entry.is_empty() or result.rest.size < entry.size

  second = after_string(entry)
  third = after_string(second)
  Section {
    templates: first_string(entry),
    excluded: first_string(second),
    direct: first_string(third),
    rest: after_string(third),
  }
}

// Whether `members` has this range's lists, at their numbers.
pub spec fn Links.is_stored_in(self, members: Packed) -> Bool {
  every template, list in @members { members.at(@first_list + template) == list.bytes }
}

// Adds this range's section to a server's entry.
pub fn Links.put_section(self, server: ServerId, edit entry: List<u8>) {
  // The entry gains exactly the domains that are on the server's list here.
  claim if has_whole_sections(old entry) {
    has_whole_sections(entry) and every members: Packed {
      every domain: Int {
        if @is_stored_in(members) {
          entry_lists(entry, members, domain)
            == (entry_lists(old entry, members, domain) or @lists(server, domain))
        }
      }
    }
  }

  heirs = @heirs.get(server)
  templates = if heirs is some(own) { postings.encode(own.templates.sorted()) } else { List<u8>() }
  excluded = if heirs is some(own) { own.excluded.bytes[..] } else { [] }
  direct = if @direct.get(server) is some(list) { list.bytes[..] } else { [] }
  put_string(edit entry, templates)
  put_string(edit entry, excluded)
  put_string(edit entry, direct)

  spec section = section_bytes(templates, excluded, direct)
  prove entry == old entry + section
  prove every list: Int {
    numbers_in(templates).has(list) == @stands_for(list - @first_list, server)
  }

  proof section_reads_back(templates, excluded, direct, [])
  proof if has_whole_sections(old entry) { sections_stay_whole(old entry, section) }
  prove every members: Packed {
    every domain: Int {
      if @is_stored_in(members) and has_whole_sections(old entry) {
        entry_lists(entry, members, domain)
          == (entry_lists(old entry, members, domain) or @lists(server, domain))
      }
    }
  } by {
    sections_add_up(old entry, section, members, domain)
    prove entry_lists(section, members, domain) == @lists(server, domain)
  }
}

data Exceptions { excluded: List<ServerId>, direct: List<ServerId> }

// How the servers that a domain uses differ from those that its template stands for.
// allow(slow-guard): the merge goes through both lists anyway.
fn exceptions(used: [ServerId], inherited: [ServerId]) -> Exceptions {
  require used.is_sorted(), inherited.is_sorted()

  // A server that the domain has overridden is excluded, and isn't listed some other way.
  claim every server in inherited {
    if not used.has(server) {
      result.excluded.has(server) and not result.direct.has(server)
    }
  }

  // Read as `add_listed` reads them, the lists give exactly the servers that it uses.
  claim every server: ServerId {
    used.has(server)
      == (result.direct.has(server) or (inherited.has(server) and not result.excluded.has(server)))
  }

  Exceptions { excluded: without(inherited, used), direct: without(used, inherited) }
}

fn without(servers: [ServerId], others: [ServerId]) -> List<ServerId> {
  proved require servers.is_sorted(), others.is_sorted()
  claim result == servers.filter(server => not others.has(server))

  var left = List<ServerId>(), at = 0
  for done, server in servers {
    invariant left == servers[..done].filter(one => not others.has(one))
    invariant at == 0 or (done > 0 and others[at - 1] < servers[done - 1])

    while at < others.size and others[at] < server {
      invariant at == 0 or others[at - 1] < server

      at += 1
    }

    if at == others.size or others[at] != server { left.push(server) }
  }

  left
}

// Adds the domains of a server's entry to `found`.
pub fn add_users(take entry: Reader, members: Packed, edit found: DomainSet) {
  // Exactly the entry's domains are added, and none that was found earlier is lost.
  claim every domain: Size {
    found.has(domain) == ((old found).has(domain) or entry_lists(entry.left(), members, domain))
  }

  spec whole = entry.left()
  var room = List<Size>(), excluded = DomainSet.new()
  nobody = DomainSet.new()
  while not entry.is_at_end() {
    invariant every domain: Size {
      (found.has(domain) or entry_lists(entry.left(), members, domain))
        == ((old found).has(domain) or entry_lists(whole, members, domain))
    }

    templates = postings.decode(entry.string())
    excluded.clear()
    add_stored(entry.string(), nobody, edit excluded, edit room)
    add_members(templates, members, excluded, edit found, edit room)
    add_stored(entry.string(), nobody, edit found, edit room)
  }
}

inline fn add_members(
  lists: [Size],
  members: Packed,
  excluded: DomainSet,
  edit found: DomainSet,
  edit room: List<Size>,
) {
  claim every domain: Size {
    found.has(domain)
      == ((old found).has(domain)
        or (not excluded.has(domain)
          and any list in lists { numbers_in(members.at(list)).has(domain) }))
  }

  for list in lists {
    add_stored(members.item(list), excluded, edit found, edit room)
  }
}

inline fn add_stored(
  list: [u8],
  excluded: DomainSet,
  edit found: DomainSet,
  edit room: List<Size>,
) {
  claim every domain: Size {
    found.has(domain)
      == ((old found).has(domain) or (numbers_in(list).has(domain) and not excluded.has(domain)))
  }

  count = postings.decode_into(Reader(list), edit room)
  add_listed(room[..count], excluded, edit found)
}

inline fn add_listed(listed: [Size], excluded: DomainSet, edit found: DomainSet) {
  // Exactly the listed domains that aren't excluded are added, and none that was found earlier is
  // lost.
  claim every domain: Size {
    found.has(domain)
      == ((old found).has(domain) or (listed.has(domain) and not excluded.has(domain)))
  }

  // Starting from the end, the set only has to grow once.
  for domain in reverse listed {
    if not excluded.has(domain) { found.add(domain) }
  }
}
