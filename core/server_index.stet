// Finds the domains that use a server.
//
// Nearly every domain has hosts of its own, such as mail.example.com, and listing those would take
// more room than all the rows. So a domain's use of a host that it answers for needn't be listed,
// and is read from that one domain's row instead. Only an indexed zone lists them all.
import parallel
import ./backlinks { ServerId, entry_lists, has_whole_sections }
import ./domain_set { DomainSet }
import ./hash
import ./interner { Interner }
import ./packed { Packed }
import ./pointing
import ./postings { Postings }
import ./uses { Source, Uses }
import ./wire { Reader }
import ./zone_table { ZoneTable }

part proofs/server_index

// The domains are cut into at most this many ranges, whose lists are made side by side.
pub const most_ranges = 8

// `servers` has each one's canonical spelling, and `entries` its entry. See backlinks.stet.
pub type ServerIndex {
  pub readonly servers: Interner,
  pub readonly entries: Packed,
  members: Packed,
}
  claim @entries.count() == @servers.count()

// Whether the domain at a position is in the entry of a server with this spelling.
pub spec fn ServerIndex.lists(self, server: [u8], domain: Int) -> Bool {
  any id in 0..@servers.count() { @servers.names(id, server) and @entry_has(id, domain) }
}

// Whether every server has the same domains in both.
pub spec fn ServerIndex.lists_as(self, other: ServerIndex) -> Bool {
  every server: List<u8> {
    every domain: Int { @lists(server, domain) == other.lists(server, domain) }
  }
}

pub spec fn ServerIndex.entry_has(self, id: Int, domain: Int) -> Bool {
  entry_lists(@entries.at(id), @members, domain)
}

// One range's part of a server's entry.
data Section { server: ServerId, range: u32, own_id: ServerId }

pub fn ServerIndex.new(source: Source) -> ServerIndex {
  runs = source.listed.runs.size
  count = min(runs, most_ranges)
  ranges = parallel.filled_by(count, range => {
    first_list = range * source.shared.definitions.count()
    uses.in_runs(source, range * runs / count, (range + 1) * runs / count, first_list)
  })

  merged(ranges)
}

fn merged(ranges: [Uses]) -> ServerIndex {
  // A domain is listed for a server if it's listed in one of the ranges, and not otherwise.
  claim every server: List<u8> {
    every domain: Int {
      result.lists(server, domain) == any range in ranges { range.lists(server, domain) }
    }
  }

  members = members_of(ranges)
  var (ids, sections) = sections_of(ranges)
  sections.sort_by_int(section => section.server)
  entries = entries_of(sections, ids.count(), ranges)
  index = ServerIndex { servers: ids, entries, members }
  prove every server: List<u8> {
    every domain: Int {
      every range in 0..ranges.size {
        if ranges[range].lists(server, domain) { index.lists(server, domain) }
      }
    }
  } by {
    listing_is_kept(index, sections, ranges, range, server, domain)
  }

  index
}

fn members_of(ranges: [Uses]) -> Packed {
  claim every range in ranges { range.links.is_stored_in(result) }

  var members = Packed.new()
  for done, range in ranges {
    invariant every earlier in ranges[..done] {
      earlier.links.is_stored_in(members)
        and earlier.links.first_list + earlier.links.members.size <= members.count()
    }

    if range.links.first_list != members.count() { panic("the ranges number their lists in turn") }
    push_lists(range.links.members, edit members)
  }

  members
}

inline fn push_lists(lists: [Postings], edit members: Packed) {
  claim members.count() == old members.count() + lists.size
  claim members.extends(old members)
  claim every index, list in lists { members.at(old members.count() + index) == list.bytes }

  for list in lists { members.push(list.bytes) }
}

// Numbers the servers of all the ranges, and gives each a section for each range that has it.
fn sections_of(ranges: [Uses]) -> (Interner, List<Section>) {
  claim every section in result.1 { is_named(section, result.0, ranges) }
  claim every range in 0..ranges.size {
    has_sections(result.1, range, ranges[range].servers.count())
  }

  var ids = Interner.new(), sections = List<Section>()
  for range, found in ranges {
    keys = List.filled_by(found.servers.count(), own_id => hash.of(found.servers.string(own_id)))
    for own_id in 0..found.servers.count() {
      invariant every section in sections { is_named(section, ids, ranges) }
      invariant every done in 0..range {
        has_sections(sections, done, ranges[done].servers.count())
      }

      invariant has_sections(sections, range, own_id)

      if keys.get(own_id + 8) is some(later) { ids.prefetch(later) }
      server = ids.intern(found.servers.string(own_id), keys[own_id])
      sections.push(Section { server, range: u32(range), own_id: ServerId(own_id) })
    }
  }

  (ids, sections)
}

fn entries_of(sections: [Section], server_count: Size, ranges: [Uses]) -> Packed {
  proved require is_by_server(sections)
  claim result.count() == server_count
  claim every server in 0..server_count { is_entry(result.at(server), server, sections, ranges) }

  var entries = Packed.new(), entry = List<u8>(), at = 0
  for server in 0..server_count {
    invariant entries.count() == server and 0 <= at <= sections.size

    entry.clear()
    while sections.get(at) is some(section) and section.server == server {
      invariant every index, one in sections {
        if index < at { one.server <= server } else { one.server >= server }
      }

      invariant has_whole_sections(entry) and is_entry(entry, server, sections[..at], ranges)

      ranges[section.range].links.put_section(section.own_id, edit entry)
      at += 1
    }

    entries.push(entry)
  }

  entries
}

pub fn ServerIndex.save(self, edit out: List<u8>) {
  @servers.strings.save(edit out)
  @entries.save(edit out)
  @members.save(edit out)
}

pub fn ServerIndex.load(edit reader: Reader) -> ServerIndex? {
  ids = Interner.of(try Packed.load(edit reader))
  entries = try Packed.load(edit reader)
  if entries.count() != ids.count() { return none }
  ServerIndex { servers: ids, entries, members: try Packed.load(edit reader) }
}

// The positions of the domains that have a record which points at a canonical server.
pub fn ServerIndex.users(self, server: Str, table: ZoneTable) -> DomainSet {
  claim every position: Size {
    if result.has(position) {
      @lists(server, position)
        or (unlisted_user(server, table) is some(owner)
          and table.domains.name_at(position) == owner)
    }
  }

  claim if @find(server) is some(id) {
    every position: Size {
      if @entry_has(id, position) { result.has(position) }
    }
  }

  var found = DomainSet.new()
  if @find(server) is some(id) { @add_listed_users(id, edit found) }
  if unlisted_user(server, table) is some(owner) { found.add(table.domains.position_of(owner)) }
  found
}

// The domain that answers for a server, if it has a record that points there and isn't indexed.
pub fn unlisted_user(server: Str, table: ZoneTable) -> Str? {
  from server, table
  claim if result is some(domain) {
    table.closest(server) is some(owner)
      and owner.domain == domain
      and pointing.has_pointer(owner, server, table.shared)
  }

  owner = try table.closest(server)
  if table.name_index(owner) is not none { return none }
  if pointing.is_user(owner, server, table.shared) { owner.domain } else { none }
}

// May leave out the domain that answers for the server.
pub inline fn ServerIndex.add_listed_users(self, server: Size, edit found: DomainSet) {
  backlinks.add_users(Reader(@entries.item(server)), @members, edit found)
}

pub fn ServerIndex.find(self, server: Str) -> ServerId? { @servers.find(server, hash.of(server)) }

// A new server has no listed users.
pub fn ServerIndex.id_of(edit self, server: Str) -> ServerId {
  claim @lists_as(old self)

  id = @servers.intern(server, hash.of(server))
  if id == @entries.count() { @entries.push([]) }
  id
}
