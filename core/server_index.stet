// Finds the domains that use a server.
//
// Nearly every domain has hosts of its own, such as mail.example.com, and listing those would take
// more room than all the rows. So a domain's use of a host that it answers for needn't be listed,
// and is read from that one domain's row instead. Only an indexed zone lists them all.
import parallel
import ./backlinks { ServerId }
import ./domain_set { DomainSet }
import ./hash
import ./interner { Interner }
import ./packed { Packed }
import ./record { View }
import ./servers
import ./uses { Source }
import ./wire { Reader }
import ./zone_table { ZoneTable }

// The domains are cut into at most this many ranges, whose lists are made side by side.
pub const most_ranges = 8

// `servers` has each one's canonical spelling, and `entries` its entry. See backlinks.stet.
pub data ServerIndex { servers: Interner, entries: Packed, members: Packed }

// One range's part of a server's entry.
data Section { server: ServerId, range: u32, own_id: ServerId }

pub fn ServerIndex.new(source: Source) -> ServerIndex {
  runs = source.listed.runs.size
  count = min(runs, most_ranges)
  ranges = parallel.filled_by(count, range => {
    first_list = range * source.shared.definitions.count()
    uses.in_runs(source, range * runs / count, (range + 1) * runs / count, first_list)
  })

  var ids = Interner.new(), sections = List<Section>(), members = Packed.new()
  for range, found in ranges {
    for list in found.links.members { members.push(list.bytes) }
    keys = List.filled_by(found.servers.count(), own_id => hash.of(found.servers.string(own_id)))
    for own_id in 0..found.servers.count() {
      if keys.get(own_id + 8) is some(later) { ids.prefetch(later) }
      server = ids.intern(found.servers.string(own_id), keys[own_id])
      sections.push(Section { server, range: u32(range), own_id: ServerId(own_id) })
    }
  }

  sections.sort_by_int(section => section.server)
  var entries = Packed.new(), entry = List<u8>()
  for index, section in sections {
    ranges[section.range].links.put_section(section.own_id, edit entry)
    if sections.get(index + 1)?.server != section.server {
      entries.push(entry)
      entry.clear()
    }
  }

  ServerIndex { servers: ids, entries, members }
}

pub fn ServerIndex.save(self, edit out: List<u8>) {
  @servers.strings.save(edit out)
  @entries.save(edit out)
  @members.save(edit out)
}

pub fn ServerIndex.load(edit reader: Reader) -> ServerIndex? {
  ids = Interner.of(try Packed.load(edit reader))
  entries = try Packed.load(edit reader)
  ServerIndex { servers: ids, entries, members: try Packed.load(edit reader) }
}

// The positions of the domains that have a record which points at a canonical server.
pub fn ServerIndex.users(self, server: Str, table: ZoneTable) -> DomainSet {
  var found = DomainSet.new()
  if @find(server) is some(id) { @add_listed_users(id, edit found) }
  if table.closest(server) is some(owner) and table.name_index(owner) is none {
    var is_used = false
    for record in table.records(owner) {
      servers.each_in(View.of(record), owner.domain, used => if used == server { is_used = true })
    }

    if is_used { found.add(table.domains.position_of(owner.domain)) }
  }

  found
}

// May leave out the domain that answers for the server.
pub inline fn ServerIndex.add_listed_users(self, server: Size, edit found: DomainSet) {
  backlinks.add_users(Reader(@entries.item(server)), @members, edit found)
}

pub fn ServerIndex.find(self, server: Str) -> ServerId? { @servers.find(server, hash.of(server)) }

// A new server has no listed users.
pub fn ServerIndex.id_of(edit self, server: Str) -> ServerId {
  id = @servers.intern(server, hash.of(server))
  if id == @entries.count() { @entries.push([]) }
  id
}
