// Finds the domains that use a server.
//
// Nearly every domain has hosts of its own, such as mail.example.com, and listing those would take
// more room than all the rows. So a domain's use of a host that it answers for isn't listed, and is
// read from that one domain's row instead.
import bitset { BitSet }
import ./backlinks { ServerId, Uses }
import ./directory { Directory }
import ./names
import ./packed { Packed }
import ./record { View }
import ./servers
import ./wire { Reader }
import ./zone_table { Zone, ZoneTable }

// `entries` maps a server's canonical spelling to its entry. See backlinks.stet.
pub data ServerIndex { entries: Directory, members: Packed }

pub fn ServerIndex.new(table: ZoneTable) -> ServerIndex {
  var ids = Map<Text, ServerId>(), uses = Uses.new()
  table.each_zone(zone => {
    var used = List<ServerId>()
    each_server(table, zone, server => {
      is_own = names.is_within(server, zone.domain)
        and (not zone.is_parent or table.closest(server)?.domain == zone.domain)
      if not is_own { used.push(ids.get_or_insert(server, ServerId(ids.size))) }
    })

    uses.add(zone.template(), used)
  })

  links = uses.invert(table.shared.definitions.count(), ids.size)
  var entries = directory.Writer.new()
  for server in ids.entry_list().sorted_by(server => server.key[..]) {
    entries.add(server.key, links.entries.item(server.value))
  }

  ServerIndex { entries: entries.finish(), members: links.members }
}

pub fn ServerIndex.save(self, edit out: List<u8>) {
  @entries.save(edit out)
  @members.save(edit out)
}

pub fn ServerIndex.load(edit reader: Reader) -> ServerIndex {
  entries = Directory.load(edit reader)
  ServerIndex { entries, members: Packed.load(edit reader) }
}

fn each_server(table: ZoneTable, zone: Zone, visit: fn(Str)) {
  for record in table.records(zone) { servers.each_in(View.of(record), zone.domain, visit) }
}

// The positions of the domains that have a record which points at a canonical server.
pub fn ServerIndex.users(self, server: Str, table: ZoneTable) -> BitSet {
  var found = BitSet.new()
  @add_listed_users(server, edit found)
  if table.closest(server) is some(owner) {
    each_server(table, owner, used => if used == server {
      found.add(table.domains.position_of(owner.domain))
    })
  }

  found
}

// Leaves out the domain that answers for the server.
pub fn ServerIndex.add_listed_users(self, server: Str, edit found: BitSet) {
  if @entries.find(server) is some(entry) {
    backlinks.add_users(Reader(entry.value), @members, edit found)
  }
}
