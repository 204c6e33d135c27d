// What a server resolves to in one step. Lists and reports both ask here, so they agree.
//
// A caller finds the server's zone and tries `by_index`. If that can't answer, it passes the zone's
// Tree to `by_tree`. A tree is slow to make, so each caller keeps them in the way that suits it.
import ./name_tree { Tree }
import ./servers { Pointee }
import ./shared { Shared }
import ./zone_table { Zone, ZoneTable }

// The host resolves to the target by one record, or the target stands for the wildcard that answers
// for it. Both are servers' numbers.
pub data Step { host: u32, target: u32 }

// The zone whose records say what a canonical server or a wildcard's stand-in resolves to. An
// address has none, even if it's spelled like a name in one.
pub inline fn zone_of(server: Str, table: ZoneTable) -> Zone? {
  if name_tree.wildcard_of(server) is some((domain, _)) {
    return table.find(domain) else panic("a wildcard is in a zone")
  }

  zone = try table.closest(server)
  if servers.is_address_within(server, zone.domain) { none } else { zone }
}

// An indexed zone can answer for a host by itself, unless a wildcard may come into it.
pub inline fn by_index(host: Str, zone: Zone, table: ZoneTable) -> List<Pointee>? {
  index = try table.name_index(zone)
  if name_tree.is_stand_in(host) { return none }
  records = table.records_of(host, zone)
  if records.is_empty() and index.has_wildcard { return none }
  records.flat_map(record => {
    role = servers.followed_role(record.kind) else return []
    servers.in_value(role, record.value, zone.domain)
  })
}

// A host that a wildcard answers for resolves to its stand-in, and that to the wildcard's targets.
pub fn by_tree(host: Str, zone: Zone, tree: Tree, shared: Shared) -> List<Pointee> {
  if name_tree.wildcard_of(host) is some((_, wildcard)) {
    return tree.pointees(wildcard, zone, shared)
  }

  (name, is_wildcard) = tree.answering(host, zone) else return []
  if is_wildcard {
    return [Pointee { server: name_tree.stand_in(name, zone), is_usable: true }]
  }

  tree.pointees(name, zone, shared)
}
