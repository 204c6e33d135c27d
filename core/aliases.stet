// The hosted names that lead to a server. If ns1.host.net has an A record, then retiring that
// address hurts everyone who uses ns1.host.net, though their own records never mention it.
//
// Only the names that some other domain depends on are kept, and there are few of those.
import bitset { BitSet }
import ./directory { Directory }
import ./names
import ./record { View }
import ./server_index { ServerIndex }
import ./servers
import ./wire { Reader, put_string, text }
import ./zone_table { Zone, ZoneTable }

// Maps a server to the names that resolve to it in one step, as a string each.
pub data Aliases { by_target: Directory }

pub fn Aliases.new(table: ZoneTable, index: ServerIndex) -> Aliases {
  var hosts = Set<Text>()
  for id in 0..index.servers.count() {
    server = text(index.servers.string(id))
    if table.closest(server) is not none { hosts.add(server) }
  }

  var trees = Map<Text, Tree>(), by_target = Map<Text, List<u8>>(), done = 0
  while done < hosts.size {
    host = copy hosts.key_at(done)
    done += 1
    zone = table.closest(host) else continue
    for target in trees.get_or_insert_by(zone.domain, () => Tree(table, zone)).resolve(host) {
      put_string(edit by_target.get_or_insert(target, []), host)
      hosts.add(target)
    }
  }

  var writer = directory.Writer.new()
  for one in by_target.entry_list().sorted_by(one => one.key[..]) { writer.add(one.key, one.value) }
  Aliases { by_target: writer.finish() }
}

// The positions of the domains that use a canonical server, or a name that leads to it.
pub fn Aliases.affected(self, server: Str, table: ZoneTable, index: ServerIndex) -> BitSet {
  var found = index.users(server, table), reached = Set<Str>(), done = 0
  reached.add(server)
  while done < reached.size {
    entry = @by_target.find(reached.key_at(done))
    done += 1
    var hosts = Reader(entry?.value else continue)
    while not hosts.is_at_end() {
      // The domain that answers for this host points at the last one, so it's been found already.
      host = text(hosts.string())
      if reached.add(host) { index.add_listed_users(host, edit found) }
    }
  }

  found
}

// Every name that exists in one zone, with the addresses and hosts that it resolves to. A name
// exists if it has a record, or if a name under it does.
type Tree { targets: Map<Text, List<Text>> }

fn Tree.new(table: ZoneTable, zone: Zone) -> Tree {
  var targets = Map<Text, List<Text>>(), owner = ""
  targets.put(zone.domain, [])
  for record in table.records(zone) {
    names.complete(record.name, zone.domain, edit owner)
    if not names.is_within(owner, zone.domain) { continue }
    var name = owner[..]
    while not targets.has(name) {
      targets.put(name, [])
      name = names.parent(name) else panic("the domain is above each of its names")
    }

    if servers.role_of(record.kind) is some(:address | :alias) {
      servers.each_in(View.of(record), zone.domain, target => targets[owner].push(target))
    }
  }

  Tree { targets }
}

// As in DNS, a name that doesn't exist is answered by the wildcard under the closest one that does.
fn Tree.resolve(self, host: Str) -> [Text] {
  from self

  var closest = host
  while not @targets.has(closest) {
    closest = names.parent(closest) else panic("the domain is above each of its names")
  }

  if @targets.get(if closest == host { host } else { "*.{closest}" }) is some(found) {
    found
  } else {
    []
  }
}
