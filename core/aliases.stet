// The hosted names that lead to a server. If ns1.host.net has an A record, then retiring that
// address hurts everyone who uses ns1.host.net, though their own records never mention it.
//
// Only the names that some other domain depends on are kept, and there are few of those.
import parallel
import ./backlinks { ServerId }
import ./domain_set { DomainSet }
import ./hash
import ./interner { Id, Interner }
import ./names
import ./packed { Packed }
import ./postings { Postings }
import ./record { Record }
import ./server_index { ServerIndex }
import ./servers
import ./wire { Reader, text }
import ./zone_table { Zone, ZoneTable }

// How many hosts are resolved by one pass of a parallel loop.
pub const batch_size = 1024

// For each of an index's servers, this lists those that resolve to it in one step.
pub data Aliases { by_target: Packed }

// The index gains the servers that are only met on the way.
pub fn Aliases.new(table: ZoneTable, edit index: ServerIndex) -> Aliases {
  claim index.lists_as(old index)

  var trees = Map<Text, Tree>(), steps = List<Step>(), done = 0
  while done < index.servers.count() {
    first = done
    done = index.servers.count()
    batches = parallel.filled_by((done - first).ceil_div(batch_size), number => {
      start = first + number * batch_size
      resolve_quickly(start, min(start + batch_size, done), table, index)
    })

    for batch in batches {
      for at, host in batch.hosts {
        steps.push(Step { host, target: index.id_of(text(batch.targets.item(at))) })
      }

      for host in batch.unresolved {
        name = copy text(index.servers.string(host))
        zone = table.closest(name) else panic("an unresolved host is in a zone")
        tree = trees.get_or_insert_by(zone.domain, () => Tree(table, zone))
        tree.add_steps(host, name, edit index, edit steps)
      }
    }
  }

  Aliases { by_target: lists_of(steps, index.servers.count()) }
}

data Step { host: ServerId, target: ServerId }

fn lists_of(take steps: List<Step>, server_count: Size) -> Packed {
  steps.sort_by_int(step => step.host)
  steps.sort_by_int(step => step.target)
  var lists = Packed.new(), at = 0
  for target in 0..server_count {
    var hosts = Postings.new()
    while steps.get(at) is some(step) and step.target == target {
      hosts.add(step.host)
      at += 1
    }

    lists.push(hosts.bytes)
  }

  lists
}

// Each of `hosts` resolves to the target beside it. The unresolved ones need their zone's Tree.
type Batch {
  hosts: List<ServerId> = [],
  targets: Packed = Packed.new(),
  unresolved: List<ServerId> = [],
}

// An indexed zone can answer for a host by itself, unless a wildcard may come into it.
fn resolve_quickly(start: Int, end: Int, table: ZoneTable, index: ServerIndex) -> Batch {
  var batch = Batch {}
  for id in start..end {
    host = text(index.servers.string(id))
    zone = table.closest(host) else continue
    name_index = table.name_index(zone) else {
      batch.unresolved.push(ServerId(id))
      continue
    }

    records = table.records_of(host, zone)
    if records.is_empty() and name_index.has_wildcard { batch.unresolved.push(ServerId(id)) }
    for record in records {
      each_target(record, zone.domain, target => {
        batch.hosts.push(ServerId(id))
        batch.targets.push(target)
      })
    }
  }

  batch
}

// Visits what a record makes its name resolve to.
fn each_target(record: Record, domain: Str, visit: fn(Str)) {
  if servers.role_of(record.kind) is some(:address | :alias) {
    for target in servers.in_record(record, domain) { visit(target) }
  }
}

// The positions of the domains that use a canonical server, or a name that leads to it.
pub fn Aliases.affected(self, server: Str, table: ZoneTable, index: ServerIndex) -> DomainSet {
  var found = index.users(server, table), reached = Set<Size>(), done = 0
  reached.add(index.find(server) else return found)
  while done < reached.size {
    hosts = postings.decode(@by_target.item(reached.key_at(done)))
    done += 1

    // The domain that answers for each host points at the last one, so it's been found already.
    for host in hosts { index.entries.prefetch(host) }
    for host in hosts {
      if reached.add(host) { index.add_listed_users(host, edit found) }
    }
  }

  found
}

// Every name that exists in one zone, with the addresses and hosts that it resolves to. A name
// exists if it has a record, or if a name under it does. Each is kept as its parent's id and its
// own first label, so that a name takes room in step with its size.
type Tree { domain: Text, labels: Interner, targets: List<List<Text>> }

// The id of the domain's own name, which has no parent.
const apex: Id = 0

fn Tree.new(table: ZoneTable, zone: Zone) -> Tree {
  var labels = Interner.new(), targets: List<List<Text>> = [[]], owner = "", key = List<u8>()
  _ = labels.add_unsought([])
  for record in table.records(zone) {
    names.complete(record.name, zone.domain, edit owner)
    if not names.is_within(owner, zone.domain) { continue }
    var at = apex, rest = owner[..owner.size - zone.domain.size]
    while not rest.is_empty() {
      set_key(at, last_label(edit rest), edit key)
      at = labels.intern(key, hash.of(key))
    }

    targets.grow_to(labels.count(), [])
    each_target(record, zone.domain, target => targets[at].push(target))
  }

  Tree { domain: zone.domain, labels, targets }
}

// Takes the last of some labels, which each have a dot after them.
inline fn last_label(edit labels: Str) -> Str {
  start = (labels[..labels.size - 1].find_last('.') else -1) + 1
  label = labels[start..labels.size - 1]
  labels = labels[..start]
  label
}

inline fn set_key(parent: Id, label: Str, edit key: List<u8>) {
  key.clear()
  key.put_le32(parent)
  key.extend(label)
}

fn Tree.child(self, parent: Id, label: Str) -> Id? {
  var key = List<u8>()
  set_key(parent, label, edit key)
  @labels.find(key, hash.of(key))
}

// The name that answers for a host, and whether that's a wildcard. As in DNS, a name that doesn't
// exist is answered by the wildcard under the closest one that does.
fn Tree.answering(self, host: Str) -> (Id, Bool)? {
  var at = apex, rest = host[..host.size - @domain.size]
  while not rest.is_empty() {
    at = @child(at, last_label(edit rest)) else return (try @child(at, "*"), true)
  }

  (at, false)
}

fn Tree.add_steps(
  self,
  host: ServerId,
  name: Str,
  edit index: ServerIndex,
  edit steps: List<Step>,
) {
  claim index.lists_as(old index)

  (at, is_wildcard) = @answering(name) else return
  var source = host
  if is_wildcard {
    // Hosts reach a wildcard's targets through a server that stands for it, so that those are only
    // kept once. It ends in capitals, so nobody can ask for it, and it's within no domain.
    count = index.servers.count()
    source = index.id_of("{@domain} {at} WILDCARD")
    steps.push(Step { host, target: source })
    if source < count { return }
  }

  for target in @targets[at] {
    steps.push(Step { host: source, target: index.id_of(target) })
  }
}
