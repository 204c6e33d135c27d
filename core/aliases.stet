// The hosted names that lead to a server. If ns1.host.net has an A record, then retiring that
// address hurts everyone who uses ns1.host.net, though their own records never mention it.
//
// Only the names that some other domain depends on are kept, and there are few of those.
import parallel
import ./backlinks { ServerId }
import ./domain_set { DomainSet }
import ./name_tree { Tree }
import ./packed { Packed }
import ./postings { Postings }
import ./resolving { Step }
import ./server_index { ServerIndex }
import ./shared { Shared }
import ./wire { Reader, text }
import ./zone_table { Zone, ZoneTable }

// How many hosts are resolved by one pass of a parallel loop.
pub const batch_size = 1024

// For each of an index's servers, this lists those that resolve to it in one step.
pub data Aliases { by_target: Packed }

// The index gains the servers that are only met on the way, and those are resolved in their turn.
pub fn Aliases.new(table: ZoneTable, edit index: ServerIndex) -> Aliases {
  claim index.lists_as(old index)

  var trees = Map<Text, Tree>(), steps = List<Step>(), done = 0
  while done < index.servers.count() {
    first = done
    done = index.servers.count()
    batches = parallel.filled_by((done - first).ceil_div(batch_size), number => {
      start = first + number * batch_size
      resolve_batch(start, min(start + batch_size, done), table, index)
    })

    for batch in batches {
      for at, host in batch.hosts {
        steps.push(Step { host, target: index.id_of(text(batch.targets.item(at))) })
      }

      for host in batch.unresolved {
        name = copy text(index.servers.string(host))
        zone = resolving.zone_of(name, table) else panic("an unresolved host is in a zone")
        tree = trees.get_or_insert_by(zone.domain, () => Tree(zone, table.shared))
        add_steps_by_tree(host, zone, tree, table.shared, edit index, edit steps)
      }
    }
  }

  Aliases { by_target: lists_of(steps, index.servers.count()) }
}

fn lists_of(take steps: List<Step>, server_count: Size) -> Packed {
  steps.sort_by_int(step => step.host)
  steps.sort_by_int(step => step.target)
  var lists = Packed.new(), at = 0
  for target in 0..server_count {
    var hosts = Postings.new()
    while steps.get(at) is some(step) and step.target == target {
      hosts.add(step.host)
      at += 1
    }

    lists.push(hosts.bytes)
  }

  lists
}

// Each of `hosts` resolves to the target beside it. The unresolved ones need their zone's Tree.
type Batch {
  hosts: List<ServerId> = [],
  targets: Packed = Packed.new(),
  unresolved: List<ServerId> = [],
}

// Resolves the hosts that need no tree, which can be done side by side.
fn resolve_batch(start: Int, end: Int, table: ZoneTable, index: ServerIndex) -> Batch {
  var batch = Batch {}
  for id in start..end {
    host = text(index.servers.string(id))
    if name_tree.is_stand_in(host) { continue }
    zone = resolving.zone_of(host, table) else continue
    pointees = resolving.by_index(host, zone, table) else {
      batch.unresolved.push(ServerId(id))
      continue
    }

    for pointee in pointees {
      pointee.each_server(target => {
        batch.hosts.push(ServerId(id))
        batch.targets.push(target)
      })
    }
  }

  batch
}

// Resolves a host, and then its wildcard's stand-in if that's new, while the tree is at hand. So
// batches skip the stand-ins.
fn add_steps_by_tree(
  first: ServerId,
  zone: Zone,
  tree: Tree,
  shared: Shared,
  edit index: ServerIndex,
  edit steps: List<Step>,
) {
  claim index.lists_as(old index)

  var due = some(first)
  while due.take() is some(host) {
    pointees = resolving.by_tree(text(index.servers.string(host)), zone, tree, shared)
    for pointee in pointees {
      pointee.each_server(server => {
        new_id = index.servers.count()
        target = index.id_of(server)
        steps.push(Step { host, target })
        if target == new_id and name_tree.is_stand_in(server) { due = target }
      })
    }
  }
}

// The positions of the domains that use a canonical server, or a name that leads to it.
pub fn Aliases.affected(self, server: Str, table: ZoneTable, index: ServerIndex) -> DomainSet {
  var found = index.users(server, table), reached = Set<Size>(), done = 0
  reached.add(index.find(server) else return found)
  while done < reached.size {
    hosts = postings.decode(@by_target.item(reached.key_at(done)))
    done += 1

    // The domain that answers for each host points at the last one, so it's been found already.
    for host in hosts { index.entries.prefetch(host) }
    for host in hosts {
      if reached.add(host) { index.add_listed_users(host, edit found) }
    }
  }

  found
}
