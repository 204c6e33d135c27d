// Finds what a host resolves to in its zone, wildcards included, without rebuilding the zone.
import ./dictionary { Token }
import ./hash
import ./interner { Id, Interner }
import ./names
import ./owners
import ./pointing
import ./servers { Pointee, Role }
import ./shared { Shared }
import ./wire { text }
import ./zone_table { Zone }

// Every name that exists in one zone, with the records that retiring follows. A name exists if it
// has a record, or if a name under it does. Each is kept as its parent's id and its own first
// label, so that a name takes room in step with its size.
pub type Tree { pub readonly record_count: Size, labels: Interner, followed: List<Followed> }

// A record that makes a name resolve to its value. They're kept in the order of their names.
data Followed { name: Id, role: Role, value: Token }

// The id of the domain's own name, which has no parent.
const apex: Id = 0

pub fn Tree.new(zone: Zone, shared: Shared) -> Tree {
  var labels = Interner.new(), followed = List<Followed>(), owner = "", key = List<u8>()
  _ = labels.add_unsought([])
  records = shared.kept_in(zone.row)
  for one in records {
    head = shared.head(one.head, zone.row)
    owners.full_name(head.name, zone.domain, edit owner)
    if not names.is_within(owner, zone.domain) { continue }
    var at = apex, rest = owner[..owner.size - zone.domain.size]
    while not rest.is_empty() {
      set_key(at, last_label(edit rest), edit key)
      at = labels.intern(key, hash.of(key))
    }

    if servers.followed_role(text(head.kind)) is some(role) {
      followed.push(Followed { name: at, role, value: one.value })
    }
  }

  followed.sort_by_int(one => one.name)
  Tree { record_count: records.size, labels, followed }
}

// Takes the last of some labels, which each have a dot after them.
inline fn last_label(edit labels: Str) -> Str {
  start = (labels[..labels.size - 1].find_last('.') else -1) + 1
  label = labels[start..labels.size - 1]
  labels = labels[..start]
  label
}

inline fn set_key(parent: Id, label: Str, edit key: List<u8>) {
  key.clear()
  key.put_le32(parent)
  key.extend(label)
}

fn Tree.child(self, parent: Id, label: Str) -> Id? {
  var key = List<u8>()
  set_key(parent, label, edit key)
  @labels.find(key, hash.of(key))
}

// The name that answers for a host, and whether that's a wildcard. As in DNS, a name that doesn't
// exist is answered by the wildcard under the closest one that does.
pub fn Tree.answering(self, host: Str, zone: Zone) -> (Id, Bool)? {
  var at = apex, rest = host[..host.size - zone.domain.size]
  while not rest.is_empty() {
    at = @child(at, last_label(edit rest)) else return (try @child(at, "*"), true)
  }

  (at, false)
}

// What a name's records make it resolve to.
pub fn Tree.pointees(self, name: Id, zone: Zone, shared: Shared) -> List<Pointee> {
  start = @followed.partition_point(one => one.name < name)
  end = @followed.partition_point(one => one.name <= name)
  @followed[start..end].flat_map(one => pointing.in_value(one.role, one.value, zone, shared))
}

// Hosts reach a wildcard's targets through a server that stands for it, so that those are only kept
// once. It ends in capitals, so nobody can ask for it, and it's within no domain.
// Stand-ins are saved, so the way that a tree numbers its names is part of the saved layout.
pub fn stand_in(wildcard: Id, zone: Zone) -> Text { "{zone.domain} {wildcard}{stand_in_ending}" }

const stand_in_ending = " WILDCARD"

pub fn is_stand_in(server: Str) -> Bool { server.ends_with(stand_in_ending) }

// The domain and the wildcard that a server stands for, if it's a stand-in.
pub fn wildcard_of(server: Str) -> (Str, Id)? {
  (domain, number) = (try server.strip_suffix(stand_in_ending)).cut_last(' ')
  (domain, Id((number else "").to_int() else panic("a stand-in has a number")))
}
