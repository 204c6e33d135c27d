// Goes through some of the domains' rows, and notes which servers each domain uses.
//
// Most values are in the dictionary, and point at the same servers whoever has them. Those are
// worked out once. And a domain that keeps all of its template's lines is only read where they have
// blanks.
import ./backlinks { Links, ServerId }
import ./dictionary { Token }
import ./hash
import ./interner { Interner }
import ./listing { Listing }
import ./names
import ./rows
import ./servers { Role }
import ./shared { Shared }
import ./values
import ./walking { Kept, walk }
import ./wire { Reader, text }
import ./zone_table { Zone }

// How many of the dictionary's values, from the commonest down, have their servers remembered.
pub const remembered_values = 1 << 16

// `indexed` has the domains whose zones are indexed, and `children` those that are under another.
pub data Source {
  listed: Listing,
  shared: read Shared,
  indexed: read Interner,
  children: read Interner,
}

// The ids in `links` are those of `servers`.
pub data Uses { servers: Interner, links: Links }

// Whether the domain is on the list of a server with this spelling.
pub spec fn Uses.lists(self, server: [u8], domain: Int) -> Bool {
  any id: ServerId { @servers.names(id, server) and @links.lists(id, domain) }
}

// The uses of the domains in some runs. `first_list` is the number for template 0's list of
// members.
pub fn in_runs(source: Source, first: Int, end: Int, first_list: Size) -> Uses {
  template_count = source.shared.definitions.count()
  var finder = Finder(source.shared), links = Links.new(first_list, template_count)
  var unsettled = List.filled(template_count, List<u8>()), used = List<ServerId>()
  var found = List<Kept>()
  for run in first..end {
    source.listed.each_in(run, (position, entry) => {
      zone = Zone { domain: text(entry.domain), is_parent: entry.is_parent, row: entry.row }
      template = zone.template()
      if template is some(number) and not links.knows(number) {
        used.clear()
        unsettled[number] = finder.add_fixed(number, edit used)
        links.stand_for(number, used)
      }

      used.clear()
      is_indexed = template is none and source.indexed.has(zone.domain)
      if is_indexed or zone.is_parent or not servers.is_ordinary(zone.domain) {
        // It would take long to look for one of an indexed zone's own hosts among its records.
        finder.add_plainly(
          zone,
          server => is_indexed or not is_own(server, zone, source.children),
          edit used,
        )
        links.add(position, template, edit used)
      } else if template is some(number) and not rows.has_jumps(Reader(zone.row)) {
        walk(Reader(zone.row), source.shared.definitions, :marked(unsettled[number]), edit found)
        finder.add_in_records(found, zone, edit used)
        links.add_heir(position, number, used)
      } else {
        walk(Reader(zone.row), source.shared.definitions, :every_line, edit found)
        finder.add_in_records(found, zone, edit used)
        links.add(position, template, edit used)
      }
    })
  }

  Uses { servers: finder.ids, links }
}

// Whether the zone is the one that answers for a host.
fn is_own(host: Str, zone: Zone, children: Interner) -> Bool {
  if not names.is_within(host, zone.domain) { return false }
  var name = host
  while zone.is_parent and name.size > zone.domain.size {
    if children.has(name) { return false }
    name = names.parent(name) else panic("the domain is above each of its names")
  }

  true
}

// What a value points at, apart from hosts that are within its domain. If there are several, this
// has their position in the Finder's `lists`.
type Targets = not_yet_known | nothing | one(ServerId) | several(u32) | vary_by_domain

type Finder {
  shared: read Shared,
  // The role of each of the dictionary's heads.
  roles: List<Role?>,
  // For each role, the targets of each value that's remembered.
  memo: List<Targets>,
  value_count: Size,
  lists: List<List<ServerId>> = [],
  ids: Interner = Interner.new(),
}

fn Finder.new(shared: Shared) -> Finder {
  roles =
    List.filled_by(shared.heads.strings.count(), head => role_of(Token.of_number(head), [], shared))
  value_count = min(shared.values.strings.count(), remembered_values)
  memo = List.filled(Role.all.size * value_count, Targets.not_yet_known)
  Finder { shared, roles, memo, value_count }
}

fn role_of(head: Token, row: [u8], shared: Shared) -> Role? {
  servers.role_of(text(shared.head(head, row).kind))
}

// Adds the servers of a template's fixed values, and returns a bit for each line that may have
// others.
fn Finder.add_fixed(edit self, template: Size, edit used: List<ServerId>) -> List<u8> {
  lines = @shared.lines(template)
  var bits = List.filled(lines.size / 8 + 8, u8(0))
  for line, (head, value) in lines {
    role = @roles[head] else continue
    is_settled = value is some(number) and @add_remembered(role, number, edit used)
    bits[line / 8] |= u8(Int(not is_settled)) << (line % 8)
  }

  bits
}

// Adds the servers in some records of an ordinary domain that isn't a parent.
inline fn Finder.add_in_records(edit self, records: [Kept], zone: Zone, edit used: List<ServerId>) {
  for one in records {
    known_role = if one.head.number() is some(number) {
      @roles[number]
    } else {
      role_of(one.head, zone.row, @shared)
    }

    role = known_role else continue
    if one.value.number() is some(number) and @add_remembered(role, number, edit used) { continue }
    @add_in_value(role, one.value, zone, edit used)
  }
}

fn Finder.add_in_value(edit self, role: Role, value: Token, zone: Zone, edit used: List<ServerId>) {
  // A policy names each sender after a colon, so there's no need to take most keys out of the
  // vault.
  if role is :sender_policy and not values.may_have_colon(@shared.values.string(value, zone.row)) {
    return
  }

  for server in servers.in_value(role, @shared.value(value, zone.row, zone.domain), zone.domain) {
    if not names.is_within(server, zone.domain) { used.push(@id_of(server)) }
  }
}

// Adds the wanted servers of any domain.
fn Finder.add_plainly(edit self, zone: Zone, wants: fn(Str) -> Bool, edit used: List<ServerId>) {
  for record in @shared.records(Reader(zone.row), zone.domain) {
    for server in servers.in_record(record, zone.domain) {
      if wants(server) { used.push(@id_of(server)) }
    }
  }
}

// Adds the servers of one of the dictionary's values, or returns false if they aren't known without
// the domain.
inline fn Finder.add_remembered(
  edit self,
  role: Role,
  value: Size,
  edit used: List<ServerId>,
) -> Bool {
  if value >= @value_count { return false }
  key = Int(role) * @value_count + value
  if @memo[key] is :not_yet_known { @memo[key] = @targets_of(role, value) }
  match @memo[key] {
    :nothing => {}
    :one(id) => used.push(id)
    :several(list) => used.extend(@lists[list])
    :not_yet_known | :vary_by_domain => return false
  }

  true
}

fn Finder.targets_of(edit self, role: Role, value: Size) -> Targets {
  found = servers.in_pattern(role, @shared.pattern(value)) else return :vary_by_domain
  ids = found.map(server => @id_of(server))
  if ids.size > 1 {
    @lists.push(ids)
    return :several(u32(@lists.size - 1))
  }

  if ids.first() is some(id) { :one(id) } else { :nothing }
}

fn Finder.id_of(edit self, server: Str) -> ServerId { @ids.intern(server, hash.of(server)) }
