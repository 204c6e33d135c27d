// Goes through some of the domains' rows, and notes which servers each domain uses.
//
// Most values are in the dictionary, and point at the same servers whoever has them. Those are
// worked out once. And a domain that keeps all of its template's lines is only read where they have
// blanks.
import bitset { BitSet }
import ./backlinks { Links, ServerId }
import ./dictionary { Term, Token }
import ./hash
import ./interner { Interner }
import ./listing { Listing }
import ./names
import ./pointing { has_role, is_in_value }
import ./row_meaning { Terms }
import ./rows
import ./servers { Pointee, Role, is_among }
import ./shared { Shared }
import ./walking { Kept, Wants, walk }
import ./wire { Reader, text }
import ./zone_table { Zone }

part proofs/uses

// How many of the dictionary's values, from the commonest down, have their servers remembered.
pub const remembered_values = 1 << 16

// `indexed` has the domains whose zones are indexed, and `children` those that are under another.
// `depths` has how many labels each domain has.
pub data Source {
  listed: Listing,
  shared: read Shared,
  indexed: read Interner,
  children: read Interner,
  depths: read BitSet,
}

// The ids in `links` are those of `servers`.
pub data Uses { servers: Interner, links: Links }

// Whether the domain is on the list of a server with this spelling.
pub spec fn Uses.lists(self, server: [u8], domain: Int) -> Bool {
  is_listed(@servers, @links, server, domain)
}

spec fn is_listed(ids: Interner, links: Links, server: [u8], domain: Int) -> Bool {
  any id: ServerId { ids.names(id, server) and links.lists(id, domain) }
}

// Whether a record points at the server, by its whole value or by its value's pattern.
spec fn points_at(record: Terms, server: [u8], zone: Zone, shared: Shared) -> Bool {
  any role: Role {
    has_role(record.head, role, shared)
      and (is_in_value(server, role, record.value, zone, shared)
        or is_in_pattern(server, role, record.value, shared))
  }
}

spec fn is_in_pattern(server: [u8], role: Role, value: Term, shared: Shared) -> Bool {
  any number: Size {
    value == :numbered(number)
      and servers_in_pattern(role, number, shared) is some(found)
      and found.any(one => one.bytes == server)
  }
}

// The uses of the domains in some runs. `first_list` is the number for template 0's list of
// members.
pub fn in_runs(source: Source, first: Int, end: Int, first_list: Size) -> Uses {
  var survey = Survey(source.shared, first_list)
  for run in first..end {
    source.listed.each_in(run, (position, entry) => {
      zone = Zone(text(entry.domain), entry)
      survey.add(position, zone, source)
    })
  }

  Uses { servers: take survey.finder.ids, links: take survey.links }
}

// The lists for the domains so far.
type Survey {
  finder: Finder,
  links: Links,
  // For each template that's known, a bit for each line that may have servers of its own.
  unsettled: List<List<u8>>,
  // These are scratch space.
  found: List<Kept> = [],
  used: List<ServerId> = [],
}
  // A template only stands for the servers of its own fixed values.
  claim every id: ServerId {
    every template: Int {
      if @links.stands_for(template, id) { is_fixed_in(id, template, @finder.ids, @finder.shared) }
    }
  }
  claim every id: ServerId {
    every domain: Int {
      if @links.lists(id, domain) { id < @finder.ids.count() }
    }
  }

fn Survey.new(shared: Shared, first_list: Size) -> Survey {
  claim identical(result.finder.shared, shared)
  claim every id: ServerId {
    every domain: Int { not result.links.lists(id, domain) }
  }

  count = shared.definitions.count()
  Survey {
    finder: Finder(shared),
    links: Links.new(first_list, count),
    unsettled: List.filled(count, List<u8>()),
  }
}

// Puts a domain on its servers' lists. Positions have to rise.
inline fn Survey.add(edit self, position: Size, zone: Zone, source: Source) {
  spec shared = old @finder.shared

  // A domain is only listed for a server that one of its own records points at. So it's never
  // listed for one that its template has in a line which it has overridden or removed.
  claim every server: List<u8> {
    if is_listed(@finder.ids, @links, server, position) {
      any record in shared.terms_in(zone.row) { points_at(record, server, zone, shared) }
    }
  }

  // No other domain is put on a list, or taken off one.
  claim every server: List<u8> {
    every other: Int {
      other == position
        or is_listed(@finder.ids, @links, server, other)
          == is_listed(old @finder.ids, old @links, server, other)
    }
  }

  claim identical(@finder.shared, shared)

  template = zone.template()
  if template is some(number) and not @links.knows(number) {
    @used.clear()
    @unsettled[number] = @finder.add_fixed(number, edit @used)
    @links.stand_for(number, @used)
    proof templates_keep_their_servers(old @finder.ids, @finder.ids, shared)
  }

  spec known_ids = @finder.ids
  prove every id: ServerId {
    every number: Int {
      if @links.stands_for(number, id) { is_fixed_in(id, number, known_ids, shared) }
    }
  }

  spec records = shared.terms_in(zone.row)
  is_indexed = template is none and source.indexed.has(zone.domain)
  if is_indexed or zone.is_parent or not servers.is_ordinary(zone.domain) {
    // It would take long to look for one of an indexed zone's own hosts among its records.
    @finder.find_plainly(zone, server => is_indexed or not is_own(server, zone, source), edit @used)
    @links.add(position, template, edit @used)
  } else if template is some(number) and not rows.has_jumps(Reader(zone.row)) {
    @finder.find_in_lines(zone, :marked(@unsettled[number]), edit @found, edit @used)
    proof templates_keep_their_servers(known_ids, @finder.ids, shared)
    prove every id: ServerId {
      if @links.stands_for(number, id) { is_used(id, records, zone, @finder.ids, shared) }
    } by {
      heir_uses_fixed_server(id, number, zone, @finder.ids, shared)
    }

    @links.add_heir(position, number, @used)
  } else {
    @finder.find_in_lines(zone, :every_line, edit @found, edit @used)
    @links.add(position, template, edit @used)
  }

  proof templates_keep_their_servers(known_ids, @finder.ids, shared)
  prove every id: ServerId {
    if @links.lists(id, position) { is_used(id, records, zone, @finder.ids, shared) }
  }
}

// Whether the zone is the one that answers for a host.
fn is_own(host: Str, zone: Zone, source: Source) -> Bool {
  if not names.is_within(host, zone.domain) { return false }
  var name = host, depth = names.depth(host)
  while zone.is_parent and name.size > zone.domain.size {
    if source.depths.has(depth) and source.children.has(name) { return false }
    name = names.parent(name) else panic("the domain is above each of its names")
    depth -= 1
  }

  true
}

// What a value points at, apart from hosts that are within its domain. If there are several, this
// has their position in the Finder's `lists`.
type Targets = not_yet_known | nothing | one(ServerId) | several(u32) | vary_by_domain

type Finder {
  shared: read Shared,
  // The role of each of the dictionary's heads.
  roles: List<Role?>,
  // For each role, the targets of each value that's remembered.
  memo: List<Targets>,
  value_count: Size,
  lists: List<List<ServerId>> = [],
  ids: Interner = Interner.new(),
}
  claim every head, role in @roles {
    if role is some(known) { has_role(:numbered(head), known, @shared) }
  }
  claim @memo.size == role_count * @value_count
  claim every key, targets in @memo { are_right(targets, key, @lists, @ids, @shared) }
  claim every method {
    identical(@shared, old @shared) and @ids.strings.extends(old @ids.strings)
  }

const role_count = Role.all.size

inline fn memo_key(role: Role, value: Size) -> Int { value * role_count + Int(role) }

fn Finder.new(shared: Shared) -> Finder {
  roles = List.filled_by(
    shared.heads.strings.count(),
    head => pointing.role_of(Token.of_number(head), [], shared),
  )
  value_count = min(shared.values.strings.count(), remembered_values)
  memo = List.filled(role_count * value_count, Targets.not_yet_known)
  Finder { shared, roles, memo, value_count }
}

// Adds the servers of a template's fixed values, and returns a bit for each line that may have
// others.
fn Finder.add_fixed(edit self, template: Size, edit used: List<ServerId>) -> List<u8> {
  claim every id in used {
    (old used).has(id) or is_fixed_in(id, template, @ids, @shared)
  }

  lines = @shared.lines(template)
  var bits = List.filled(lines.size / 8 + 8, u8(0))
  for line, (head, value) in lines {
    role = @roles[head] else continue
    is_settled = value is some(number) and @add_remembered(role, number, edit used)
    bits[line / 8] |= u8(Int(not is_settled)) << (line % 8)
  }

  bits
}

// Sets `used` to the servers of an ordinary domain that isn't a parent, in its own records and in
// the lines of its template that are wanted. `found` is scratch space.
inline fn Finder.find_in_lines(
  edit self,
  zone: Zone,
  wants: Wants,
  edit found: List<Kept>,
  edit used: List<ServerId>,
) {
  spec records = (old @shared).terms_in(zone.row)
  claim every id in used { is_used(id, records, zone, @ids, @shared) }

  used.clear()
  walk(Reader(zone.row), @shared.definitions, wants, edit found)
  for at, one in found {
    invariant every id in used { is_used(id, records, zone, @ids, @shared) }

    prove walking.terms_of(found, zone.row)[at] == one.terms(zone.row)
    @add_in_record(one, zone, edit used)
  }
}

inline fn Finder.add_in_record(edit self, one: Kept, zone: Zone, edit used: List<ServerId>) {
  claim every id in used {
    (old used).has(id)
      or (id < @ids.count() and points_at(one.terms(zone.row), @ids.strings.at(id), zone, @shared))
  }

  known_role = if one.head.number() is some(number) {
    @roles[number]
  } else {
    pointing.role_of(one.head, zone.row, @shared)
  }

  role = known_role else return
  if one.value.number() is some(number) and @add_remembered(role, number, edit used) { return }
  @add_in_value(role, one.value, zone, edit used)
}

fn Finder.add_in_value(edit self, role: Role, value: Token, zone: Zone, edit used: List<ServerId>) {
  spec term = value.term(zone.row)
  claim every id in used {
    (old used).has(id)
      or (id < @ids.count() and is_in_value(@ids.strings.at(id), role, term, zone, @shared))
  }

  found = pointing.in_value(role, value, zone, @shared)
  @add_ids(found, server => not names.is_within(server, zone.domain), edit used)
}

// Sets `used` to the wanted servers of any domain.
fn Finder.find_plainly(
  edit self,
  zone: Zone,
  wants: pure fn(Str) -> Bool,
  edit used: List<ServerId>,
) {
  spec records = (old @shared).terms_in(zone.row)
  claim every id in used { is_used(id, records, zone, @ids, @shared) }

  used.clear()
  for at, one in @shared.records(Reader(zone.row), zone.spelling) {
    invariant identical(@shared, old @shared) and @ids.strings.extends(old @ids.strings)
    invariant every id in used { is_used(id, records, zone, @ids, @shared) }

    role = servers.role_of(one.kind) else continue
    found = servers.in_value(role, one.value, zone.domain)
    prove every server: List<u8> {
      if is_among(server, found) { points_at(records[at], server, zone, @shared) }
    }

    @add_ids(found, wants, edit used)
  }
}

// Adds the servers of one of the dictionary's values, or returns false if they aren't known without
// the domain.
inline fn Finder.add_remembered(
  edit self,
  role: Role,
  value: Size,
  edit used: List<ServerId>,
) -> Bool {
  claim every id in used {
    (old used).has(id) or is_target(id, role, value, @ids, @shared)
  }

  if value >= @value_count { return false }
  key = memo_key(role, value)
  if @memo[key] is :not_yet_known { @memo[key] = @targets_of(role, value) }
  match @memo[key] {
    :nothing => {}
    :one(id) => used.push(id)
    :several(list) => used.extend(@lists[list])
    :not_yet_known | :vary_by_domain => return false
  }

  true
}

fn Finder.targets_of(edit self, role: Role, value: Size) -> Targets {
  claim are_right(result, memo_key(role, value), @lists, @ids, @shared)

  found = servers_in_pattern(role, value, @shared) else return :vary_by_domain
  ids = found.map(server => @ids.intern(server, hash.of(server)))
  if ids.size > 1 {
    @lists.push(ids)
    return :several(u32(@lists.size - 1))
  }

  if ids.first() is some(id) { :one(id) } else { :nothing }
}

fn servers_in_pattern(role: Role, value: Size, shared: Shared) -> List<Text>? {
  servers.in_pattern(role, shared.pattern(value))
}

inline fn Finder.add_ids(
  edit self,
  found: [Pointee],
  wants: pure fn(Str) -> Bool,
  edit used: List<ServerId>,
) {
  claim every id in used {
    (old used).has(id) or (id < @ids.count() and is_among(@ids.strings.at(id), found))
  }

  for pointee in found {
    invariant identical(@shared, old @shared) and @ids.strings.extends(old @ids.strings)
    invariant every id in used {
      (old used).has(id) or (id < @ids.count() and is_among(@ids.strings.at(id), found))
    }

    pointee.each_server(server => if wants(server) {
      used.push(@ids.intern(server, hash.of(server)))
    })
  }
}
