// Goes through some of the domains' rows, and notes which servers each domain uses.
//
// Most values are in the dictionary, and point at the same servers whoever has them. Those are
// worked out once. And a domain that keeps all of its template's lines is only read where they have
// blanks.
import ./backlinks { Links, ServerId }
import ./dictionary { Token }
import ./hash
import ./interner { Interner }
import ./listing { Listing }
import ./names
import ./record { View }
import ./rows
import ./servers { Role }
import ./shared { every_line }
import ./wire { Reader, text }
import ./zone_table { Zone, ZoneTable }

// How many of the dictionary's values, from the commonest down, have their servers remembered.
const remembered_values = 1 << 16

// The ids in `links` are those of `servers`.
pub data Uses { servers: Interner, links: Links }

// The uses of the domains in some runs. `first_list` is the number for template 0's list of
// members.
pub fn in_runs(listed: Listing, first: Int, end: Int, first_list: Size, table: ZoneTable) -> Uses {
  template_count = table.shared.definitions.count()
  var finder = Finder {
    table,
    roles: List.filled_by(
      table.shared.heads.strings.count(),
      head => role_of(Token.of_number(head), [], table),
    ),
    memo: List.filled(
      Role.all.size * min(table.shared.values.strings.count(), remembered_values),
      u32(0),
    ),
  }

  var links = Links.new(first_list, template_count), used = List<ServerId>()
  var unsettled = List.filled(template_count, List<u8>())
  for run in first..end {
    listed.each_in(run, (position, entry) => {
      zone = Zone { domain: text(entry.domain), is_parent: entry.is_parent, row: entry.row }
      template = zone.template()
      if template is some(number) and not links.knows(number) {
        used.clear()
        unsettled[number] = finder.add_fixed(number, edit used)
        links.stand_for(number, used)
      }

      used.clear()
      if zone.is_parent
          or not servers.is_ordinary(zone.domain)
          or table.name_index(zone) is not none {
        finder.add_plainly(zone, edit used)
        links.add(position, template, edit used)
      } else if template is some(number) and not rows.has_jumps(Reader(zone.row)) {
        finder.add_in_lines(zone, (line, _) => bits_from(unsettled[number], line), edit used)
        links.add_heir(position, number, used)
      } else {
        finder.add_in_lines(zone, every_line, edit used)
        links.add(position, template, edit used)
      }
    })
  }

  Uses { servers: finder.ids, links }
}

fn role_of(head: Token, row: [u8], table: ZoneTable) -> Role? {
  servers.role_of(text(table.shared.head(head, row).kind))
}

// What a value points at, apart from hosts that are within its domain. That's either a list of
// servers, or else depends on the domain.
data Targets { start: Size, end: Size, varies: Bool }

type Finder {
  table: read ZoneTable,
  // The role of each of the dictionary's heads.
  roles: List<Role?>,
  // For each value and role, this is 0, or else one more than its position in `targets`.
  memo: List<u32>,
  targets: List<Targets> = [],
  target_ids: List<ServerId> = [],
  ids: Interner = Interner.new(),
}

// Adds the servers of a template's fixed values, and returns a bit for each line that may have
// others.
fn Finder.add_fixed(edit self, template: Size, edit used: List<ServerId>) -> List<u8> {
  lines = @table.shared.lines(template)
  var bits = List.filled(lines.size / 8 + 8, u8(0))
  for line, (head, value) in lines {
    role = @roles[head] else continue
    is_settled = value is some(number) and @add_remembered(role, number, edit used)
    bits[line / 8] |= u8(Int(not is_settled)) << (line % 8)
  }

  bits
}

inline fn bits_from(bits: [u8], line: Size) -> u32 {
  u32.wrap(bits.load_le64(line / 8) >> (line % 8))
}

// Adds the servers of an ordinary domain that isn't a parent, in its own records and in the lines
// of its template that are wanted.
inline fn Finder.add_in_lines(
  edit self,
  zone: Zone,
  wants: fn(Size, [u8]) -> u32,
  edit used: List<ServerId>,
) {
  table = @table
  table.shared.walk(Reader(zone.row), wants, (head, value) => {
    role = (if head.number() is some(number) {
      @roles[number]
    } else {
      role_of(head, zone.row, table)
    }) else return

    if value.number() is some(number) and @add_remembered(role, number, edit used) { return }
    servers.each_in_value(
      role,
      table.shared.value(value, zone.row, zone.domain),
      zone.domain,
      server => {
        if not names.is_within(server, zone.domain) { used.push(@id_of(server)) }
      },
    )
  })
}

// Adds the servers of any domain. An indexed zone's own hosts are included, since it would take
// long to look for one among its records.
fn Finder.add_plainly(edit self, zone: Zone, edit used: List<ServerId>) {
  table = @table
  lists_own = table.name_index(zone) is not none
  for record in table.records(zone) {
    servers.each_in(View.of(record), zone.domain, server => {
      is_own = not lists_own
        and names.is_within(server, zone.domain)
        and (not zone.is_parent or table.closest(server)?.domain == zone.domain)
      if not is_own { used.push(@id_of(server)) }
    })
  }
}

// Adds the servers of one of the dictionary's values, or returns false if they aren't known without
// the domain.
inline fn Finder.add_remembered(
  edit self,
  role: Role,
  value: Size,
  edit used: List<ServerId>,
) -> Bool {
  if value >= remembered_values { return false }
  key = value * Role.all.size + Int(role)
  if @memo[key] == 0 { @memo[key] = @remember(role, value) }
  found = @targets[@memo[key] - 1]
  for at in found.start..found.end { used.push(@target_ids[at]) }
  not found.varies
}

fn Finder.remember(edit self, role: Role, value: Size) -> u32 {
  start = @target_ids.size
  table = @table
  found = servers.in_pattern(role, table.shared.pattern(value))
  for server in found else [] {
    id = @id_of(server)
    @target_ids.push(id)
  }

  @targets.push(Targets { start, end: @target_ids.size, varies: found is none })
  u32(@targets.size)
}

fn Finder.id_of(edit self, server: Str) -> ServerId { @ids.intern(server, hash.of(server)) }
