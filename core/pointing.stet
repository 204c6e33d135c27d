// Reads what a stored record points at, straight from its zone's row.
import ./dictionary { Term, Token }
import ./pattern
import ./record
import ./servers { Pointee, Role, is_among }
import ./shared { Shared }
import ./values
import ./walking { Kept, walk }
import ./wire { Reader, text }
import ./zone_table { Zone }

pub spec fn has_role(head: Term, role: Role, shared: Shared) -> Bool {
  any kind: Text {
    kind.bytes == record.kind_in(shared.heads.meaning(head)) and servers.role_of(kind) == role
  }
}

pub spec fn is_in_value(server: [u8], role: Role, value: Term, zone: Zone, shared: Shared) -> Bool {
  any whole: Text {
    whole.bytes == pattern.expanded(shared.pattern_for(value), zone.spelling)
      and servers.in_value(role, whole, zone.domain) returns _
      and is_among(server, servers.in_value(role, whole, zone.domain))
  }
}

// Whether one of the zone's records points at the server, by its whole value.
pub spec fn has_pointer(zone: Zone, server: [u8], shared: Shared) -> Bool {
  any record in shared.terms_in(zone.row) {
    any role: Role {
      has_role(record.head, role, shared) and is_in_value(server, role, record.value, zone, shared)
    }
  }
}

pub fn role_of(head: Token, row: [u8], shared: Shared) -> Role? {
  claim if result is some(role) { has_role(head.term(row), role, shared) }

  servers.role_of(text(shared.head(head, row).kind))
}

pub inline fn in_value(role: Role, value: Token, zone: Zone, shared: Shared) -> List<Pointee> {
  claim every server: List<u8> {
    if is_among(server, result) {
      is_in_value(server, role, value.term(zone.row), zone, shared)
    }
  }

  // A policy names each sender after a colon, so there's no need to take most keys out of the
  // vault.
  if role is :sender_policy
      and not values.may_have_colon(shared.values.string(value, zone.row), zone.spelling) {
    return []
  }

  servers.in_value(role, shared.value(value, zone.row, zone.spelling), zone.domain)
}

// Looks through one row for a canonical server, and only reads the values that could name it.
pub fn is_user(zone: Zone, server: Str, shared: Shared) -> Bool {
  claim if result { has_pointer(zone, server, shared) }

  var found = List<Kept>()
  walk(Reader(zone.row), shared.definitions, :every_line, edit found)
  for one in found {
    role = role_of(one.head, zone.row, shared) else continue
    if in_value(role, one.value, zone, shared).any(pointee => pointee.has(server)) { return true }
  }

  false
}
