part of uses

// Whether one of the records points at the server with this id.
spec fn is_used(id: ServerId, records: [Terms], zone: Zone, ids: Interner, shared: Shared) -> Bool {
  id < ids.count() and any one in records { points_at(one, ids.strings.at(id), zone, shared) }
}

// Whether one of the dictionary's values points at it, whoever has that value.
spec fn is_target(id: ServerId, role: Role, value: Int, ids: Interner, shared: Shared) -> Bool {
  id < ids.count() and is_in_pattern(ids.strings.at(id), role, :numbered(value), shared)
}

// Whether one of a template's fixed values does.
spec fn is_fixed_in(id: ServerId, template: Int, ids: Interner, shared: Shared) -> Bool {
  any line in row_meaning.lines_in(shared.definitions.at(template)) {
    line.value is :fixed(:numbered(value)) and any role: Role {
      has_role(line.head, role, shared) and is_target(id, role, value, ids, shared)
    }
  }
}

// Whether what the memo has for a key is right for that key's role and value.
spec fn are_right(
  targets: Targets,
  key: Int,
  lists: [List<ServerId>],
  ids: Interner,
  shared: Shared,
) -> Bool {
  every role: Role {
    if Int(role) == key % role_count {
      match targets {
        :one(id) => is_target(id, role, key / role_count, ids, shared)
        :several(list) => list < lists.size
          and every id in lists[list] { is_target(id, role, key / role_count, ids, shared) }
        else => true
      }
    }
  }
}

proof fn templates_keep_their_servers(earlier: Interner, ids: Interner, shared: Shared) {
  require ids.strings.extends(earlier.strings)
  claim every id: ServerId {
    every template: Int {
      if is_fixed_in(id, template, earlier, shared) { is_fixed_in(id, template, ids, shared) }
    }
  }
}

// A row with no jump has each of its template's lines, so it uses all that the template stands for.
proof fn heir_uses_fixed_server(
  id: ServerId,
  template: Int,
  zone: Zone,
  ids: Interner,
  shared: Shared,
) {
  require row_meaning.template_in(zone.row) == template,
    not row_meaning.has_jump(row_meaning.edits_in(zone.row))
  claim if is_fixed_in(id, template, ids, shared) {
    is_used(id, shared.terms_in(zone.row), zone, ids, shared)
  }

  spec lines = row_meaning.lines_in(shared.definitions.at(template))
  spec filled = row_meaning.filled(lines, row_meaning.blanks_in(zone.row))
  prove every number, line in lines {
    if line.value is :fixed(value) {
      shared.terms_in(zone.row).has(Terms { head: line.head, value })
    }
  } by {
    row_meaning.line_is_kept(filled, row_meaning.edits_in(zone.row), 0, number)
  }
}
