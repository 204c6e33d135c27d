part of backlinks

// These read one of a Links' fields each.
spec fn is_inherited(inherited: [List<ServerId>?], template: Int, server: ServerId) -> Bool {
  inherited.get(template) is some(some(servers)) and servers.has(server)
}

spec fn is_direct(direct: [Postings], server: ServerId, domain: Int) -> Bool {
  direct.get(server) is some(list) and list.has(domain)
}

spec fn is_excluded(heirs: Map<ServerId, Heirs>, server: ServerId, domain: Int) -> Bool {
  heirs.get(server) is some(own) and own.excluded.has(domain)
}

spec fn templates_for(heirs: Map<ServerId, Heirs>, server: ServerId) -> [Size] {
  if heirs.get(server) is some(own) { own.templates } else { [] }
}

spec fn section_bytes(templates: [u8], excluded: [u8], direct: [u8]) -> [u8] {
  string_bytes(templates) + string_bytes(excluded) + string_bytes(direct)
}

// Whether no section of an entry is cut short, so that another can follow them.
pub spec fn has_whole_sections(entry: [u8]) -> Bool {
  decreases entry.size

  if entry.is_empty() { return true }
  Section { templates, excluded, direct, rest } = first_section(entry)
  entry == section_bytes(templates, excluded, direct) + rest and has_whole_sections(rest)
}

proof fn section_reads_back(templates: [u8], excluded: [u8], direct: [u8], rest: [u8]) {
  claim first_section(section_bytes(templates, excluded, direct) + rest)
    == Section { templates, excluded, direct, rest }

  spec third = string_bytes(direct) + rest
  spec second = string_bytes(excluded) + third
  wire.string_reads_back(templates, second)
  wire.string_reads_back(excluded, third)
  wire.string_reads_back(direct, rest)
}

proof fn first_section_is_kept(entry: [u8], more: [u8]) {
  require has_whole_sections(entry), not entry.is_empty()

  spec first = first_section(entry)
  claim first_section(entry + more) == Section { ..first, rest: first.rest + more }
  claim entry + more
    == section_bytes(first.templates, first.excluded, first.direct) + (first.rest + more)

  section_reads_back(first.templates, first.excluded, first.direct, first.rest + more)
}

proof fn sections_stay_whole(entry: [u8], more: [u8]) {
  require has_whole_sections(entry), has_whole_sections(more)
  decreases entry.size
  claim has_whole_sections(entry + more)

  if not entry.is_empty() {
    first_section_is_kept(entry, more)
    sections_stay_whole(first_section(entry).rest, more)
  }
}

proof fn sections_add_up(entry: [u8], more: [u8], members: Packed, domain: Int) {
  require has_whole_sections(entry)
  decreases entry.size
  claim entry_lists(entry + more, members, domain)
    == (entry_lists(entry, members, domain) or entry_lists(more, members, domain))

  if not entry.is_empty() {
    first_section_is_kept(entry, more)
    sections_add_up(first_section(entry).rest, more, members, domain)
  }
}
