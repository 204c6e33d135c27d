part of server_index

// Whether a section's server is spelled the same in its range and in the whole index.
spec fn is_named(section: Section, ids: Interner, ranges: [Uses]) -> Bool {
  ranges.get(section.range) is some(range)
    and section.own_id < range.servers.count()
    and ids.names(section.server, range.servers.strings.at(section.own_id))
}

// Whether each of a range's first `count` servers has a section.
spec fn has_sections(sections: [Section], range: Int, count: Int) -> Bool {
  every own_id in 0..count {
    any section in sections { section.range == range and section.own_id == own_id }
  }
}

spec fn is_by_server(sections: [Section]) -> Bool {
  every later in 0..sections.size {
    every earlier in 0..later { sections[earlier].server <= sections[later].server }
  }
}

spec fn stores_all(members: Packed, ranges: [Uses]) -> Bool {
  every range in ranges { range.links.is_stored_in(members) }
}

spec fn sections_list(sections: [Section], server: Int, ranges: [Uses], domain: Int) -> Bool {
  any section in sections {
    section.server == server
      and ranges.get(section.range) is some(range)
      and range.links.lists(section.own_id, domain)
  }
}

// Whether an entry lists just what the server's sections do.
spec fn is_entry(entry: [u8], server: Int, sections: [Section], ranges: [Uses]) -> Bool {
  every members: Packed {
    every domain: Int {
      if stores_all(members, ranges) {
        entry_lists(entry, members, domain) == sections_list(sections, server, ranges, domain)
      }
    }
  }
}

proof fn listing_is_kept(
  index: ServerIndex,
  sections: [Section],
  ranges: [Uses],
  range: Int,
  server: [u8],
  domain: Int,
) {
  require 0 <= range < ranges.size, has_sections(sections, range, ranges[range].servers.count())
  require every section in sections { is_named(section, index.servers, ranges) }
  require every id in 0..index.servers.count() {
    index.entry_has(id, domain) == sections_list(sections, id, ranges, domain)
  }

  claim if ranges[range].lists(server, domain) { index.lists(server, domain) }

  prove every own_id: ServerId {
    if ranges[range].servers.names(own_id, server) and ranges[range].links.lists(own_id, domain) {
      index.lists(server, domain)
    }
  }
}
