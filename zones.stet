// A read-only store of DNS zones, for many domains whose records look alike.
//
// Wherever a name is asked for, its ASCII case and a final dot make no difference.

pub module

import ./core/aliases { Aliases }
import ./core/corpus { Corpus }
import ./core/names
import ./core/record
import ./core/rows
import ./core/server_index { ServerIndex }
import ./core/servers
import ./core/zone_table { ZoneTable }

pub type Record = record.Record

// Why a domain wasn't added. Each case has the name as it was supplied.
pub type Refusal = bad_name(Text) | duplicate(Text)

Refusal is Shown {
  fn text(self) -> Text {
    match self {
      :bad_name(domain) => "the domain \"{domain}\" is empty or has an empty label"
      :duplicate(domain) => "the domain \"{domain}\" has already been added"
    }
  }
}

// Collects the domains for a Store.
pub type Builder { corpus: Corpus }

pub fn Builder.new() -> Builder { Builder { corpus: Corpus.new() } }

// Adds a domain with all of its records. A refusal changes nothing.
pub fn Builder.add(edit self, domain: Str, records: [Record]) fails Refusal {
  name = names.canonical(domain)
  if not names.is_well_formed(name) { fail :bad_name(domain) }
  if @corpus.has(name) { fail :duplicate(domain) }
  @corpus.add(name, records)
}

// Discovers the templates, and packs the domains.
pub fn Builder.finish(take self) -> Store {
  table = ZoneTable.new(@corpus)
  index = ServerIndex.new(table)
  aliases = Aliases.new(table, index)
  Store { table, index, aliases }
}

pub type Store { table: ZoneTable, index: ServerIndex, aliases: Aliases }

// Every domain, in lower case with no final dot, and in alphabetical order.
pub fn Store.domains(self) -> List<Text> {
  @table.domains_at(List.filled_by(@table.domains.size, position => Size(position)))
}

// A domain's records exactly as they were supplied, or none if it isn't in the store.
pub fn Store.records(self, domain: Str) -> List<Record>? {
  name = names.canonical(domain)
  zone = try @table.find(name)
  var records = List<Record>()
  @table.each_record(zone, (_, _) => true, view => records.push(view.owned()))
  records
}

// The records of one name, such as "www.example.com", exactly as they were supplied. They come from
// the longest domain that the name is within, and the result is none if there isn't one.
pub fn Store.lookup(self, name: Str) -> List<Record>? {
  wanted = names.canonical(name)
  zone = try @table.closest(wanted)
  var records = List<Record>(), owner = ""
  @table.each_record(
    zone,
    (written, _) => {
      names.complete(written, zone.domain, edit owner)
      owner == wanted
    },
    view => records.push(view.owned()),
  )

  records
}

// The domains that have a record which points at a server, in alphabetical order. A server is an IP
// address or a host name.
pub fn Store.domains_using(self, server: Str) -> List<Text> {
  @table.domains_at(@index.users(servers.canonical(server), @table).list())
}

// The domains that use a server, along with those that use a name which resolves to it by the
// store's own records. They're in alphabetical order.
pub fn Store.affected_by_retiring(self, server: Str) -> List<Text> {
  @table.domains_at(@aliases.affected(servers.canonical(server), @table, @index).list())
}

// How a domain's records are stored. `bytes` leaves out its name, and whatever it shares with other
// domains.
pub data Footprint { template: Size?, bytes: Size }

pub fn Store.footprint(self, domain: Str) -> Footprint? {
  name = names.canonical(domain)
  zone = try @table.find(name)
  Footprint { template: rows.template_of(zone.row), bytes: zone.row.size }
}
