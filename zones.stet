// A read-only store of DNS zones, for many domains whose records look alike.
//
// Wherever a name is asked for, its ASCII case and a final dot make no difference.

pub module

import ./core/contents { Contents }
import ./core/corpus { Collector }
import ./core/domain_set { DomainSet }
import ./core/names
import ./core/question { Question }
import ./core/record
import ./core/report
import ./core/saving
import ./core/server_index
import ./core/servers
import ./core/shared { Shared }

pub type Record = record.Record

// Why a domain wasn't added. Each case has the name as it was supplied.
pub type Refusal = bad_name(Text) | duplicate(Text)

Refusal is Shown {
  fn text(self) -> Text {
    match self {
      :bad_name(domain) => "the domain \"{domain}\" is empty or has an empty label"
      :duplicate(domain) => "the domain \"{domain}\" has already been added"
    }
  }
}

// Collects the domains for a Store.
pub type Builder { zones: Collector }

pub fn Builder.new() -> Builder { Builder { zones: Collector.new() } }

// Adds a domain with all of its records. A refusal changes nothing.
pub fn Builder.add(edit self, domain: Str, records: [Record]) fails Refusal {
  names.with_canonical(domain, name => {
    if not names.is_well_formed(name) { fail Refusal.bad_name(domain) }
    if not @zones.add(name, records) { fail Refusal.duplicate(domain) }
  })
}

// Discovers the templates, and packs the domains.
pub fn Builder.finish(take self) -> Store { Store { contents: Contents.new(take @zones) } }

pub type Store { contents: Contents }

// Every domain, in lower case with no final dot, and in the order of their bytes.
pub fn Store.domains(self) -> List<Text> {
  @contents.table.domains.domains_in(DomainSet.all_below(@contents.table.domains.size))
}

// A domain's records exactly as they were supplied, or none if it isn't in the store.
pub fn Store.records(self, domain: Str) -> List<Record>? {
  spec table = @contents.table
  spec name = names.canonical(domain)

  // They're exactly the records in the row that the table has for the domain.
  claim match table.find(name) {
    none => result is none
    some(zone) =>
      result is some(records) and table.shared.are_records(records, zone.row, zone.spelling)
  }

  names.with_canonical(
    domain,
    name => @contents.table.find(name).map(zone => @contents.table.records(zone)),
  )
}

// The records of one name, such as "www.example.com", exactly as they were supplied. They come from
// the longest domain that the name is within, and the result is none if there isn't one.
pub fn Store.lookup(self, name: Str) -> List<Record>? {
  // No question about a name or a server rebuilds a zone.
  claim Shared.records never called

  names.with_canonical(name, wanted => @contents.table.lookup(wanted))
}

// The domains that have a record which points at a server, in the order of their bytes. A server is
// an IP address or a host name.
pub fn Store.domains_using(self, server: Str) -> List<Text> {
  spec wanted = servers.canonical(server)
  spec index = @contents.index
  spec table = @contents.table

  claim Shared.records never called

  // A domain is only listed if the index has it for this server, or if it answers for the server's
  // name and one of its own records points there.
  claim every domain in result {
    server_index.unlisted_user(wanted, table) == domain or any position: Size {
      index.lists(wanted, position) and table.domains.name_at(position) == domain.bytes
    }
  }

  // Nobody in the server's entry is left out.
  claim if index.find(wanted) is some(id) {
    every position: Size {
      if index.entry_has(id, position) {
        any domain in result { table.domains.name_at(position) == domain.bytes }
      }
    }
  }

  @contents.table.domains.domains_in(
    @contents.index.users(servers.canonical(server), @contents.table)
  )
}

// The domains that use a server, along with those that use a name which resolves to it by the
// store's own records. They're in the order of their bytes.
pub fn Store.affected_by_retiring(self, server: Str) -> List<Text> {
  claim Shared.records never called

  @contents.table.domains.domains_in(
    @contents.aliases.affected(servers.canonical(server), @contents.table, @contents.index)
  )
}

// A `for` loop over a report gives each affected domain, in the order of their bytes. Each is
// worked out when it's reached, so a report borrows its store.
pub type Report = report.Report
pub type Affected = report.Affected
pub type Finding = report.Finding
pub type Verdict = report.Verdict

pub type BadNetwork = question.BadNetwork

// What would break if some servers and networks, such as "192.0.2.0/24", all retired together,
// apart from any server that a staying item covers. A host covers only its name, and not its
// addresses. A refusal names the first of `items` that isn't an address, a network or a
// well-formed host, or else of `staying`.
pub fn Store.retirement_report(self, items: [Text], staying: [Text] = []) -> Report
    fails BadNetwork {
  claim Shared.records never called

  // It's refused if any item is bad, and not otherwise.
  claim fails == (items + staying).any(item => not question.is_item(item))

  // It names the first, and takes the retiring items before the staying ones.
  claim if fails BadNetwork { item: named } {
    (items + staying).first_where(item => not question.is_item(item)) == named
  }

  report.start(Question(items, staying), @contents)
}

// How a domain's records are stored. `bytes` leaves out its name, and whatever is kept once for
// several records, whether they're its own or other domains'.
pub data Footprint { template: Size?, bytes: Size }

pub fn Store.footprint(self, domain: Str) -> Footprint? {
  name = names.canonical(domain)
  zone = try @contents.table.find(name)
  Footprint { template: zone.template(), bytes: @contents.table.own_bytes(zone) }
}

// The whole store, for `open` to read. It's a little smaller than the store is in memory.
pub fn Store.to_bytes(self) -> List<u8> { saving.save(@contents) }

pub data Unreadable {}

Unreadable is Shown {
  fn text(self) -> Text {
    "this isn't a saved store of this version, or it's been damaged"
  }
}

// Opens what `to_bytes` returned. A checksum catches accidents but not forgeries, so don't open
// bytes from strangers. A store that an earlier version saved is built again, which takes far
// longer.
pub fn open(saved: [u8]) -> Store fails Unreadable {
  Store { contents: saving.load(saved) else fail Unreadable {} }
}
