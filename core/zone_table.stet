// Every domain's row, with what's needed to read one.
import bitset { BitSet }
import parallel
import ./corpus { Corpus, Domains }
import ./domain_table { DomainTable }
import ./interner { Interner }
import ./large_zones { LargeZones, NameIndex }
import ./listing { Entry, Listing }
import ./name_order
import ./owners { Wanted }
import ./packed { Packed }
import ./packing
import ./record { Record }
import ./rows
import ./shared { Shared }
import ./values { Long }
import ./wire { Reader, put_string, text }

// How many zones ahead of its use each one's name and row are fetched.
const lookahead = 8

// `depths` has how many labels each domain has, so that a search needn't try any other number.
pub data ZoneTable { domains: DomainTable, depths: BitSet, shared: Shared, large: LargeZones }

// One domain in the table. `spelling` is what the marks in its patterns stand for, which is the
// canonical domain, maybe with capitals.
pub data Zone { domain: Str, spelling: Str, is_parent: Bool, row: [u8] }

// `domain` is the entry's, as text.
pub inline fn Zone.new(domain: Str, entry: Entry) -> Zone {
  spelling = if entry.spelling is some(own) { text(own) } else { domain }
  Zone { domain, spelling, is_parent: entry.is_parent, row: entry.row }
}

pub fn Zone.template(self) -> Size? { rows.template_of(Reader(@row)) }

// A table that has yet to be laid out. `runs` are its listing's, and `indexed` has the domains
// whose zones are to be indexed.
pub data Draft { size: Size, runs: List<List<u8>>, shared: Shared, indexed: Interner }

pub fn Draft.new(domains: Domains, take zones: Corpus, take long: Long) -> Draft {
  ((written, shared), order) = parallel.both_complete(
    () => packing.pack(edit zones, edit long),
    () => name_order.sorted(domains.names),
  )
  runs = listing.write(
    order.size,
    (first, end, edit run) => for position in first..end {
      if order.get(position + 2 * lookahead) is some(far) {
        domains.names.prefetch_end(far)
        written.prefetch_end(far)
      }

      if order.get(position + lookahead) is some(near) {
        domains.names.prefetch(near)
        written.prefetch(near)
      }

      zone = order[position]
      is_parent = domains.parents.has(zone)
      spelling = if domains.spellings.get(zone) is some(own) { some(own.bytes) } else { none }
      run.add(Entry {
        domain: domains.names.item(zone),
        spelling,
        is_parent,
        row: written.of(zone),
      })
    },
  )

  var large = Packed.new()
  for zone in written.large { large.push(domains.names.item(zone)) }
  Draft { size: order.size, runs, shared, indexed: Interner.of(large) }
}

pub fn ZoneTable.new(
  take domains: DomainTable,
  take depths: BitSet,
  take shared: Shared,
  take indexed: Interner,
) -> ZoneTable {
  large = LargeZones.new(indexed, domains, shared)
  ZoneTable { domains, depths, shared, large }
}

pub inline fn ZoneTable.find(self, domain: Str) -> Zone? { Zone(domain, try @domains.find(domain)) }

// The zone that answers for a canonical name, which is that of the longest domain that it's within.
// Short candidates go first, since those that aren't domains, such as "co.uk", stay in the cache.
pub inline fn ZoneTable.closest(self, name: Str) -> Zone? {
  var found: Zone? = none, depth = 0, rest = name.bytes
  loop {
    dot = rest.find_last('.')
    depth += 1
    if @depths.has(depth) and @find(name[(dot else -1) + 1..]) is some(zone) {
      if not zone.is_parent { return zone }
      found = zone
    }

    rest = rest[..dot else return found]
  }
}

pub fn ZoneTable.own_bytes(self, zone: Zone) -> Size {
  zone.row.size + @shared.bytes_in_vault(Reader(zone.row))
}

pub fn ZoneTable.records(self, zone: Zone) -> List<Record> {
  @shared.records(Reader(zone.row), zone.spelling)
}

// The records of a canonical name that's within the zone.
pub inline fn ZoneTable.records_of(self, name: Str, zone: Zone) -> List<Record> {
  wanted = Wanted(name, zone.domain)
  if @name_index(zone) is some(index) {
    index.records_of(wanted, Reader(zone.row), zone.spelling, @shared)
  } else {
    @shared.records_of(wanted, Reader(zone.row), zone.spelling)
  }
}

pub fn ZoneTable.lookup(self, name: Str) -> List<Record>? { @records_of(name, try @closest(name)) }

pub inline fn ZoneTable.name_index(self, zone: Zone) -> read NameIndex? {
  from self

  if zone.row.size < large_zones.fewest_records { none } else { @large.find(zone.domain) }
}
