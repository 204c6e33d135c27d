// Every domain's row, with what's needed to read one.
import bitset { BitSet }
import ./corpus { Corpus }
import ./dictionary { Dictionary }
import ./directory { Directory }
import ./discovery
import ./names
import ./packed { Packed }
import ./record { View }
import ./rows { Shared }
import ./wire { Reader }

pub data ZoneTable { domains: Directory, shared: Shared }

// One domain in the table. Its position is its rank among the domains' names.
pub data Zone { domain: Str, position: Size, row: [u8] }

pub fn Zone.template(self) -> Size? { rows.template_of(Reader(@row)) }

pub fn ZoneTable.new(zones: Corpus) -> ZoneTable {
  (strings, tokens) = dictionary.choose(zones)
  plan = discovery.discover(zones, tokens)
  var definitions = Packed.new(), domains = directory.Writer.new()
  for template in plan.templates { definitions.push(rows.definition(template, tokens)) }
  for zone in zones.zones_by_name() {
    row = rows.row(zones.records(zone), plan.choices[zone], plan.templates, tokens)
    domains.add(zones.domain(zone), row)
  }

  ZoneTable { domains: domains.finish(), shared: Shared { strings, definitions } }
}

pub fn ZoneTable.save(self, edit out: List<u8>) {
  @domains.save(edit out)
  @shared.strings.strings.save(edit out)
  @shared.definitions.save(edit out)
}

pub fn ZoneTable.load(edit reader: Reader) -> ZoneTable {
  domains = Directory.load(edit reader)
  strings = Dictionary { strings: Packed.load(edit reader) }
  ZoneTable { domains, shared: Shared { strings, definitions: Packed.load(edit reader) } }
}

pub fn ZoneTable.find(self, domain: Str) -> Zone? {
  entry = try @domains.find(domain)
  Zone { domain, position: entry.position, row: entry.value }
}

// The zone that answers for a canonical name, which is that of the longest domain that it's within.
pub fn ZoneTable.closest(self, name: Str) -> Zone? {
  var candidate = name
  loop {
    if @find(candidate) is some(zone) { return zone }
    candidate = try names.parent(candidate)
  }
}

pub fn ZoneTable.each_zone(self, visit: fn(Zone)) {
  @domains.each((key, entry) => {
    visit(Zone { domain: wire.text(key), position: entry.position, row: entry.value })
  })
}

// The positions of the domains that have another domain under them.
pub fn ZoneTable.parents(self) -> BitSet {
  var parents = BitSet.new()
  @each_zone(zone => {
    if names.parent(zone.domain) is some(name) and @closest(name) is some(parent) {
      parents.add(parent.position)
    }
  })

  parents
}

// Visits the records whose name and kind `wants` accepts.
pub fn ZoneTable.each_record(self, zone: Zone, wants: fn(Str, Str) -> Bool, visit: fn(View)) {
  @shared.each_record(Reader(zone.row), zone.domain, wants, visit)
}

// The positions have to be in rising order.
pub fn ZoneTable.domains_at(self, positions: [Size]) -> List<Text> {
  var found = List<Text>()
  found.reserve(positions.size)
  @domains.each_key(positions, key => found.push(wire.text(key)))
  found
}
