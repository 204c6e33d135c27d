// Sorts zones into families that look alike, and drafts a template for a family.
//
// A family's zones have the same features in the same records, though maybe in another order.
import splitmix
import ./corpus { Corpus, Parts, StringId }
import ./dictionary { Tokens }
import ./template { Line, Slot, Template }

// The numbers of a family's zones.
pub type Family = List<Size>

// How many of a family's zones have a say in its template.
const sample_size = 32

// About what it takes to replace one of a template's lines, besides the new record.
const edit_bytes = 3

// Which strings count as features. The coarse grain has only the popular heads, so its templates
// are broad, with many blanks. The fine one has every head that's repeated, and the popular pieces,
// such as a hosting plan's name servers.
pub type Grain = coarse | fine

// `at` is the part's position in its record.
pub inline fn Grain.is_feature(self, zones: Corpus, at: Int, id: StringId) -> Bool {
  is_popular = zones.occurrences(id) >= max(zones.zone_count() / 64, 8)
  match self {
    :coarse => at == 0 and is_popular
    :fine => is_popular or (at == 0 and zones.occurrences(id) > 1)
  }
}

// Whether the record could be a template's line.
pub inline fn Grain.is_common(self, zones: Corpus, record: Parts) -> Bool {
  @is_feature(zones, 0, record[0])
}

// A hash of a record's features. A collision can only make a template worse, and never wrong.
fn Grain.signature(self, zones: Corpus, record: Parts) -> u64 {
  var hash: u64 = 0
  for at, id in record {
    hash = splitmix.mix(hash +% if @is_feature(zones, at, id) { u64(id) + 2 } else { 1 })
  }

  hash
}

// Every zone is in one family. The largest families come first.
pub fn group(zones: Corpus, grain: Grain) -> List<Family> {
  var by_hash = Map<u64, Family>()
  for zone in 0..zones.zone_count() {
    var hash: u64 = 0
    for record in zones.records(zone) {
      if grain.is_common(zones, record) { hash = hash +% grain.signature(zones, record) }
    }

    by_hash.get_or_insert(hash, []).push(zone)
  }

  var families = by_hash.values()
  families.sort_by_int(family => -family.size)
  families
}

// The template has the family's common records, in their usual order.
pub fn draft(zones: Corpus, tokens: Tokens, family: Family, grain: Grain) -> Template {
  count = min(family.size, sample_size)
  sample = List.filled_by(count, n => {
    zones.records(family[n * family.size / count]).filter(record => grain.is_common(zones, record))
  })

  signatures = sample.map(records => records.map(record => grain.signature(zones, record)))
  usual = signatures.find(commonest(signatures)) else panic("the commonest is one of them")

  // Sorted by signature, the zones' records correspond.
  orders = signatures.map(hashes => List.filled_by(hashes.size, n => n).sorted_by(n => hashes[n]))
  var ranks = List.filled(sample[usual].size, 0)
  for rank, index in orders[usual] { ranks[index] = rank }

  var blanks = Blanks {}, lines = List<Line>()
  for index, record in sample[usual] {
    var peers = List<Parts>()
    for n, order in orders {
      if order.get(ranks[index]) is some(peer) and sample[n][peer].size == record.size {
        peers.push(sample[n][peer])
      }
    }

    miss_bytes = edit_bytes + record.sum(id => tokens.size_of(id))
    lines.push(List.filled_by(record.size, at => {
      blanks.cheapest_slot(at, peers.map(peer => peer[at]), miss_bytes, zones, tokens)
    }))
  }

  Template { lines, blank_count: blanks.columns.size }
}

fn commonest<T: Equal + Copy>(items: [T]) -> T {
  items.max_by(item => items.count(other => other == item)) else panic("a family has a zone")
}

// What each zone of a sample has in one slot.
type Column = List<StringId>

type Blanks {
  columns: List<Column> = [],
  // The first blank that has each value as its commonest.
  by_value: Map<StringId, u32> = Map(),
}

// A new blank costs every zone a token. A fixed value, or a blank that's filled in anyway, costs
// `miss_bytes` for each zone that has something else.
fn Blanks.cheapest_slot(
  edit self,
  at: Int,
  take column: Column,
  miss_bytes: Int,
  zones: Corpus,
  tokens: Tokens,
) -> Slot {
  blank_bytes = column.sum(id => tokens.size_of(id))
  value = commonest(column)
  misses = column.count(id => id != value)

  // Zones outside the family are unlikely to have a rare value, so the family has to pay for it.
  price = if Grain.fine.is_feature(zones, at, value) { 0 } else { tokens.size_of(value) }
  if price + misses * miss_bytes < blank_bytes { return :fixed(value) }

  if @by_value.get(value) is some(blank) {
    if differences(column, @columns[blank]) * miss_bytes < blank_bytes { return :blank(blank) }
  }

  fresh = u32(@columns.size)
  _ = @by_value.get_or_insert(value, fresh)
  @columns.push(column)
  :blank(fresh)
}

fn differences(a: Column, b: Column) -> Int {
  var count = 0
  for n, id in a { count += Int(b.get(n) != id) }
  count
}
