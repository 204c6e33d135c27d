// Sorts zones into families that look alike, and drafts a template for a family.
//
// A family's zones have the same common heads, though maybe in another order.
import parallel
import splitmix
import ./corpus { Corpus, Records, each_head }
import ./dictionary { Tokens }
import ./interner { Id }
import ./rows { Vocabulary }
import ./template { Line, Slot, Template }

// The numbers of a family's zones.
pub type Family = [u32]

// How many of a family's zones have a say in its template.
const sample_size = 32

// About what it takes to replace one of a template's lines, besides the new value.
pub const edit_bytes = 4

// The families are numbered from the largest down, and `zones` has each one's zones in turn.
pub type Families { pub readonly by_shape: List<u32>, zones: List<u32>, starts: List<Size> }

pub fn Families.count(self) -> Size { @starts.size - 1 }

pub fn Families.members(self, family: Int) -> Family {
  @zones[@starts[family]..@starts[family + 1]]
}

// Whether the head could be a template's.
inline fn is_common(head: Id, zones: Corpus) -> Bool {
  zones.heads.counts[head] >= 2 + zones.zone_count() / 1024
}

pub fn group(zones: Corpus) -> Families {
  // A collision can only make a template worse, and never wrong.
  hashes = parallel.filled_by(zones.shapes.count(), shape => {
    var hash: u64 = 0
    each_head(zones.shapes.item(shape), head => if is_common(head, zones) {
      hash = hash +% splitmix.mix(u64(head) + 1)
    })

    hash
  })

  var sizes = Map<u64, Size>()
  var by_shape = hashes.map(hash => u32(sizes.position_or_insert(hash, 0)))
  for shape in zones.shape_ids { sizes.value_at(by_shape[shape]) += 1 }

  var order = List.filled_by(sizes.size, found => u32(found))
  order.sort_by_int(found => -sizes.value_at(found))
  var ranks = List.filled(order.size, u32(0)), starts: List<Size> = [0]
  for rank, found in order {
    ranks[found] = u32(rank)
    starts.push(starts[rank] + sizes.value_at(found))
  }

  for edit family in by_shape { family = ranks[family] }
  var members = List.filled(zones.zone_count(), u32(0)), next = copy starts
  for zone, shape in zones.shape_ids {
    members[next[by_shape[shape]]] = u32(zone)
    next[by_shape[shape]] += 1
  }

  Families { by_shape, zones: members, starts }
}

// Some of a family's zones, evenly spaced.
pub fn sample_of(family: Family, zones: Corpus) -> List<Records> {
  from zones

  count = min(family.size, sample_size)
  List.filled_by(count, n => zones.records(family[n * family.size / count]))
}

data Pair { head: Id, value: Id }

// The template has the sample's common records, in their usual order.
pub fn draft(sample: [Records], zones: Corpus, tokens: Vocabulary) -> Template {
  common = sample.map(records => {
    List
      .filled_by(records.values.size, at => Pair {
        head: records.head(at),
        value: records.values[at],
      })
      .into_filtered(pair => is_common(pair.head, zones))
  })

  heads = common.map(pairs => pairs.map(pair => pair.head))
  usual = heads.find(commonest(heads)) else panic("the commonest is one of them")

  // Sorted by head, the zones' records correspond.
  orders = heads.map(ids => List.filled_by(ids.size, n => n).sorted_by(n => ids[n]))
  var ranks = List.filled(heads[usual].size, 0)
  for rank, index in orders[usual] { ranks[index] = rank }

  var blanks = Blanks {}, lines = List<Line>()
  for index, head in heads[usual] {
    var column = Column()
    for n, order in orders {
      if order.get(ranks[index]) is some(peer) { column.push(common[n][peer].value) }
    }

    lines.push(Line { head, value: blanks.cheapest_slot(column, zones, tokens.values) })
  }

  Template { lines, blank_count: blanks.columns.size }
}

fn commonest<T: Equal + Copy>(items: [T]) -> T {
  if 2 * items.count(other => other == items[0]) > items.size { return items[0] }
  items.max_by(item => items.count(other => other == item)) else panic("a family has a zone")
}

// What each zone of a sample has in one line.
type Column = List<Id>

type Blanks {
  columns: List<Column> = [],
  // The first blank that has each value as its commonest.
  by_value: Map<Id, u32> = Map(),
}

// A new blank costs every zone a token. A fixed value, or a blank that's filled in anyway, costs
// `miss_bytes` for each zone that has something else.
fn Blanks.cheapest_slot(edit self, take column: Column, zones: Corpus, tokens: Tokens) -> Slot {
  blank_bytes = column.sum(id => tokens.size_of(id))
  value = commonest(column)
  miss_bytes = edit_bytes + tokens.size_of(value)
  misses = column.count(id => id != value)

  // Zones outside the family are unlikely to have a rare value, so the family has to pay for it.
  is_popular = zones.values.counts[value] >= max(zones.zone_count() / 64, 8)
  price = if is_popular { 0 } else { tokens.size_of(value) }
  if price + misses * miss_bytes < blank_bytes and tokens.number_of(value) is not none {
    return :fixed(value)
  }

  if @by_value.get(value) is some(blank) {
    if differences(column, @columns[blank]) * miss_bytes < blank_bytes { return :blank(blank) }
  }

  fresh = u32(@columns.size)
  _ = @by_value.get_or_insert(value, fresh)
  @columns.push(column)
  :blank(fresh)
}

fn differences(a: Column, b: Column) -> Int {
  var count = 0
  for n, id in a { count += Int(b.get(n) != id) }
  count
}
