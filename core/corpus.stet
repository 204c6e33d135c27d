// The zones that have been supplied so far, with each distinct head and value replaced by a number.
//
// A zone's shape is its records' heads, in order. Many zones have the same one, so shapes are
// numbered too.
import bitset { BitSet }
import parallel
import ./hash
import ./interner { Id, Interner }
import ./names
import ./packed { Packed }
import ./pattern
import ./record { Record, put_head }
import ./wire

// A zone's number is the order in which it was added.
pub data Corpus {
  domains: Packed,
  // How many labels each domain has.
  depths: BitSet,
  // The numbers of the zones that have another zone under them.
  parents: BitSet,
  heads: Strings,
  values: Strings,
  shapes: Packed,
  shape_ids: List<Id>,
  // Every record's value, and where each zone's end.
  value_ids: List<Id>,
  ends: List<Size>,
}

// `counts` says how often each string occurs.
pub data Strings { items: Packed, counts: List<Size> }

// One zone's records. Its shape has four bytes for each head's id.
pub data Records { shape: [u8], values: [Id] }

pub inline fn Records.head(self, index: Int) -> Id { @shape.load_le32(4 * index) }

pub inline fn Corpus.zone_count(self) -> Size { @ends.size }

inline fn Corpus.values_of(self, zone: Int) -> [Id] {
  @value_ids[if zone == 0 { 0 } else { @ends[zone - 1] }..@ends[zone]]
}

pub inline fn Corpus.record_count(self, zone: Int) -> Size { @values_of(zone).size }

pub inline fn Corpus.records(self, zone: Int) -> Records {
  Records { shape: @shapes.item(@shape_ids[zone]), values: @values_of(zone) }
}

pub inline fn each_head(shape: [u8], visit: fn(Id)) {
  for index in 0..shape.size / 4 { visit(shape.load_le32(4 * index)) }
}

// A corpus that's still being added to.
pub type Collector {
  domains: Interner = Interner.new(),
  depths: BitSet = BitSet.new(),
  heads: Interner = Interner.new(),
  values: Interner = Interner.new(),
  shapes: Interner = Interner.new(),
  shape_ids: List<Id> = [],
  value_ids: List<Id> = [],
  ends: List<Size> = [],
}

pub fn Collector.new() -> Collector { Collector {} }

// Adds the zone of a canonical domain, or returns false if that already has one.
pub fn Collector.add(edit self, domain: Str, records: [Record]) -> ignorable Bool {
  if @domains.intern(domain, hash.of(domain)) < @ends.size { return false }

  var buffer = List<u8>(), shape = List<u8>()
  for record in records {
    buffer.clear()
    put_head(record, domain, edit buffer)
    shape.put_le32(@heads.intern(buffer, hash.of(buffer)))
    buffer.clear()
    pattern.abstract(record.value, domain, edit buffer)
    @value_ids.push(@values.intern(buffer, hash.of(buffer)))
  }

  @depths.add(names.depth(domain))
  @shape_ids.push(@shapes.intern(shape, hash.of(shape)))
  @ends.push(@value_ids.size)
  true
}

pub fn Collector.finish(take self) -> Corpus {
  parents = parents_among(@domains, @depths)
  shapes = (take @shapes).into_strings()
  var head_counts = List.filled(@heads.count(), Size(0))
  for shape, count in tally(@shape_ids, shapes.count()) {
    each_head(shapes.item(shape), head => head_counts[head] += count)
  }

  heads = Strings { items: (take @heads).into_strings(), counts: head_counts }
  value_items = (take @values).into_strings()
  value_counts = tally(@value_ids, value_items.count())
  Corpus {
    domains: (take @domains).into_strings(),
    depths: @depths,
    parents,
    heads,
    values: Strings { items: value_items, counts: value_counts },
    shapes,
    shape_ids: @shape_ids,
    value_ids: @value_ids,
    ends: @ends,
  }
}

// How often each id below `count` occurs.
fn tally(ids: [Id], count: Size) -> List<Size> {
  var counts = List.filled(count, Size(0))
  for id in ids { counts[id] += 1 }
  counts
}

fn parents_among(domains: Interner, depths: BitSet) -> BitSet {
  parallel.fold(
    domains.count(),
    16,
    BitSet.new(),
    (edit parents, child) => {
      var name = wire.text(domains.string(child)), depth = names.depth(name)
      while names.parent(name) is some(above) {
        (name, depth) = (above, depth - 1)
        if depths.has(depth) and domains.find(name, hash.of(name)) is some(zone) {
          parents.add(zone)
        }
      }
    },
    (edit parents, take more) => parents.add_all(more),
  )
}
