// The zones that have been supplied so far, with each distinct head and value replaced by a number.
//
// A zone's shape is its records' heads, in order. Many zones have the same one, so shapes are
// numbered too.
import bitset { BitSet }
import parallel
import ./hash
import ./intake { Known, Tray }
import ./interner { Id, Interner }
import ./names
import ./packed { Packed }
import ./record { Record }
import ./values { Long }

// A zone's number is the order in which it was added.
pub data Collected { domains: Domains, zones: Corpus, long: Long }

pub data Domains {
  names: Packed,
  // How a zone spells its domain, by the zone's number, if that's with capitals.
  spellings: Map<Size, Text>,
  // How many labels each domain has.
  depths: BitSet,
  // The numbers of the zones that have another zone under them.
  parents: BitSet,
  // The domains that are under another.
  children: Interner,
}

pub data Corpus {
  heads: Strings,
  values: Strings,
  shapes: Packed,
  shape_ids: List<Id>,
  // Every record's value, and where each zone's end.
  value_ids: List<Id>,
  ends: List<Size>,
}

// `counts` says how often each string occurs.
pub data Strings { items: Packed, counts: List<Size> }

// One zone's records. Its shape has four bytes for each head's id.
pub data Records { shape: [u8], values: [Id] }

pub spec fn Records.head_at(self, index: Int) -> Id { @shape.le32(4 * index) else 0 }

pub inline fn Records.head(self, index: Int) -> Id {
  claim result == @head_at(index)

  @shape.load_le32(4 * index)
}

pub inline fn Records.prefetch(self) {
  @shape.prefetch(0)
  @shape.prefetch(@shape.size - 1)
  @values.prefetch(0)
  @values.prefetch(@values.size - 1)
}

pub inline fn Corpus.zone_count(self) -> Size { @ends.size }

inline fn Corpus.values_of(self, zone: Int) -> [Id] {
  @value_ids[if zone == 0 { 0 } else { @ends[zone - 1] }..@ends[zone]]
}

pub inline fn Corpus.record_count(self, zone: Int) -> Size { @values_of(zone).size }

// Any zone's records, which are empty if there's no such zone.
pub spec fn Corpus.records_at(self, zone: Int) -> Records {
  end = min(@ends.get(zone) else 0, @value_ids.size)
  Records {
    shape: @shapes.at(@shape_ids.get(zone) else 0),
    values: @value_ids[min(@ends.get(zone - 1) else 0, end)..end],
  }
}

pub inline fn Corpus.records(self, zone: Int) -> Records {
  claim result == @records_at(zone)

  Records { shape: @shapes.item(@shape_ids[zone]), values: @values_of(zone) }
}

// Asks for the shapes of the zones that come soon after this one.
pub inline fn Corpus.prefetch_shapes_after(self, zone: Int) {
  if @shape_ids.get(zone + 8) is some(far) { @shapes.prefetch_end(far) }
  if @shape_ids.get(zone + 4) is some(near) { @shapes.prefetch(near) }
}

pub inline fn each_head(shape: [u8], visit: fn(Id)) {
  for index in 0..shape.size / 4 { visit(shape.load_le32(4 * index)) }
}

// How many trays are filled before they're worked on.
pub const tray_count = 8

// A corpus that's still being added to. The zones in `trays` come after those in `ends`.
pub type Collector {
  domains: Interner = Interner.new(),
  spellings: Map<Size, Text> = Map(),
  depths: BitSet = BitSet.new(),
  known: Known = Known {},
  shape_ids: List<Id> = [],
  value_ids: List<Id> = [],
  ends: List<Size> = [],
  trays: List<Tray> = [Tray.new()],
  // The tray that's being filled.
  open: Size = 0,
}

pub fn Collector.new() -> Collector { Collector {} }

// Adds the zone of a canonical domain, or returns false if that already has one.
pub fn Collector.add(edit self, domain: Str, records: [Record]) -> ignorable Bool {
  // The records are copied while the domain's slot is fetched.
  key = hash.of(domain)
  @domains.prefetch(key)
  @trays[@open].add(domain, records)
  count = @domains.count()
  if @domains.intern(domain, key) < count {
    @trays[@open].remove_last()
    return false
  }

  @depths.add(names.depth(domain))
  if @trays[@open].is_full() {
    @open += 1
    if @open == tray_count {
      @empty_trays()
    } else if @open == @trays.size {
      @trays.push(Tray.new())
    }
  }

  true
}

fn Collector.empty_trays(edit self) {
  @trays.parallel_each((_, edit tray) => tray.look_up(@known))
  for edit tray in @trays {
    tray.number_the_rest(edit @known)
    for (zone, spelling) in tray.spellings { @spellings[@ends.size + zone] = spelling }
    var end = @value_ids.size
    tray.each_record_count(count => {
      end += count
      @ends.push(end)
    })

    @shape_ids.extend(tray.shape_ids)
    @value_ids.extend(tray.value_ids)
    tray.clear()
  }

  @open = 0
}

pub fn Collector.finish(take self) -> Collected {
  @empty_trays()
  (parents, children) = nesting_of(@domains, @depths)
  Known { heads, values, shapes, long } = take @known
  var head_counts = List.filled(heads.count(), Size(0))
  for shape, count in tally(@shape_ids, shapes.count()) {
    each_head(shapes.string(shape), head => head_counts[head] += count)
  }

  value_counts = tally(@value_ids, values.count())
  zones = Corpus {
    heads: Strings { items: heads.into_strings(), counts: head_counts },
    values: Strings { items: values.into_strings(), counts: value_counts },
    shapes: shapes.into_strings(),
    shape_ids: @shape_ids,
    value_ids: @value_ids,
    ends: @ends,
  }

  domains = Domains {
    names: (take @domains).into_strings(),
    spellings: take @spellings,
    depths: @depths,
    parents,
    children,
  }

  Collected { domains, zones, long: long.finish() }
}

// How often each id below `count` occurs.
fn tally(ids: [Id], count: Size) -> List<Size> {
  parts = ids.chunks(max(ids.size.ceil_div(4), 8 * count) + 1).list()
  var tallies = parallel.map(parts, part => {
    var counts = List.filled(count, Size(0))
    for id in part { counts[id] += 1 }
    counts
  })

  var total = tallies.pop() else []
  for counts in tallies {
    for id, more in counts { total[id] += more }
  }

  total
}

// The numbers of the domains that have another under them, and the domains that are under another.
fn nesting_of(domains: Interner, depths: BitSet) -> (BitSet, Interner) {
  pairs = parallel.fold(
    domains.count(),
    16,
    List<(Id, Id)>(),
    (edit found, child) => if parent_of(domains.string(child), domains, depths) is some(parent) {
      found.push((parent, Id(child)))
    },
    (edit found, take more) => found.append(more),
  )

  var parents = BitSet.new(), children = Packed.new()
  for (parent, child) in pairs {
    parents.add(parent)
    children.push(domains.string(child))
  }

  (parents, Interner.of(children))
}

// The closest domain that another is under.
inline fn parent_of(child: [u8], domains: Interner, depths: BitSet) -> Id? {
  var name = child, depth = names.depth(child)
  loop {
    (name, depth) = (try name.cut('.').1, depth - 1)
    if depths.has(depth) and domains.find(name, hash.of(name)) is some(zone) { return zone }
  }
}
