// Turns supplied records into numbers, a tray at a time.
//
// Adding a zone only copies it into a tray. Once some trays are full, they're worked on side by
// side: each string has its domain cut out, and is looked for among the known ones. Only those that
// are new are left for one thread to number.
import bitset { BitSet }
import ./hash
import ./interner { Id, Interner }
import ./memo { Key, Memo }
import ./pattern { Cutter }
import ./record { Head, Record }
import ./spelling
import ./values { Deposits, long_size }
import ./wire { Reader, store_bytes, store_number, text }

// A tray is full once it has this many bytes.
pub const tray_size = 512 * 1024

// How many of a tray's long values are learned from.
const lesson_count = 2

// How many strings are asked for from memory before the first of them is needed.
const block_size = 256

// How many slots a tray's memos have.
const remembered_heads = 1024
const remembered_values = 4096

// Every distinct string so far. A zone's shape is its heads' ids, of four bytes each.
pub data Known {
  heads: Interner = Interner.new(),
  values: Interner = Interner.new(),
  shapes: Interner = Interner.new(),
  long: Deposits = Deposits {},
}

// A string that's being looked for. `index` is its record's position in the tray, or its zone's.
data Query { index: Size, start: Size, end: Size, key: u64 }

// Where a zone's domain starts in a tray's bytes, and where its records start and end.
data Span { start: Size, records_start: Size, end: Size, record_count: Size }

pub type Tray {
  // Each zone's domain, and then each of its records' head and value, as strings. There's room
  // after the last zone for `memo.reach` bytes to be read.
  bytes: List<u8> = [],
  zones: List<Span> = [],
  // What's been found, and what's new.
  shapes: List<u8> = [],
  pub readonly value_ids: List<Id> = [],
  pub readonly shape_ids: List<Id> = [],
  // The position of each zone that spells its domain with capitals, and that spelling.
  pub readonly spellings: List<(Size, Text)> = [],
  new_heads: List<Query> = [],
  new_values: List<Query> = [],
  new_shapes: List<Query> = [],
  // The long values, squeezed, and the place in `bytes` of the first few as they were.
  squeezed: List<u8> = [],
  new_long: List<Query> = [],
  with_colons: BitSet = BitSet.new(),
  lessons: List<(Size, Size)> = [],
}

pub fn Tray.new() -> Tray { Tray {} }

inline fn Tray.used(self) -> Size { @zones.last()?.end else 0 }

pub inline fn Tray.is_full(self) -> Bool { @used() >= tray_size }

pub inline fn Tray.each_record_count(self, visit: fn(Size)) {
  for zone in @zones { visit(zone.record_count) }
}

pub inline fn Tray.add(edit self, domain: Str, records: [Record]) {
  start = @used()
  room = start
    + domain.size
    + 8
    + memo.reach
    + records.sum(one => 32 + one.name.size + one.kind.size + one.value.size)
  if @bytes.size < room { @bytes.grow_to(room + room / 8, 0) }
  end = store_zone(domain, records, edit @bytes, start)
  @zones.push(Span { start, records_start: start + domain.size, end, record_count: records.size })
}

fn store_zone(domain: Str, records: [Record], edit room: [u8], start: Size) -> Size {
  var at = store_bytes(edit room, start, domain)
  for one in records {
    at = record.store_head(one, edit room, at)
    at = store_number(edit room, at, one.value.size)
    at = store_bytes(edit room, at, one.value)
  }

  at
}

pub fn Tray.remove_last(edit self) { @zones.pop() }

// The short strings that were found lately, and the strings that haven't been looked for yet.
type Scratch {
  recent_heads: Memo,
  recent_values: Memo,
  values: List<Query> = [],
  long: List<Query> = [],
  shapes: List<Query> = [],
}

// Finds the ids of the strings that are already known.
pub fn Tray.look_up(edit self, known: Known) {
  record_count = @zones.sum(zone => zone.record_count)
  @shapes.grow_to(4 * record_count, 0)
  @value_ids.grow_to(record_count, 0)
  @shape_ids.grow_to(@zones.size, 0)
  var scratch = Scratch {
    recent_heads: Memo(min(record_count + 1, remembered_heads)),
    recent_values: Memo(min(record_count + 1, remembered_values)),
  }

  // A zone's spelling is its canonical domain, unless its records turn out to prefer capitals.
  var zone_spelling = List<u8>(), index = 0
  for number in 0..@zones.size {
    zone = copy @zones[number]
    zone_spelling.clear()
    zone_spelling.extend(@bytes[zone.start..zone.records_start])
    var cutter = Cutter(zone_spelling, @bytes, zone.records_start, zone.end)
    (records, found) = (@bytes[zone.records_start..zone.end], cutter.next - zone.records_start)
    if spelling.with_capitals(zone_spelling, records, found) is some(own) {
      @spellings.push((number, text(own)))
      zone_spelling = own
      cutter = Cutter(zone_spelling, @bytes, zone.records_start, zone.end)
    }

    new_head_count = @new_heads.size
    @read_zone(zone, cutter, index, known, edit scratch)

    shape = query(number, @shapes, 4 * index, 4 * (index + zone.record_count), known.shapes)
    if @new_heads.size == new_head_count {
      scratch.shapes.push(shape)
    } else {
      @new_shapes.push(shape)
    }

    index += zone.record_count
    if scratch.values.size + scratch.shapes.size >= block_size { @answer_all(edit scratch, known) }
  }

  @answer_all(edit scratch, known)
}

// `first` is the index of the zone's first record in the tray.
inline fn Tray.read_zone(
  edit self,
  zone: Span,
  take cutter: Cutter,
  first: Size,
  known: Known,
  edit scratch: Scratch,
) {
  var at = zone.records_start
  for index in first..first + zone.record_count {
    var reader = Reader(@bytes, at)
    head = reader.part()
    value = reader.part()
    (head_start, value_start, value_end) = (Size(head.at), Size(value.at), Size(reader.at))
    var head_end = head.bytes.size, end = value_end
    if cutter.has_match_before(head_end) {
      name_start = head_end - Head.read(head).name.size
      head_end = cutter.cut_name(edit @bytes, name_start, head_end)
    }

    if cutter.has_match_before(value_end) { end = cutter.cut(edit @bytes, value_start, value_end) }
    @find_head(index, head_start, head_end, known.heads, edit scratch.recent_heads)
    @find_value(index, value_start, end, known, edit scratch)
    at = value_end
  }
}

inline fn Tray.find_head(
  edit self,
  index: Size,
  start: Size,
  end: Size,
  heads: Interner,
  edit recent: Memo,
) {
  is_short = end - start <= memo.longest
  if is_short and recent.find(Key.of(@bytes, start, end - start)) is some(id) {
    return @shapes.store_le32(4 * index, id)
  }

  key = hash.of(@bytes[start..end])
  id = heads.find(@bytes[start..end], key)
    else return @new_heads.push(Query { index, start, end, key })
  @shapes.store_le32(4 * index, id)
  if is_short { recent.put(Key.of(@bytes, start, end - start), id) }
}

inline fn Tray.find_value(
  edit self,
  index: Size,
  start: Size,
  end: Size,
  known: Known,
  edit scratch: Scratch,
) {
  if end - start <= memo.longest
      and scratch.recent_values.find(Key.of(@bytes, start, end - start)) is some(id) {
    @value_ids[index] = id
  } else if end - start < long_size {
    scratch.values.push(query(index, @bytes, start, end, known.values))
  } else {
    if @lessons.size < lesson_count { @lessons.push((start, end)) }
    offset = @squeezed.size
    known.long.squeezer.put(@bytes[start..end], edit @squeezed)
    if @bytes[start..end].has(':') { @with_colons.add(index) }
    scratch.long.push(query(index, @squeezed, offset, @squeezed.size, known.long.squeezed))
  }
}

inline fn query(index: Size, bytes: [u8], start: Size, end: Size, strings: Interner) -> Query {
  key = hash.of(bytes[start..end])
  strings.prefetch(key)
  Query { index, start, end, key }
}

fn Tray.answer_all(edit self, edit scratch: Scratch, known: Known) {
  answer(edit scratch.values, @bytes, known.values, edit @new_values, (one, id) => {
    @value_ids[one.index] = id
    size = one.end - one.start
    if size <= memo.longest {
      scratch.recent_values.put(Key.of(@bytes, one.start, size), id)
    }
  })

  answer(edit scratch.long, @squeezed, known.long.squeezed, edit @new_long, (one, id) => {
    @value_ids[one.index] = known.long.value_ids[id]
  })

  answer(edit scratch.shapes, @shapes, known.shapes, edit @new_shapes, (one, id) => {
    @shape_ids[one.index] = id
  })
}

// Gives `found` each query whose string is known, with its id, and moves the others to `new`.
inline fn answer(
  edit queries: List<Query>,
  bytes: [u8],
  known: Interner,
  edit new: List<Query>,
  found: fn(Query, Id),
) {
  guesses = queries.filter_map(one => known.guess(one.key))
  for id in guesses { known.strings.prefetch_end(id) }
  for id in guesses { known.strings.prefetch(id) }
  for one in queries {
    if known.find(bytes[one.start..one.end], one.key) is some(id) {
      found(one, id)
    } else {
      new.push(one)
    }
  }

  queries.clear()
}

// Numbers the strings that `look_up` didn't find.
pub fn Tray.number_the_rest(edit self, edit known: Known) {
  intern_each(
    @new_heads,
    @bytes,
    edit known.heads,
    (index, id) => @shapes.store_le32(4 * index, id),
  )
  intern_each(@new_values, @bytes, edit known.values, (index, id) => @value_ids[index] = id)
  for (start, end) in @lessons { known.long.squeezer.learn(@bytes[start..end]) }
  for at, one in @new_long {
    if @new_long.get(at + 8) is some(later) { known.long.squeezed.prefetch(later.key) }
    @value_ids[one.index] = known.long.add(
      @squeezed[one.start..one.end],
      one.key,
      @with_colons.has(one.index),
      edit known.values,
    )
  }

  // A shape with a new head has only just been completed.
  for edit shape in @new_shapes { shape.key = hash.of(@shapes[shape.start..shape.end]) }
  intern_each(@new_shapes, @shapes, edit known.shapes, (zone, id) => @shape_ids[zone] = id)
}

inline fn intern_each(queries: [Query], bytes: [u8], edit strings: Interner, found: fn(Size, Id)) {
  for at, one in queries {
    if queries.get(at + 8) is some(later) {
      strings.prefetch(later.key)
      bytes.prefetch(later.start)
    }

    found(one.index, strings.intern(bytes[one.start..one.end], one.key))
  }
}

// Empties the tray, and keeps its room.
pub fn Tray.clear(edit self) {
  @zones.clear()
  @shapes.clear()
  @value_ids.clear()
  @shape_ids.clear()
  @spellings.clear()
  @new_heads.clear()
  @new_values.clear()
  @new_shapes.clear()
  @squeezed.clear()
  @new_long.clear()
  @with_colons.clear()
  @lessons.clear()
}
