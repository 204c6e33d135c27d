// Turns supplied records into numbers, a tray at a time.
//
// Adding a zone only copies it into a tray. Once some trays are full, they're worked on side by
// side: each string has its domain cut out, and is looked for among the known ones. Only those that
// are new are left for one thread to number.
import ./hash
import ./interner { Id, Interner }
import ./pattern
import ./record { Record, put_head }
import ./values { Deposits, long_size }

// A tray is full once it has this many bytes.
const tray_size = 128 * 1024

// How many of a tray's long values are learned from.
const lesson_count = 2

// How many strings are asked for from memory before the first of them is needed.
const block_size = 64

// Every distinct string so far. A zone's shape is its heads' ids, of four bytes each.
pub data Known {
  heads: Interner = Interner.new(),
  values: Interner = Interner.new(),
  shapes: Interner = Interner.new(),
  long: Deposits = Deposits {},
}

// A string that's being looked for. `index` is its record's position in the tray, or its zone's.
data Query { index: Size, start: Size, end: Size, key: u64 }

pub type Tray {
  // Each zone's domain, and then each of its records' head and value, and where each of those ends.
  bytes: List<u8> = [],
  ends: List<Size> = [],
  pub readonly record_counts: List<Size> = [],
  // What's been found, and what's new.
  shapes: List<u8> = [],
  pub readonly value_ids: List<Id> = [],
  pub readonly shape_ids: List<Id> = [],
  new_heads: List<Query> = [],
  new_values: List<Query> = [],
  new_shapes: List<Query> = [],
  // The long values, squeezed, and the place in `bytes` of the first few as they were.
  squeezed: List<u8> = [],
  new_long: List<Query> = [],
  lessons: List<(Size, Size)> = [],
}

pub fn Tray.new() -> Tray { Tray {} }

pub inline fn Tray.is_full(self) -> Bool { @bytes.size >= tray_size }

pub inline fn Tray.add(edit self, domain: Str, records: [Record]) {
  @bytes.extend(domain)
  @ends.push(@bytes.size)
  @record_counts.push(records.size)
  for record in records {
    put_head(record, edit @bytes)
    @ends.push(@bytes.size)
    @bytes.extend(record.value)
    @ends.push(@bytes.size)
  }
}

pub fn Tray.remove_last(edit self) {
  count = @record_counts.pop() else panic("the tray has a zone")
  @ends.truncate(@ends.size - 1 - 2 * count)
  @bytes.truncate(@ends.last() else 0)
}

// Finds the ids of the strings that are already known.
pub fn Tray.look_up(edit self, known: Known) {
  record_count = @record_counts.sum()
  @shapes.grow_to(4 * record_count, 0)
  @value_ids.grow_to(record_count, 0)
  @shape_ids.grow_to(@record_counts.size, 0)

  var values = List<Query>(), long = List<Query>(), shapes = List<Query>(), domain = List<u8>()
  var item = 0, index = 0, start = 0
  for zone, count in @record_counts {
    domain.clear()
    domain.extend(@bytes[start..@ends[item]])
    start = @ends[item]
    zone_end = @ends[item + 2 * count]
    item += 1

    // One search of the whole zone is quicker than one for each string.
    var next_match = start + (@bytes[start..zone_end].find_bytes(domain) else zone_end)
    new_head_count = @new_heads.size
    for _ in 0..count {
      (value_start, value_end) = (@ends[item], @ends[item + 1])
      var head_end = value_start, end = value_end
      if next_match < value_end {
        if next_match < value_start {
          head_end = start + record.abstract_head(edit @bytes[start..value_start], domain)
        }

        end = value_start + pattern.abstract(edit @bytes[value_start..value_end], domain)
        next_match = value_end + (@bytes[value_end..zone_end].find_bytes(domain) else zone_end)
      }

      head = Query { index, start, end: head_end, key: hash.of(@bytes[start..head_end]) }
      if known.heads.find(@bytes[start..head_end], head.key) is some(id) {
        @shapes.store_le32(4 * index, id)
      } else {
        @new_heads.push(head)
      }

      if end - value_start < long_size {
        values.push(query(index, @bytes, value_start, end, known.values))
      } else {
        if @lessons.size < lesson_count { @lessons.push((value_start, end)) }
        offset = @squeezed.size
        known.long.squeezer.put(@bytes[value_start..end], edit @squeezed)
        long.push(query(index, @squeezed, offset, @squeezed.size, known.long.squeezed))
      }

      (item, index, start) = (item + 2, index + 1, value_end)
    }

    shape = query(zone, @shapes, 4 * (index - count), 4 * index, known.shapes)
    if @new_heads.size == new_head_count { shapes.push(shape) } else { @new_shapes.push(shape) }
    if values.size >= block_size or zone + 1 == @record_counts.size {
      answer(edit values, @bytes, known.values, edit @new_values, (at, id) => @value_ids[at] = id)
      answer(edit shapes, @shapes, known.shapes, edit @new_shapes, (at, id) => @shape_ids[at] = id)
      answer(
        edit long,
        @squeezed,
        known.long.squeezed,
        edit @new_long,
        (at, id) => @value_ids[at] = known.long.value_ids[id],
      )
    }
  }
}

inline fn query(index: Size, bytes: [u8], start: Size, end: Size, strings: Interner) -> Query {
  key = hash.of(bytes[start..end])
  strings.prefetch(key)
  Query { index, start, end, key }
}

// Gives `found` the index and the id of each query whose string is known, and moves the others to
// `new`.
inline fn answer(
  edit queries: List<Query>,
  bytes: [u8],
  strings: Interner,
  edit new: List<Query>,
  found: fn(Size, Id),
) {
  for one in queries {
    if strings.guess(one.key) is some(id) { strings.string(id).prefetch(0) }
  }

  for one in queries {
    if strings.find(bytes[one.start..one.end], one.key) is some(id) {
      found(one.index, id)
    } else {
      new.push(one)
    }
  }

  queries.clear()
}

// Numbers the strings that `look_up` didn't find.
pub fn Tray.number_the_rest(edit self, edit known: Known) {
  intern_each(
    @new_heads,
    @bytes,
    edit known.heads,
    (index, id) => @shapes.store_le32(4 * index, id),
  )
  intern_each(@new_values, @bytes, edit known.values, (index, id) => @value_ids[index] = id)
  for (start, end) in @lessons { known.long.squeezer.learn(@bytes[start..end]) }
  for at, one in @new_long {
    if @new_long.get(at + 8) is some(later) { known.long.squeezed.prefetch(later.key) }
    @value_ids[one.index] =
      known.long.add(@squeezed[one.start..one.end], one.key, edit known.values)
  }

  // A shape with a new head has only just been completed.
  for edit shape in @new_shapes { shape.key = hash.of(@shapes[shape.start..shape.end]) }
  intern_each(@new_shapes, @shapes, edit known.shapes, (zone, id) => @shape_ids[zone] = id)
}

inline fn intern_each(queries: [Query], bytes: [u8], edit strings: Interner, found: fn(Size, Id)) {
  for at, one in queries {
    if queries.get(at + 8) is some(later) {
      strings.prefetch(later.key)
      bytes.prefetch(later.start)
    }

    found(one.index, strings.intern(bytes[one.start..one.end], one.key))
  }
}

// Empties the tray, and keeps its room.
pub fn Tray.clear(edit self) {
  @bytes.clear()
  @ends.clear()
  @record_counts.clear()
  @shapes.clear()
  @value_ids.clear()
  @shape_ids.clear()
  @new_heads.clear()
  @new_values.clear()
  @new_shapes.clear()
  @squeezed.clear()
  @new_long.clear()
  @lessons.clear()
}
