// The templates that have been found so far, with a quick way to guess which ones suit a zone.
import ./corpus { Records }
import ./hash
import ./interner { Id }
import ./template { Template }

// Only the first few templates are offered to other families. Those are the largest families'.
const offered_count = 512

// How many templates a zone is measured against.
const shortlist_size = 3

const sketch_words = 8

// A bit for each head and each value, chosen by its hash.
type Sketch { words: [u64; sketch_words] = [0; sketch_words] }

inline fn Sketch.add(edit self, id: Id, is_head: Bool) {
  bit = hash.below(hash.step(0, u64(id), u64(Int(is_head))), 64 * sketch_words)
  @words[bit / 64] |= u64(1) << (bit % 64)
}

// How many of a template's bits a zone has, less how many it lacks.
inline fn Sketch.likeness(self, zone: Sketch) -> Int {
  var likeness = 0
  for k in 0..sketch_words {
    likeness += 2 * (@words[k] & zone.words[k]).count_ones() - @words[k].count_ones()
  }

  likeness
}

pub type Catalog { pub readonly templates: List<Template> = [], sketches: List<Sketch> = [] }

pub fn Catalog.new() -> Catalog { Catalog {} }

// Returns the template's number.
pub fn Catalog.add(edit self, take template: Template) -> Size {
  var sketch = Sketch {}
  for line in template.lines {
    sketch.add(line.head, true)
    if line.value is :fixed(id) { sketch.add(id, false) }
  }

  if @sketches.size < offered_count { @sketches.push(sketch) }
  @templates.push(template)
  @templates.size - 1
}

// The numbers of the templates that are most like the zone.
pub simd fn Catalog.shortlist(self, records: Records) -> List<Size> {
  var zone = Sketch {}
  for index, value in records.values {
    zone.add(records.head(index), true)
    zone.add(value, false)
  }

  var best = List<(Int, Size)>()
  for number, sketch in @sketches {
    likeness = sketch.likeness(zone)
    if best.size == shortlist_size and likeness <= best[shortlist_size - 1].0 { continue }
    best.insert(best.count(other => other.0 >= likeness), (likeness, number))
    best.truncate(shortlist_size)
  }

  best.map(one => one.1)
}
