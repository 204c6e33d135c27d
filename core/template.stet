// A template is a list of records with blanks in them. A zone is described by how it differs from
// one.
import ./corpus { Parts, StringId }

// A blank may appear more than once, and then has the same value everywhere.
pub type Slot = fixed(StringId) | blank(u32)

// A slot for each part of a record.
pub type Line = List<Slot>

pub data Template { lines: List<Line>, blank_count: Size }

// An addition is the zone's record with that index. A jump says which line is the template's next,
// so it makes a removal, a repeat or a change of order.
pub type Change = add(Size) | jump(Size)

// Keeps the template's next few lines, and then makes a change.
pub data Edit { kept: Size, change: Change }

// The lines that are left after the last edit are kept. A blank that no kept line has needs no
// value.
pub data Difference { values: List<StringId?> = [], edits: List<Edit> = [] }

// How many lines a record is tried against, so that fitting a huge zone takes linear time.
const search_width = 64

// Sets `difference` to one that turns the template into these records. Any records fit any
// template, as additions if need be.
pub fn Template.fit(self, records: [Parts], edit difference: Difference) {
  difference.values.clear()
  difference.values.grow_by(@blank_count, none)
  difference.edits.clear()

  var next = 0, kept = 0
  for index, record in records {
    found = @fill_nearest_line(next, record, edit difference.values) else {
      difference.edits.push(Edit { kept, change: :add(index) })
      kept = 0
      continue
    }

    if found != next {
      difference.edits.push(Edit { kept, change: :jump(found) })
      kept = 0
    }

    kept += 1
    next = found + 1
  }

  if next < @lines.size {
    difference.edits.push(Edit { kept, change: :jump(@lines.size) })
  }
}

// Finds a line for the record, starting at `next` and going round to the top.
inline fn Template.fill_nearest_line(
  self,
  next: Int,
  record: Parts,
  edit values: [StringId?],
) -> Size? {
  for step in 0..min(@lines.size, search_width) {
    index = if next + step < @lines.size { next + step } else { next + step - @lines.size }
    if fill(@lines[index], record, edit values) { return index }
  }

  none
}

// Gives the line's empty blanks the record's values, and says whether the line is then the record.
inline fn fill(line: Line, record: Parts, edit values: [StringId?]) -> Bool {
  if line.size != record.size or not agrees(line, record, values) { return false }
  for at, slot in line {
    if slot is :blank(blank) { values[blank] = record[at] }
  }

  // A blank that's in the line twice may just have been given two different values.
  agrees(line, record, values)
}

inline fn agrees(line: Line, record: Parts, values: [StringId?]) -> Bool {
  for at, slot in line {
    expected = match slot {
      :fixed(id) => id
      :blank(blank) => values[blank] else continue
    }

    if expected != record[at] { return false }
  }

  true
}
