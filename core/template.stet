// A template is a list of records with blanks for some of their values. A zone is described by how
// it differs from one.
import ./corpus { Records }
import ./interner { Id }

// A blank may appear more than once, and then has the same value everywhere.
pub type Slot = fixed(Id) | blank(u32)

pub data Line { head: Id, value: Slot }

pub data Template { lines: List<Line>, blank_count: Size }

// An addition is the zone's record with that index. A jump says which line is the template's next,
// so it makes a removal, a repeat or a change of order.
pub type Change = add(Size) | jump(Size)

// Keeps the template's next few lines, and then makes a change.
pub data Edit { kept: Size, change: Change }

// The lines that are left after the last edit are kept. A blank that no kept line has needs no
// value.
pub data Difference { values: List<Id?> = [], edits: List<Edit> = [] }

// Whether a template is short enough to be worth trying. Using one takes time for each of its
// lines, even those that are left out.
pub inline fn Template.may_suit(self, records: Records) -> Bool {
  @lines.size <= 2 * records.values.size + 16
}

// How many lines a record is tried against, so that fitting a huge zone takes linear time.
const search_width = 64

// Sets `difference` to one that turns the template into these records. Any records fit any
// template, as additions if need be.
pub inline fn Template.fit(self, records: Records, edit difference: Difference) {
  difference.values.clear()
  difference.values.grow_by(@blank_count, none)
  difference.edits.clear()

  var next = 0, kept = 0
  for index, value in records.values {
    found = @fill_nearest_line(next, records.head(index), value, edit difference.values) else {
      difference.edits.push(Edit { kept, change: :add(index) })
      kept = 0
      continue
    }

    if found != next {
      difference.edits.push(Edit { kept, change: :jump(found) })
      kept = 0
    }

    kept += 1
    next = found + 1
  }

  if next < @lines.size {
    difference.edits.push(Edit { kept, change: :jump(@lines.size) })
  }
}

// Finds a line for a record, starting at `next` and going round to the top.
inline fn Template.fill_nearest_line(
  self,
  next: Int,
  head: Id,
  value: Id,
  edit values: [Id?],
) -> Size? {
  for step in 0..min(@lines.size, search_width) {
    index = if next + step < @lines.size { next + step } else { next + step - @lines.size }
    if @lines[index].head == head and fill(@lines[index].value, value, edit values) { return index }
  }

  none
}

// Gives the slot the value if it's an empty blank, and says whether it then has that value.
inline fn fill(slot: Slot, value: Id, edit values: [Id?]) -> Bool {
  match slot {
    :fixed(id) => id == value
    :blank(blank) => {
      if values[blank] is some(id) { return id == value }
      values[blank] = value
      true
    }
  }
}
