// A template is a list of records with blanks for some of their values. A zone is described by how
// it differs from one.
import ./corpus { Records }
import ./interner { Id }

// A blank may appear more than once, and then has the same value everywhere.
pub type Slot = fixed(Id) | blank(u32)

pub data Line { head: Id, value: Slot }

pub data Template { lines: List<Line>, blank_count: Size }

// An addition is the zone's record with that index. A jump says which line is the template's next,
// so it makes a removal, a repeat or a change of order.
pub type Change = add(Size) | jump(Size)

// Keeps the template's next few lines, and then makes a change.
pub data Edit { kept: Size, change: Change }

// The lines that are left after the last edit are kept. A blank that no kept line has needs no
// value.
pub data Difference { values: List<Id?> = [], edits: List<Edit> = [] }

// Where one of a zone's records comes from: a line of the template, or an addition.
pub spec type Source = line(Int) | addition(Int)

// The source of each record that some edits make of a template with `line_count` lines.
pub spec fn sources(edits: [Edit], line_count: Int) -> [Source] {
  sources_so_far(edits) + lines_between(next_line(edits), line_count)
}

// The same, as far as the last edit.
pub spec fn sources_so_far(edits: [Edit]) -> [Source] {
  last = edits.last() else return []
  earlier = edits[..edits.size - 1]
  kept = lines_between(next_line(earlier), next_line(earlier) + last.kept)
  added: [Source] = if last.change is :add(index) { [:addition(index)] } else { [] }
  sources_so_far(earlier) + kept + added
}

pub spec fn next_line(edits: [Edit]) -> Int {
  claim result >= 0

  last = edits.last() else return 0
  if last.change is :jump(line) { line } else { next_line(edits[..edits.size - 1]) + last.kept }
}

pub spec fn lines_between(start: Int, end: Int) -> [Source] {
  range_list(start, max(start, end)).map(line => Source.line(line))
}

// Whether the sources give the first of these records, once the blanks are filled with `values`.
pub spec fn Template.gives(self, from: [Source], values: [Id?], records: Records) -> Bool {
  from.size <= records.values.size and every index, source in from {
    match source {
      :addition(added) => added == index
      :line(number) => @lines.get(number) is some(line)
        and line.head == records.head_at(index)
        and has_value(line.value, records.values[index], values)
    }
  }
}

pub spec fn has_value(slot: Slot, value: Id, values: [Id?]) -> Bool {
  match slot {
    :fixed(id) => id == value
    :blank(blank) => values.get(blank) is some(some(id)) and id == value
  }
}

// Whether no blank that was filled in has changed.
spec fn fills_more(values: [Id?], earlier: [Id?]) -> Bool {
  values.size == earlier.size
    and every blank, value in earlier { value is none or values[blank] == value }
}

// Whether a template is short enough to be worth trying. Using one takes time for each of its
// lines, even those that are left out.
pub inline fn Template.may_suit(self, records: Records) -> Bool {
  @lines.size <= 2 * records.values.size + 16
}

// How many lines a record is tried against, so that fitting a huge zone takes linear time.
const search_width = 64

// Sets `difference` to one that turns the template into these records. Any records fit any
// template, as additions if need be.
pub inline fn Template.fit(self, records: Records, edit difference: Difference) {
  claim sources(difference.edits, @lines.size).size == records.values.size
  claim @gives(sources(difference.edits, @lines.size), difference.values, records)

  difference.values.clear()
  difference.values.grow_by(@blank_count, none)
  difference.edits.clear()

  var next = 0, kept = 0
  for index, value in records.values {
    invariant 0 <= kept and next == next_line(difference.edits) + kept
    invariant sources(difference.edits, next).size == index
    invariant @gives(sources(difference.edits, next), difference.values, records)

    found = @fill_nearest_line(next, records.head(index), value, edit difference.values) else {
      difference.edits.push(Edit { kept, change: :add(index) })
      kept = 0
      continue
    }

    if found != next {
      difference.edits.push(Edit { kept, change: :jump(found) })
      kept = 0
    }

    kept += 1
    next = found + 1
  }

  if next < @lines.size {
    difference.edits.push(Edit { kept, change: :jump(@lines.size) })
  }
}

// Finds a line for a record, starting at `next` and going round to the top.
inline fn Template.fill_nearest_line(
  self,
  next: Int,
  head: Id,
  value: Id,
  edit values: [Id?],
) -> Size? {
  claim fills_more(values, old values)
  claim if result is some(index) {
    @lines.get(index) is some(line) and line.head == head and has_value(line.value, value, values)
  }

  for step in 0..min(@lines.size, search_width) {
    index = if next + step < @lines.size { next + step } else { next + step - @lines.size }
    if @lines[index].head == head and fill(@lines[index].value, value, edit values) { return index }
  }

  none
}

// Gives the slot the value if it's an empty blank, and says whether it then has that value.
inline fn fill(slot: Slot, value: Id, edit values: [Id?]) -> Bool {
  match slot {
    :fixed(id) => id == value
    :blank(blank) => {
      if values[blank] is some(id) { return id == value }
      values[blank] = value
      true
    }
  }
}
