// Hosting plans often have the same heads, and differ only in some values, such as their name
// servers. They then get one broad template, with a blank for each of those values. This splits it
// into narrow ones, by the one blank that says most about the others.
import ./corpus { Corpus, Records }
import ./dictionary { Tokens }
import ./families { edit_bytes }
import ./interner { Id }
import ./template { Difference, Line, Slot, Template }

// A value needs this many of the sample's zones to get a template of its own.
const smallest_group = 8

// How many blanks are tried, from the top.
const tried_keys = 32

// `saving` is about how many bytes the template saves the sample's zones that have the value.
pub data Branch { value: Id, template: Template, saving: Int }

// A zone goes to the branch that has the value of its first record with this head.
pub data Split { head: Id, branches: List<Branch> }

pub inline fn key_of(records: Records, head: Id) -> Id? {
  for index, value in records.values {
    if records.head(index) == head { return value }
  }

  none
}

// The best split of a template, given a sample of its zones. Each branch saves them over `price`.
pub fn best(broad: Template, sample: [Records], price: Int, tokens: Tokens) -> Split? {
  if sample.size < smallest_group { return none }
  fillings = sample.map(records => {
    var difference = Difference {}
    broad.fit(records, edit difference)
    take difference.values
  })

  keys(broad)
    .map(head => {
      var groups = Map<Id, List<[Id?]>>()
      for n, records in sample {
        groups.get_or_insert(key_of(records, head) else continue, []).push(fillings[n])
      }

      branches = groups.filter_map((value, group) => {
        if group.size < smallest_group { none } else { branch(broad, value, group, price, tokens) }
      })

      Split { head, branches }
    })
    .into_filtered(split => not split.branches.is_empty())
    .max_by(split => split.branches.sum(one => one.saving - price))
}

// The heads whose first line is a blank.
fn keys(broad: Template) -> List<Id> {
  var seen = Set<Id>(), heads = List<Id>()
  for line in broad.lines {
    if seen.add(line.head) and line.value is :blank(_) { heads.push(line.head) }
    if heads.size == tried_keys { break }
  }

  heads
}

// Fixes each blank that nearly all of the group fills in the same way.
fn branch(broad: Template, value: Id, group: [[Id?]], price: Int, tokens: Tokens) -> Branch? {
  var slots = List<Slot>(), blank_count = 0, saving = 0
  for blank in 0..broad.blank_count {
    column = group.filter_map(filling => filling[blank])
    if majority(column) is some(usual) and tokens.number_of(usual) is not none {
      misses = column.count(id => id != usual)
      gain = (column.size - misses) * tokens.size_of(usual) - misses * edit_bytes
      if gain > 0 {
        slots.push(:fixed(usual))
        saving += gain
        continue
      }
    }

    slots.push(:blank(u32(blank_count)))
    blank_count += 1
  }

  if saving <= price { return none }
  lines = broad.lines.map(line => match line.value {
    :fixed(_) => line
    :blank(blank) => Line { head: line.head, value: slots[blank] }
  })

  Branch { value, template: Template { lines, blank_count }, saving }
}

// If one id makes up over half of the list, it's that one (Boyer and Moore's vote).
fn majority(ids: [Id]) -> Id? {
  var leader: Id? = none, lead = 0
  for id in ids {
    if lead == 0 { leader = id }
    lead += if leader == id { 1 } else { -1 }
  }

  leader
}
