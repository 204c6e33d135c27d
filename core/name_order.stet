// Sorts names seven bytes at a time, as numbers. Names that tie are sorted again by their next
// seven.
import parallel
import ./packed { Packed }

const digit_size = 7

// Fewer names than this aren't worth other threads.
const large_group = 1 << 15

// Fewer names than this are sorted by comparing them.
const small_group = 24

data Item { digit: Int, name: u32 }

// Some items that are next to each other, and whose names start with the same `depth` bytes.
data Group { start: Size, end: Size, depth: Size }

// The numbers of some distinct names, in the order of their bytes.
pub fn sorted(names: Packed) -> List<u32> {
  var items = List.filled_by(names.count(), name => Item { digit: 0, name: u32(name) })
  var large: List<Group> = [Group { start: 0, end: items.size, depth: 0 }], rest = List<Group>()
  while large.pop() is some(group) {
    edit part = items[group.start..group.end]
    part.parallel_chunks(4096, (_, edit chunk) => read_digits(edit chunk, group.depth, names))
    parallel.sort_by_int(edit part, item => item.digit)
    for tie in ties(part, group) {
      if tie.end - tie.start >= large_group { large.push(tie) } else { rest.push(tie) }
    }
  }

  rest.sort_by_int(group => group.start)
  bounds = rest.map(group => Int(group.start)) + [items.size]
  parallel.parts(edit items, bounds, (index, edit part) => {
    sort_group(edit part[..rest[index].end - rest[index].start], rest[index].depth, names)
  })

  items.map(item => item.name)
}

fn sort_group(edit items: [Item], depth: Size, names: Packed) {
  var groups: List<Group> = [Group { start: 0, end: items.size, depth }]
  while groups.pop() is some(group) {
    edit part = items[group.start..group.end]
    if part.size < small_group {
      part.sort_with((a, b) => names.item(a.name).less(names.item(b.name)))
    } else {
      read_digits(edit part, group.depth, names)
      part.sort_by_int(item => item.digit)
      groups.append(ties(part, group))
    }
  }
}

// A digit is seven bytes, padded with zeros, and then how many of them the name has. So a name
// sorts before itself with a zero byte added, and two distinct names only tie if both go on.
fn read_digits(edit items: [Item], depth: Size, names: Packed) {
  for edit item in items {
    rest = names.item(item.name)[depth..]
    leading = Int(rest.load_le64_padded().swap_bytes() >> 8)
    item.digit = 16 * leading + min(rest.size, digit_size + 1)
  }
}

// The groups within a group, once that's been sorted by its digits.
fn ties(items: [Item], group: Group) -> List<Group> {
  var found = List<Group>(), start = 0
  for end in 1..=items.size {
    if end < items.size and items[end].digit == items[start].digit { continue }
    if end - start > 1 {
      depth = group.depth + digit_size
      found.push(Group { start: group.start + start, end: group.start + end, depth })
    }

    start = end
  }

  found
}
