// Numbers distinct byte strings in the order that they're first seen.
//
// A caller hashes each string itself, so that it can ask for what a search will read well before it
// searches.
import ./hash
import ./packed { Packed }

pub type Id = u32

// A slot is 0, or else has the top half of a string's hash above one more than its id.
pub type Interner {
  pub readonly strings: Packed = Packed.new(),
  slots: List<u64> = [0, 0],
  used_slots: Size = 0,
}

const top_half: u64 = 0xffff_ffff_0000_0000

// Whether the string has this id.
pub spec fn Interner.names(self, id: Int, string: [u8]) -> Bool {
  0 <= id < @count() and @strings.at(id) == string
}

pub fn Interner.new() -> Interner { Interner {} }

// The strings have to be distinct.
pub fn Interner.of(take strings: Packed) -> Interner {
  var slots = List.filled(2 * strings.count() + 2, u64(0))
  for id in 0..strings.count() {
    place((hash.of(strings.item(id)) & top_half) | u64(Id(id + 1)), edit slots)
  }

  used_slots = strings.count()
  Interner { strings, slots, used_slots }
}

pub inline fn Interner.count(self) -> Size { @strings.count() }

pub inline fn Interner.string(self, id: Int) -> [u8] { @strings.item(id) }

pub fn Interner.into_strings(take self) -> Packed { take @strings }

inline fn home(slots: [u64], key: u64) -> Size { hash.below(key & top_half, slots.size) }

inline fn after(slots: [u64], at: Size) -> Size {
  if at + 1 == slots.size { 0 } else { at + 1 }
}

inline fn id_in(slot: u64) -> Id { u32.wrap(slot) - 1 }

// Asks for the first few slots that a search will read.
pub inline fn Interner.prefetch(self, key: u64) {
  @slots.prefetch(home(@slots, key))
  @slots.prefetch(home(@slots, key) + 4)
}

// The first string with much the same hash, which is nearly always the one that's wanted.
pub inline fn Interner.guess(self, key: u64) -> Id? {
  var at = home(@slots, key)
  while @slots[at] != 0 {
    if (@slots[at] ^ key) & top_half == 0 { return id_in(@slots[at]) }
    at = after(@slots, at)
  }

  none
}

// The slot that has the string, or the empty one where it would go.
inline fn Interner.slot_for(self, string: [u8], key: u64) -> Size {
  var at = home(@slots, key)
  loop {
    slot = @slots[at]
    if slot == 0 or ((slot ^ key) & top_half == 0 and @string(id_in(slot)) == string) { return at }
    at = after(@slots, at)
  }
}

pub inline fn Interner.find(self, string: [u8], key: u64) -> Id? {
  claim if result is some(id) { @names(id, string) }

  slot = @slots[@slot_for(string, key)]
  if slot == 0 { none } else { id_in(slot) }
}

pub fn Interner.has(self, string: [u8]) -> Bool { @find(string, hash.of(string)) is not none }

pub inline fn Interner.intern(edit self, string: [u8], key: u64) -> Id {
  claim @names(result, string) and @strings.extends(old @strings)
  claim @strings == old @strings
    or (result == old @count()
      and @count() == result + 1
      and @strings.bytes == old @strings.bytes + string)

  at = @slot_for(string, key)
  if @slots[at] != 0 { return id_in(@slots[at]) }
  @strings.push(string)
  @slots[at] = (key & top_half) | u64(Id(@count()))
  @used_slots += 1
  if 8 * @used_slots > 5 * @slots.size { @grow() }
  Id(@count() - 1)
}

// Numbers a string that nobody will search for.
pub inline fn Interner.add_unsought(edit self, string: [u8]) -> Id {
  @strings.push(string)
  Id(@count() - 1)
}

// Slots are in the order of their hashes, so this reads and writes nearly in order.
fn Interner.grow(edit self) {
  var slots = List.filled(2 * @slots.size, u64(0))
  for slot in @slots {
    if slot != 0 { place(slot, edit slots) }
  }

  @slots = slots
}

inline fn place(slot: u64, edit slots: [u64]) {
  var at = home(slots, slot)
  while slots[at] != 0 { at = after(slots, at) }
  slots[at] = slot
}
