// The zones that have been supplied so far, with each distinct string replaced by a number.
//
// A record becomes a head and some pieces. The pieces are its value's pattern, cut after each space
// and equals sign, so that a serial number or a token is apart from the text around it. The head
// has the rest:
//
//   number    how many pieces follow
//   number    the TTL
//   string    the kind
//   the rest  the name's pattern
import bitset { BitSet }
import ./hash
import ./interner { Interner }
import ./name_order
import ./names
import ./pattern
import ./record { Record }
import ./wire { put_number, put_string }

pub type StringId = u32

// A record's head, and then its pieces.
pub type Parts = [StringId]

// A zone's number is the order in which it was added.
pub type Corpus {
  domains: Interner = Interner.new(),
  // Where each domain's records end in `parts`.
  ends: List<Size> = [],
  // Each record is how many parts it has, and then those parts.
  parts: List<u32> = [],
  strings: Interner = Interner.new(),
  // How often each string occurs.
  counts: List<Int> = [],
  // How many labels each domain has.
  pub readonly depths: BitSet = BitSet.new(),
}

const separators = ascii_set(" =")

pub fn Corpus.new() -> Corpus { Corpus {} }

pub fn Corpus.zone_count(self) -> Size { @ends.size }

pub fn Corpus.has(self, domain: Str) -> Bool { @number_of(domain) is not none }

pub fn Corpus.domain(self, zone: Size) -> Str { wire.text(@domains.string(zone)) }

fn Corpus.number_of(self, domain: Str) -> u32? { @domains.find(domain, hash.of(domain)) }

pub fn Corpus.string_count(self) -> Size { @counts.size }

pub fn Corpus.string(self, id: StringId) -> [u8] { @strings.string(id) }

pub fn Corpus.occurrences(self, id: StringId) -> Int { @counts[id] }

pub fn Corpus.add(edit self, domain: Str, records: [Record]) {
  require not domain.is_empty(), not @has(domain)

  var buffer = List<u8>()
  buffer.reserve(128)
  for record in records {
    // The size and the head go first, but aren't known until the pieces have been counted.
    start = @parts.size
    @parts.extend([0, 0])

    buffer.clear()
    pattern.abstract(record.value, domain, edit buffer)
    var rest = buffer[..]
    while not rest.is_empty() {
      size = min(rest.find_in_or_end(separators) + 1, rest.size)
      id = @intern(rest[..size])
      @parts.push(id)
      rest = rest[size..]
    }

    piece_count = @parts.size - start - 2
    buffer.clear()
    put_number(edit buffer, piece_count)
    put_number(edit buffer, record.ttl)
    put_string(edit buffer, record.kind)
    pattern.abstract(record.name, domain, edit buffer)
    @parts[start] = u32(piece_count + 1)
    @parts[start + 1] = @intern(buffer)
  }

  @depths.add(domain.count(".") + 1)
  _ = @domains.intern(domain, hash.of(domain))
  @ends.push(@parts.size)
}

inline fn Corpus.intern(edit self, string: [u8]) -> StringId {
  id = @strings.intern(string, hash.of(string))
  if id == @counts.size { @counts.push(0) }
  @counts[id] += 1
  id
}

pub fn Corpus.records(self, zone: Size) -> List<Parts> {
  var records = List<Parts>()
  records.reserve(16)
  var at = if zone == 0 { 0 } else { @ends[zone - 1] }
  while at < @ends[zone] {
    end = at + 1 + @parts[at]
    records.push(@parts[at + 1..end])
    at = end
  }

  records
}

// The zones' numbers, in the order of their domains' names.
pub fn Corpus.zones_by_name(self) -> List<u32> { name_order.sorted(@domains.strings) }

// The numbers of the zones that have another zone under them.
pub fn Corpus.parents(self) -> BitSet {
  var parents = BitSet.new()
  for child in 0..@zone_count() {
    var name = @domain(child), depth = name.count(".") + 1
    while names.parent(name) is some(above) {
      (name, depth) = (above, depth - 1)
      if @depths.has(depth) and @number_of(name) is some(zone) { parents.add(zone) }
    }
  }

  parents
}
