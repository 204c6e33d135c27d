// The zones that have been supplied so far, with each distinct string replaced by a number.
//
// A record becomes a head and some pieces. The pieces are its value's pattern, cut after each space
// and equals sign, so that a serial number or a token is apart from the text around it. The head
// has the rest:
//
//   number    how many pieces follow
//   number    the TTL
//   string    the kind
//   the rest  the name's pattern
import bitset { BitSet }
import ./names
import ./pattern
import ./record { Record }
import ./wire { put_number, put_string }

pub type StringId = u32

// A record's head, and then its pieces.
pub type Parts = [StringId]

// A zone's number is the order in which it was added.
pub type Corpus {
  // Where each domain's records end in `parts`.
  ends: Map<Text, Size> = Map(),
  // Each record is how many parts it has, and then those parts.
  parts: List<u32> = [],
  // How often each string occurs. A string's id is its position here.
  counts: Map<List<u8>, Int> = Map(),
  // How many labels each domain has.
  pub readonly depths: BitSet = BitSet.new(),
}

const separators = ascii_set(" =")

pub fn Corpus.new() -> Corpus { Corpus {} }

pub fn Corpus.zone_count(self) -> Size { @ends.size }

pub fn Corpus.has(self, domain: Str) -> Bool { @ends.has(domain) }

pub fn Corpus.domain(self, zone: Size) -> Str { @ends.key_at(zone) }

pub fn Corpus.string_count(self) -> Size { @counts.size }

pub fn Corpus.string(self, id: StringId) -> [u8] { @counts.key_at(id) }

pub fn Corpus.occurrences(self, id: StringId) -> Int { @counts.value_at(id) }

pub fn Corpus.add(edit self, take domain: Text, records: [Record]) {
  require not domain.is_empty(), not @has(domain)

  var buffer = List<u8>()
  buffer.reserve(128)
  for record in records {
    // The size and the head go first, but aren't known until the pieces have been counted.
    start = @parts.size
    @parts.extend([0, 0])

    buffer.clear()
    pattern.abstract(record.value, domain, edit buffer)
    var rest = buffer[..]
    while not rest.is_empty() {
      size = min(rest.find_in_or_end(separators) + 1, rest.size)
      id = @intern(rest[..size])
      @parts.push(id)
      rest = rest[size..]
    }

    piece_count = @parts.size - start - 2
    buffer.clear()
    put_number(edit buffer, piece_count)
    put_number(edit buffer, record.ttl)
    put_string(edit buffer, record.kind)
    pattern.abstract(record.name, domain, edit buffer)
    @parts[start] = u32(piece_count + 1)
    @parts[start + 1] = @intern(buffer)
  }

  @depths.add(domain.count(".") + 1)
  @ends.put(domain, @parts.size)
}

inline fn Corpus.intern(edit self, string: [u8]) -> StringId {
  id = @counts.position_or_insert(string, 0)
  @counts.value_at(id) += 1
  StringId(id)
}

pub fn Corpus.records(self, zone: Size) -> List<Parts> {
  var records = List<Parts>()
  records.reserve(16)
  var at = if zone == 0 { 0 } else { @ends.value_at(zone - 1) }
  while at < @ends.value_at(zone) {
    end = at + 1 + @parts[at]
    records.push(@parts[at + 1..end])
    at = end
  }

  records
}

// The zones' numbers, in the order of their domains' names.
pub fn Corpus.zones_by_name(self) -> List<Size> {
  List.filled_by(@zone_count(), zone => Size(zone)).sorted_by(zone => @domain(zone))
}

// The numbers of the zones that have another zone under them.
pub fn Corpus.parents(self) -> BitSet {
  var parents = BitSet.new()
  for domain, _ in @ends {
    var name = domain[..], depth = domain.count(".") + 1
    while names.parent(name) is some(above) {
      (name, depth) = (above, depth - 1)
      if @depths.has(depth) and @ends.position(name) is some(zone) { parents.add(zone) }
    }
  }

  parents
}
