// Finds a domain's row by its name, with one wait for memory.
//
// A name hashes to a bucket, whose entries lie end to end, and end with a 0. A fifth of the table
// is left empty, so each bucket starts at or soon after its home, which is its number times
// `stride`. That lets a search fetch the bucket while it's still fetching how far the bucket was
// shifted. An entry is:
//
//   number  four times the size of the name, 2 more if it has a spelling, and 1 if it's a parent
//   bytes   the name, and then any spelling, which has the same size
//   number  the size of the row
//   bytes   the row, or if it's long, eight bytes that say where it is in `long_rows`
import parallel
import ./domain_set { DomainSet }
import ./hash
import ./listing { Entry, Listing }
import ./numbers { Numbers }
import ./servers
import ./wire { Reader, number_size, store_number, text }

const entries_per_bucket = 2

// A longer row would push the next few buckets far from their homes.
const longest_inline_row = 96

// How far past its home a bucket's entries are fetched.
const fetched_bytes = 320

// How many entries ahead of its use each one is fetched, when many are wanted.
const lookahead = 24

// A list of this many domains is worth other threads.
pub const long_list = 1 << 15

// A domain's position is its rank among the names. `places` says where the entry at each one
// starts.
pub type DomainTable {
  pub readonly size: Size,
  // The size of each run of the listing that the table was made from.
  pub readonly run_sizes: List<Size>,
  // The positions of the few domains that an address could be within.
  pub readonly address_like: List<Size>,
  bucket_count: Size,
  stride: Size,
  shifts: Numbers,
  places: Numbers,
  entries: List<u8>,
  long_rows: List<u8>,
}

// The room that an entry asks for.
data Request { bucket: u32, size: u32 }

pub fn DomainTable.new(listed: Listing) -> DomainTable {
  bucket_count = listed.size / entries_per_bucket + 1
  var requests = List.filled(listed.size, Request { bucket: 0, size: 0 })
  requests.parallel_chunks(listing.run_size, (first, edit run) => {
    listed.each_in(first / listing.run_size, (position, entry) => {
      bucket = hash.below(hash.of(entry.domain), bucket_count)
      run[position - first] = Request { bucket: u32(bucket), size: u32(entry_size(entry)) }
    })
  })

  Layout { stride, shifts, places, end } = lay_out(take requests, bucket_count)
  var entries = List.filled(end, u8(0)), long_rows = List<u8>(), address_like = List<Size>()
  for run in 0..listed.runs.size {
    listed.each_in(run, (position, entry) => {
      ahead = places.at(min(position + lookahead, listed.size - 1))
      entries.prefetch(ahead)
      entries.prefetch(ahead + 48)
      store(entry, edit entries[places.at(position)..], edit long_rows)
      if servers.may_end_address(entry.domain) { address_like.push(position) }
    })
  }

  DomainTable {
    size: listed.size,
    run_sizes: listed.runs.map(run => Size(run.size)),
    address_like,
    bucket_count,
    stride,
    shifts,
    places,
    entries,
    long_rows,
  }
}

data Layout { stride: Size, shifts: Numbers, places: Numbers, end: Size }

fn lay_out(take requests: List<Request>, bucket_count: Size) -> Layout {
  // This starts as each bucket's size, and becomes where its next entry goes.
  var next = List.filled(bucket_count, Size(1))
  for request in requests { next[request.bucket] += request.size }

  stride = next.sum() * 5 / 4 / bucket_count
  var end: Size = 0, shifts = List.filled(bucket_count, Size(0))
  for bucket in 0..bucket_count {
    start = max(end, bucket * stride)
    shifts[bucket] = start - bucket * stride
    end = start + next[bucket]
    next[bucket] = start
  }

  places = Numbers.filled_by(requests.size, end, position => {
    request = requests[position]
    next[request.bucket] += request.size
    next[request.bucket] - request.size
  })

  Layout { stride, shifts: Numbers.of(shifts), places, end }
}

inline fn entry_size(entry: Entry) -> Int {
  row_bytes = if entry.row.size > longest_inline_row { 8 } else { entry.row.size }
  name_bytes = entry.domain.size + (entry.spelling?.size else 0)
  number_size(4 * entry.domain.size) + name_bytes + number_size(entry.row.size) + row_bytes
}

inline fn store(entry: Entry, edit room: [u8], edit long_rows: List<u8>) {
  size = entry.domain.size
  flags = 2 * Int(entry.spelling is not none) + Int(entry.is_parent)
  var end = store_number(edit room, 0, 4 * size + flags) + size
  room[end - size..end].copy_from(entry.domain)
  if entry.spelling is some(spelling) {
    room[end..end + size].copy_from(spelling)
    end += size
  }

  row_at = store_number(edit room, end, entry.row.size)
  if entry.row.size > longest_inline_row {
    room.store_le64(row_at, u64(long_rows.size))
    long_rows.extend(entry.row)
  } else {
    room[row_at..row_at + entry.row.size].copy_from(entry.row)
  }
}

// The result is none at the end of a bucket.
inline fn DomainTable.read(self, edit reader: Reader) -> Entry? {
  code = reader.number()
  if code == 0 { return none }
  domain = reader.next_bytes(code / 4)
  spelling = if code & 2 == 0 { none } else { some(reader.next_bytes(code / 4)) }
  size = reader.number()
  row = if size > longest_inline_row {
    @long_rows[Size(reader.next_bytes(8).load_le64(0))..][..size]
  } else {
    reader.next_bytes(size)
  }

  Entry { domain, spelling, is_parent: code % 2 == 1, row }
}

pub inline fn DomainTable.find(self, domain: [u8]) -> Entry? {
  from self

  bucket = hash.below(hash.of(domain), @bucket_count)
  home = bucket * @stride
  for offset in 0..=fetched_bytes by 64 { @entries.prefetch(home + offset) }

  var reader = Reader(@entries[home + @shifts.at(bucket)..])
  loop {
    entry = try @read(edit reader)
    if entry.domain == domain { return entry }
  }
}

// The domain at a position.
pub spec fn DomainTable.name_at(self, position: Int) -> [u8] {
  entry = @entries[min(@places.item(position), @entries.size)..]
  name = wire.after_number(entry)
  name[..min(wire.first_number(entry) / 4, name.size)]
}

pub inline fn DomainTable.domain_at(self, position: Size) -> [u8] {
  claim result == @name_at(position)

  var reader = Reader(@entries[@places.at(position)..])
  size = reader.number() / 4
  reader.next_bytes(size)
}

// The domain has to be in the table.
pub fn DomainTable.position_of(self, domain: [u8]) -> Size {
  claim @name_at(result) == domain

  var low = 0, high = @size
  while low < high {
    middle = (low + high) / 2
    if @domain_at(middle).less(domain) { low = middle + 1 } else { high = middle }
  }

  if @domain_at(low) != domain { panic("the domain is in the table") }
  low
}

inline fn DomainTable.prefetch(self, position: Size) {
  place = @places.at(position)
  @entries.prefetch(place)
  @entries.prefetch(place + 31)
}

// The domains at a set of positions, in order.
pub fn DomainTable.domains_in(self, set: DomainSet) -> List<Text> {
  claim every domain in result {
    any position: Size { set.has(position) and @name_at(position) == domain.bytes }
  }

  claim every position: Size {
    if set.has(position) {
      any domain in result { @name_at(position) == domain.bytes }
    }
  }

  positions = set.list()
  if positions.size < long_list {
    List.filled_by(positions.size, index => @nth_domain(positions, index))
  } else {
    parallel.filled_by(positions.size, index => @nth_domain(positions, index))
  }
}

inline fn DomainTable.nth_domain(self, positions: [u32], index: Int) -> Text {
  claim 0 <= index < positions.size and result.bytes == @name_at(positions[index])

  if positions.get(index + 2 * lookahead) is some(far) { @places.prefetch(far) }
  if positions.get(index + lookahead) is some(near) { @prefetch(near) }
  text(@domain_at(positions[index]))
}

// One of the runs of the listing that the table was made from.
pub fn DomainTable.run(self, number: Int) -> List<u8> {
  listing.write_run(
    number,
    @size,
    (first, end, edit run) => for position in first..end {
      if position + lookahead < end { @prefetch(position + lookahead) }
      var reader = Reader(@entries[@places.at(position)..])
      run.add(@read(edit reader) else panic("each place has an entry"))
    },
  )
}
