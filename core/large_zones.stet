// Finds a name's records in a large zone, without going through the rest. The zone has to be stored
// outright, so that each record can be read by itself.
import parallel
import ./dictionary { Token }
import ./domain_table { DomainTable }
import ./hash
import ./interner { Interner }
import ./numbers { Numbers }
import ./owners { Wanted }
import ./record { Record }
import ./shared { Shared }
import ./walking { Kept }
import ./wire { text, Reader, put_number }

// A zone with fewer records is quick enough to read through.
pub const fewest_records = 128

const records_per_bucket = 2

// Each record's full name hashes to a bucket. `offsets` has where each bucket's records are in the
// row, in the order that they were supplied, and `starts` has where each bucket is in `offsets`.
pub type NameIndex {
  bucket_count: Size,
  starts: Numbers,
  offsets: Numbers,
  pub readonly has_wildcard: Bool,
}

pub type LargeZones { pub readonly domains: Interner, indexes: List<NameIndex> }

pub fn LargeZones.new(take domains: Interner, table: DomainTable, shared: Shared) -> LargeZones {
  indexes = parallel.filled_by(domains.count(), id => {
    entry = table.find(domains.string(id)) else panic("a large zone is in the table")
    NameIndex.new(text(entry.domain), Reader(entry.row), shared)
  })

  LargeZones { domains, indexes }
}

pub inline fn LargeZones.find(self, domain: Str) -> read NameIndex? {
  from self

  @indexes[try @domains.find(domain, hash.of(domain))]
}

fn NameIndex.new(domain: Str, take row: Reader, shared: Shared) -> NameIndex {
  _ = row.number()
  var found = List<(u64, Size)>(), owner = "", has_wildcard = false
  while not row.is_at_end() {
    offset = row.at
    token = Token.read(edit row)
    head = shared.head(token, row.bytes)
    _ = Token.read(edit row)
    owners.full_name(head.name, domain, edit owner)
    found.push((hash.of(owner), offset))
    if owner.starts_with("*.") { has_wildcard = true }
  }

  bucket_count = found.size / records_per_bucket + 1
  var starts = List.filled(bucket_count + 1, Size(0)), offsets = List.filled(found.size, Size(0))
  for (key, _) in found { starts[hash.below(key, bucket_count)] += 1 }
  for bucket in 0..bucket_count { starts[bucket + 1] += starts[bucket] }
  for (key, offset) in reverse found {
    edit start = starts[hash.below(key, bucket_count)]
    start -= 1
    offsets[start] = offset
  }

  NameIndex { bucket_count, starts: Numbers.of(starts), offsets: Numbers.of(offsets), has_wildcard }
}

pub fn NameIndex.records_of(
  self,
  wanted: Wanted,
  row: Reader,
  spelling: Str,
  shared: Shared,
) -> List<Record> {
  bucket = hash.below(hash.of(wanted.name), @bucket_count)
  var found = List<Kept>()
  for at in @starts.at(bucket)..@starts.at(bucket + 1) {
    var reader = Reader(row.bytes, @offsets.at(at))
    found.push(Kept.read(edit reader))
  }

  shared.wanted_among(found, row.bytes, spelling, wanted)
}
