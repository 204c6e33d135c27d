// How a store is saved: a tag, the number of domains, the size of each section, the sections, and a
// checksum of everything before that. The sections are all of the store's small parts, each of the
// listing's runs, and the vault's bytes.
import bitset { BitSet }
import crc
import parallel
import ./aliases { Aliases }
import ./contents { Contents }
import ./corpus { Collector }
import ./domain_set { DomainSet }
import ./domain_table { DomainTable }
import ./interner { Interner }
import ./listing { Listing }
import ./packed { Packed }
import ./server_index { ServerIndex }
import ./shared { Shared }
import ./version_1
import ./wire { Reader, put_number, put_numbers }
import ./zone_table { ZoneTable }

// Change the number along with the layout of any row or list, and keep a reader for the old one.
// The tags in a template's definition are part of that layout, and so is which servers a record is
// listed for.
const tag = "lookalike zones 4\n"

// These versions' records can be read in the same way, but their lists were made by other rules.
const stale_list_tags: List<Text> = ["lookalike zones 2\n", "lookalike zones 3\n"]

const checksum_size = 4

// How many bytes are copied or summed by one pass of a parallel loop.
pub const piece_size = 2 << 20

pub fn save(contents: Contents) -> List<u8> {
  table = contents.table
  var parts = List<u8>()
  put_numbers(edit parts, table.depths.list())
  table.shared.save_all_but_vault_bytes(edit parts)
  table.large.domains.strings.save(edit parts)
  contents.index.save(edit parts)
  contents.aliases.by_target.save(edit parts)

  sizes =
    [Size(parts.size)].list() + table.domains.run_sizes + [Size(table.shared.vault.bytes.size)]
  var front = copy tag.bytes
  put_number(edit front, table.domains.size)
  put_numbers(edit front, sizes)

  var bounds: List<Int> = [front.size + parts.size]
  for run, size in table.domains.run_sizes { bounds.push(bounds[run] + size) }
  vault_start = bounds[bounds.size - 1]
  end = vault_start + table.shared.vault.bytes.size

  var out = List.filled(end + checksum_size, u8(0))
  out[..front.size].copy_from(front)
  copy_in_pieces(parts, edit out[front.size..bounds[0]])
  parallel.parts(edit out, bounds, (run, edit room) => room.copy_from(table.domains.run(run)))
  copy_in_pieces(table.shared.vault.bytes, edit out[vault_start..end])
  out.store_le32(end, checksum(out[..end]))
  out
}

// The result is none unless the bytes are a whole, undamaged store.
pub fn load(saved: [u8]) -> Contents? {
  checked = try saved.slice(0, saved.size - checksum_size)
  stated = saved.le32(checked.size)
  if checked.strip_prefix(version_1.tag) is some(old_store) {
    return if stated == crc.crc32c(0, checked) {
      rebuilt_from_version_1(Reader(old_store))
    } else {
      none
    }
  }

  if stated != checksum(checked) { return none }
  for old_tag in stale_list_tags {
    old_store = checked.strip_prefix(old_tag) else continue
    return rebuilt_for_fresh_lists((try load_sections(Reader(old_store))).table)
  }

  load_sections(Reader(try checked.strip_prefix(tag)))
}

fn load_sections(take reader: Reader) -> Contents? {
  size = try reader.checked_number()
  var sections = List<[u8]>()
  for section_size in try reader.checked_numbers() {
    if section_size > reader.rest().size { return none }
    sections.push(reader.next_bytes(section_size))
  }

  run_count = size.ceil_div(listing.run_size)
  if not reader.is_at_end() or sections.size != run_count + 2 { return none }
  listed = Listing { size, runs: sections[1..run_count + 1] }
  (domains, rest) = parallel.both_complete(
    () => DomainTable(listed),
    () => Rest.load(Reader(sections[0]), Reader(sections[run_count + 1])),
  )

  Rest { depths, shared, indexed, index, aliases } = try take rest
  Contents { table: ZoneTable(domains, depths, shared, indexed), index, aliases }
}

// All but the domains' table.
type Rest {
  depths: BitSet,
  shared: Shared,
  indexed: Interner,
  index: ServerIndex,
  aliases: Aliases,
}

fn Rest.load(take parts: Reader, vault: Reader) -> Rest? {
  var vault_bytes = List.filled(vault.rest().size, u8(0))
  copy_in_pieces(vault.rest(), edit vault_bytes)
  depths = BitSet.of(try parts.checked_numbers())
  shared = try Shared.load(edit parts, vault_bytes)
  indexed = Interner.of(try Packed.load(edit parts))
  index = try ServerIndex.load(edit parts)
  Rest {
    depths,
    shared,
    indexed,
    index,
    aliases: Aliases { by_target: try Packed.load(edit parts) },
  }
}

// Version 1 had another layout altogether, so its own reader gets the records out.
fn rebuilt_from_version_1(old_store: Reader) -> Contents? {
  var zones = Collector.new()
  is_store = version_1.each_domain(old_store, (domain, records) => zones.add(domain, records))
  if is_store { Contents(zones) } else { none }
}

// For a store whose table can be read as it is, but whose lists are stale.
fn rebuilt_for_fresh_lists(table: ZoneTable) -> Contents {
  var zones = Collector.new()
  for domain in table.domains.domains_in(DomainSet.all_below(table.domains.size)) {
    zones.add(domain, table.records(table.find(domain) else panic("each domain has a row")))
  }

  Contents(zones)
}

// Most of a large copy's time goes on getting its pages, which threads can do side by side.
fn copy_in_pieces(source: [u8], edit room: [u8]) {
  require room.size == source.size

  room.parallel_chunks(
    piece_size,
    (start, edit piece) => piece.copy_from(source[start..start + piece.size]),
  )
}

// A CRC-32C of the CRC-32C of each piece.
fn checksum(bytes: [u8]) -> u32 {
  sums = parallel.map(bytes.chunks(piece_size).list(), piece => crc.crc32c(0, piece))
  var total: u32 = 0
  for sum in sums { total = crc.crc32c(total, sum.le_bytes()) }
  total
}
