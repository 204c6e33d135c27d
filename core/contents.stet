// All that a store holds, and how it's saved: a tag, the contents, and a CRC-32C of both.
import crc
import parallel
import ./aliases { Aliases }
import ./corpus { Collector, Corpus }
import ./domain_table { DomainTable }
import ./listing { Listing }
import ./packed { Packed }
import ./server_index { ServerIndex }
import ./uses { Source }
import ./version_1
import ./wire { Reader }
import ./zone_table { Draft, ZoneTable }

pub data Contents { table: ZoneTable, index: ServerIndex, aliases: Aliases }

// Change the number along with the layout of any row or list, and keep a reader for the old one.
const tag = "lookalike zones 2\n"

pub fn Contents.new(take collected: Collector) -> Contents {
  (zones, long) = collected.finish()
  draft = Draft(zones, long)
  Corpus { depths, children, .. } = take zones

  listed = Listing.of(draft.size, draft.runs)
  source = Source { listed, shared: draft.shared, indexed: draft.indexed, children }
  var (index, domains) =
    parallel.both_complete(() => ServerIndex(source), () => DomainTable(listed))
  table = ZoneTable(domains, depths, take draft.shared, take draft.indexed)
  aliases = Aliases.new(table, edit index)
  Contents { table, index, aliases }
}

pub fn Contents.save(self) -> List<u8> {
  var out = copy tag.bytes
  @table.save(edit out)
  @index.save(edit out)
  @aliases.by_target.save(edit out)
  out.put_le32(crc.crc32c(0, out))
  out
}

// The result is none unless the bytes are a whole, undamaged store.
pub fn load(saved: [u8]) -> Contents? {
  checked = try saved.slice(0, saved.size - 4)
  if saved.le32(checked.size) != crc.crc32c(0, checked) { return none }
  if checked.strip_prefix(version_1.tag) is some(old_store) { return rebuilt(Reader(old_store)) }

  var reader = Reader(try checked.strip_prefix(tag))
  table = ZoneTable.load(edit reader)
  index = ServerIndex.load(edit reader)
  Contents { table, index, aliases: Aliases { by_target: Packed.load(edit reader) } }
}

fn rebuilt(old_store: Reader) -> Contents? {
  var zones = Collector.new()
  is_store = version_1.each_domain(old_store, (domain, records) => zones.add(domain, records))
  if is_store { Contents.new(zones) } else { none }
}
