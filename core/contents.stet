// All that a store holds, and how it's saved: a tag, the contents, and a CRC-32C of both.
import bytes { Bytes }
import crc
import ./aliases { Aliases }
import ./corpus { Corpus }
import ./server_index { ServerIndex }
import ./zone_table { ZoneTable }

pub data Contents { table: ZoneTable, index: ServerIndex, aliases: Aliases }
Contents is Bytes

// Change the number along with the layout of any row, list or directory.
const tag = "lookalike zones 1\n"

pub fn Contents.new(take zones: Corpus) -> Contents {
  table = ZoneTable.new(zones)
  drop(zones)
  index = ServerIndex.new(table)
  aliases = Aliases.new(table, index)
  Contents { table, index, aliases }
}

pub fn Contents.save(self) -> List<u8> {
  var out = copy tag.bytes
  bytes.encode_to(self, edit out)
  out.put_le32(crc.crc32c(0, out))
  out
}

// The result is none unless the bytes are a whole, undamaged store in this layout.
pub fn load(saved: [u8]) -> Contents? {
  checked = try saved.slice(0, saved.size - 4)
  if saved.le32(checked.size) != crc.crc32c(0, checked) { return none }
  bytes.try_decode<Contents>(try checked.strip_prefix(tag))
}
