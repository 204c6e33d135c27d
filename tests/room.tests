// Weighs a finished table against the same records stored outright.
import ../core/contents { Contents }
import ../core/corpus { Collected, Collector }
import ../core/dictionary
import ../core/rows { Vocabulary }
import ../core/wire
import ./fleet { FleetSize, fleet }

test "a template makes each of its rows smaller, by more in all than it takes itself" (
  seed: u64,
  size: FleetSize,
) {
  var collected = Collector.new()
  for one in fleet(seed, size) { collected.add(one.domain, one.records) }
  table = Contents(copy collected).table
  Collected { domains, zones, long } = collected.finish()
  var squeezer = copy long.squeezer
  tokens = Vocabulary {
    heads: dictionary.of_heads(zones.heads).1,
    values: dictionary.of_values(zones.values, edit squeezer).1,
  }

  var savings = List.filled(table.shared.definitions.count(), 0)
  for zone in 0..zones.zone_count() {
    stored = table.find(wire.text(domains.names.item(zone))) else panic("every domain is stored")
    outright = rows.outright(zones.records(zone), tokens)
    if stored.template() is some(number) {
      expect stored.row.size < outright.size
      savings[number] += outright.size - stored.row.size
    } else {
      expect stored.row == outright
    }
  }

  for number, saving in savings {
    expect saving > table.shared.definitions.item(number).size + 8
  }
}
