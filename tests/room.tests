// Weighs a finished table against the same records stored outright.
import ../core/corpus { Corpus }
import ../core/dictionary
import ../core/rows
import ../core/zone_table { ZoneTable }
import ./fleet { FleetSize, fleet }

test "a template makes each of its rows smaller, by more in all than it takes itself" (
  seed: u64,
  size: FleetSize,
) {
  var zones = Corpus.new()
  for one in fleet(seed, size) { zones.add(one.domain, one.records) }
  table = ZoneTable.new(zones)
  (_, tokens) = dictionary.choose(zones)

  var savings = List.filled(table.shared.definitions.count(), 0)
  for zone in 0..zones.zone_count() {
    stored = table.find(zones.domain(zone)) else panic("every domain is stored")
    outright = rows.outright(zones.records(zone), tokens)
    if stored.template() is some(number) {
      expect stored.row.size < outright.size
      savings[number] += outright.size - stored.row.size
    } else {
      expect stored.row == outright
    }
  }

  for number, saving in savings {
    expect saving > table.shared.definitions.item(number).size + 8
  }
}
