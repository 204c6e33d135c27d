// Repeats a few drawn lines many times over, so that records meet in every way: many at one name,
// many pointing at one host, or each with its own. No such way may make a store outgrow its input.
import random
import ./helpers { Zone, pick, record, store_of }

const repeats = 1000

// A # is the number of the repeat. A record's text is about 25 bytes.
const domains: List<Text> = ["a.com", "a.com", "b.org", "d#.a.com"]
const names: List<Text> = ["@", "*", "*", "h#", "*.h#"]
const values: List<Text> = ["AAAA ::1:#", "CNAME h#.a.com.", "CNAME x#.a.com.", "CNAME x.h#.b.org."]

test "a store's size keeps in step with its number of records" (seed: u64) {
  set_time_limit(120s)
  var rng = random.new(seed), by_domain = Map<Text, Zone>()
  line_count = 2 + rng.below(2)
  for _ in 0..line_count {
    (domain, line) = (pick(domains, edit rng), "{pick(names, edit rng)} {pick(values, edit rng)}")
    for n in 0..repeats {
      own = domain.replace("#", "{n}")
      edit zone = by_domain.get_or_insert(own, Zone { domain: own, records: [] })
      zone.records.push(record(line.replace("#", "{n}")))
    }
  }

  expect store_of(by_domain.values()).to_bytes().size < 100 * line_count * repeats
}
