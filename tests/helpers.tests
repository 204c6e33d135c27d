import random { Rng }
import zones { Builder, Record, Store }

pub data Zone { domain: Text, records: List<Record> }

// Reads a line such as "www CNAME example.com.".
pub fn record(line: Str) -> Record {
  [name, kind, value] = line.split_n(' ', 3) else panic("a record has three fields")
  Record { name, ttl: 3600, kind, value }
}

pub fn zone(domain: Str, lines: List<Text>) -> Zone {
  Zone { domain, records: lines.map(line => record(line)) }
}

pub fn store_of(supplied: [Zone]) -> Store {
  var builder = Builder.new()
  for one in supplied { builder.add(one.domain, one.records) }
  builder.finish()
}

// A name with none, some or all of its letters as capitals.
pub fn respelled(name: Str, edit rng: Rng) -> Text {
  share = [0.0, 0.3, 1.0][rng.below(3)]
  name.chars.map(char => if rng.chance(share) { "{char}".upper_ascii() } else { "{char}" }).join("")
}
