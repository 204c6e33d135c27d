// What the tests of the whole store share.
import random { Rng }
import zones { BadNetwork, Builder, Record, Store }
import ../core/large_zones

pub data Zone { domain: Text, records: List<Record> }

// Reads a line such as "www CNAME example.com.".
pub fn record(line: Str) -> Record {
  [name, kind, value] = line.split_n(' ', 3) else panic("a record has three fields")
  Record { name, ttl: 3600, kind, value }
}

pub fn zone(domain: Str, lines: List<Text>) -> Zone {
  Zone { domain, records: lines.map(line => record(line)) }
}

// Enough lines to get a zone indexed, unless it shares a template. A # is each one's number.
pub fn padding(line: Str = "pad# TXT #") -> List<Text> {
  List.filled_by(large_zones.fewest_records, n => line.replace("#", "{n}"))
}

// A test that calls this runs once with no padding, and once with it.
pub fn each_padding(line: Str = "pad# TXT #") -> List<Text> { each(List<Text>(), padding(line)) }

pub fn store_of(supplied: [Zone]) -> Store {
  var builder = Builder.new()
  for one in supplied { builder.add(one.domain, one.records) }
  builder.finish()
}

// A whole report, with a line for each domain and then one for each of its findings.
pub fn lines(store: Store, items: [Text], staying: [Text] = []) -> List<Text> {
  var out = List<Text>()
  for affected in store.retirement_report(items, staying) {
    out.push("{affected.domain}, {affected.verdict.name}")
    for found in affected.findings {
      (own, route) = (found.record, found.route.join(" > "))
      expect own.ttl == 3600
      out.push("{own.name} {own.kind} {own.value}: {route}, {found.verdict.name}")
    }
  }

  out
}

pub fn refusal(store: Store, items: [Text], staying: [Text] = []) -> BadNetwork? {
  _ = store.retirement_report(items, staying) catch e { return e }
  none
}

pub fn pick(choices: [Str], edit rng: Rng) -> Text { choices[rng.below(choices.size)] }

// A name with none, some or all of its letters as capitals.
pub fn respelled(name: Str, edit rng: Rng) -> Text {
  share = [0.0, 0.3, 1.0][rng.below(3)]
  name.chars.map(char => if rng.chance(share) { "{char}".upper_ascii() } else { "{char}" }).join("")
}
