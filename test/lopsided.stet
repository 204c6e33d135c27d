// Builds stores in which one part is out of all proportion, and stops any that takes far more time
// or memory than its size calls for. A record is never refused, so one customer could supply these.
import tasks
import zones { Builder, Record }

// Each store takes a few hundredths of this time, and a small part of this memory.
const limits = tasks.Limits { cpu: :total(3s), memory: 256 << 20 }

fn record(name: Str, kind: Str, value: Str) -> Record { Record { name, ttl: 60, kind, value } }

fn affected(hosted: [(Text, List<Record>)]) -> List<Text> {
  var builder = Builder.new()
  for (domain, records) in hosted { builder.add(domain, records) }
  builder.finish().affected_by_retiring("192.0.2.1")
}

// Returns whether the store is built within the limits. Those keep it to one core, so it's then
// built on all of them too.
fn is_answered(title: Str, hosted: [(Text, List<Record>)]) -> Bool {
  found = tasks.isolated(limits: limits, () => affected(hosted)) catch e {
    Log.line("{title}: {e}")
    return false
  }

  if found != ["a.com", "host.net"] or affected(hosted) != found { panic("{title} is wrong") }
  true
}

fn main() -> u8 {
  is_right = is_answered("a name of 32,000 labels", [
    ("host.net", [record("www", "A", "192.0.2.1"), record("{"x.".repeat(32_000)}y", "TXT", "x")]),
    ("a.com", [record("www", "CNAME", "www.host.net.")]),
  ])

  if is_right { 0 } else { 1 }
}
