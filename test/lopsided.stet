// Builds stores in which one part is out of all proportion, and stops any that takes far more time
// or memory than its size calls for. A record is never refused, so one customer could supply these.
import tasks
import zones { Builder, Record }
import ../core/large_zones

// Each store takes about a tenth of this time at most, and a small part of this memory.
const limits = tasks.Limits { cpu: :total(3s), memory: 256 << 20 }

fn record(name: Str, kind: Str, value: Str) -> Record { Record { name, ttl: 60, kind, value } }

fn affected(hosted: [(Text, List<Record>)]) -> List<Text> {
  var builder = Builder.new()
  for (domain, records) in hosted { builder.add(domain, records) }
  store = builder.finish()
  listed = store.affected_by_retiring("192.0.2.1")
  if store.retirement_report(["192.0.2.0/24"]).map(one => one.domain) != listed {
    panic("the report differs from the list")
  }

  listed
}

// Returns whether the store is built and asked within the limits. Those keep it to one core, so
// it's then built on all of them too.
fn is_answered(title: Str, hosted: [(Text, List<Record>)]) -> Bool {
  found = tasks.isolated(limits: limits, () => affected(hosted)) catch e {
    Log.line("{title}: {e}")
    return false
  }

  if found != ["a.com", "host.net"] or affected(hosted) != found { panic("{title} is wrong") }
  true
}

// What there's far too much of.
type Excess =
  | name_labels
  | host_labels
  | both_labels
  | domain_labels
  | wildcard_records
  | wildcard_addresses
  | spare_steps

// What else is done to the zone that's pointed at.
type Hosting = as_it_is | indexed | parent

const label_count = 500_000
const record_count = 50_000

// Every host in host.net resolves to the address, and a.com points at some of them.
fn lopsided(excess: Excess, hosting: Hosting) -> List<(Text, List<Record>)> {
  var own: List<Record> = [record("*", "A", "192.0.2.1")], hosts: List<Text> = ["www"]
  var others = List<Text>()
  deep = "{"x.".repeat(label_count)}y"
  if excess is :name_labels | :both_labels { own.push(record(deep, "A", "192.0.2.1")) }
  if excess is :host_labels | :both_labels { hosts = [deep] }
  if excess is :domain_labels { others.push("{deep}.host.net") }
  if excess is :wildcard_records {
    own.extend(List.filled_by(record_count, n => record("*", "TXT", "{n}")))
    hosts = List.filled_by(record_count, n => "h{n}")
  }

  if excess is :wildcard_addresses {
    own.extend(List.filled_by(record_count, n => record("*", "A", "10.0.{n / 256}.{n % 256}")))
    hosts = List.filled_by(record_count, n => "h{n}")
  }

  if excess is :spare_steps {
    own.extend(
      List.filled_by(record_count, n => record("h{n}", "CNAME", "h{(n + 1) % record_count}"))
    )
    own.push(record("h0", "A", "10.0.0.1"))
    hosts.extend(List.filled_by(record_count, n => "h{n}"))
  }

  if hosting is :indexed {
    own.extend(List.filled_by(large_zones.fewest_records, n => record("pad{n}", "TXT", "x")))
  }

  if hosting is :parent { others.push("child.host.net") }
  pointers = hosts.map(host => record("@", "MX", "10 {host}.host.net."))
  var hosted: List<(Text, List<Record>)> = [("host.net", own + pointers), ("a.com", pointers)]
  for domain in others { hosted.push((domain, [])) }
  hosted
}

fn main() -> u8 {
  var failures = 0
  for excess in Excess.all {
    for hosting in Hosting.all {
      title = "{excess.name}, {hosting.name}"
      failures += Int(not is_answered(title, lopsided(excess, hosting)))
    }
  }

  if failures == 0 { 0 } else { 1 }
}
