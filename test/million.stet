// Builds a store of a million made-up domains, checks its answers, and prints how long they took.
import random
import zones { Builder, Record, Store }

const domain_count = 1_000_000

// A few hosting plans have most of the domains.
const plan_count = 40

// The servers to ask about: a template's, a filled-in one, an overriding one, and a rare plan's.
const watched: List<Text> = ["ns1.host0.net", "10.0.0.7", "mx.bigmail.com", "ns2.host39.net"]

fn domain_name(n: Int) -> Text {
  var rng = random.new(u64(n)), name = ""
  for _ in 0..3 + rng.below(8) { name.push_char(Char(u8('a' + rng.below(26)))) }
  "{name}-{n.to_radix(36, 1)}.{["com", "com", "net", "org", "co.uk"][rng.below(5)]}"
}

fn record(name: Str, kind: Str, value: Str) -> Record { Record { name, ttl: 3600, kind, value } }

fn records_of(n: Int) -> List<Record> {
  var rng = random.new(u64(domain_count + n))
  domain = domain_name(n)
  plan = rng.below(1 + rng.below(plan_count))
  web = "10.{plan}.0.{rng.below(50)}"
  serial = 2026010100 + 100 * rng.below(365)
  var records: List<Record> = [
    record("@", "SOA", "ns1.host{plan}.net. admin.{domain}. {serial} 7200 900 1209600 300"),
    record("@", "NS", "ns1.host{plan}.net."),
    record("@", "NS", "ns2.host{plan}.net."),
    record("@", "A", web),
    record("www", "CNAME", "{domain}."),
    record("ftp", "A", web),
    record("mail", "A", "10.{plan}.1.25"),
    record("@", "MX", "10 mail.{domain}."),
    record("@", "TXT", "v=spf1 a mx ip4:10.{plan}.1.25 ~all"),
    record("_dmarc", "TXT", "v=DMARC1; p=none; rua=mailto:dmarc@{domain}"),
  ]

  if rng.chance(0.1) { records[7].value = "1 mx.bigmail.com." }
  if rng.chance(0.05) { records[3].value = "203.0.{rng.below(256)}.{rng.below(256)}" }
  if rng.chance(0.05) { _ = records.remove(5) }
  if rng.chance(0.1) {
    records.push(record("@", "TXT", "site-check={rng.below(1 << 62).hex(16)}"))
  }

  if rng.chance(0.05) {
    records.push(record("app{rng.below(50_000)}", "CNAME", "apps.example."))
  }

  if rng.chance(0.02) { rng.shuffle(edit records) }
  records
}

fn uses(records: [Record], server: Str) -> Bool {
  records.any(one => one.value.words().any(word => word.trim_suffix(".") == server))
}

fn build() -> Store {
  var builder = Builder.new(), text_bytes = 0
  start = Clock.monotonic()
  for n in 0..domain_count {
    records = records_of(n)
    text_bytes += records.sum(one => "{one.name} {one.ttl} {one.kind} {one.value}\n".size)
    builder.add(domain_name(n), records)
  }

  builder.add("host0.net", [record("ns1", "A", "10.255.0.53")])
  added = Clock.monotonic()
  Console.print("made up and added {text_bytes.with_commas()} bytes of records in {added - start}")
  store = builder.finish()
  Console.print("finished the store in {Clock.monotonic() - added}")
  store
}

fn reopen(built: Store) -> Store {
  saved = built.to_bytes()
  start = Clock.monotonic()
  store = zones.open(saved)
  Console.print("opened its {saved.size.with_commas()} bytes in {Clock.monotonic() - start}")
  if saved.size > 32 * domain_count { panic("a domain takes over 32 bytes, with its name") }
  store
}

// Returns the domains that use each watched server.
fn check_records(store: Store) -> List<List<Text>> {
  var users = List.filled(watched.size, List<Text>()), row_bytes = 0
  for n in 0..domain_count {
    domain = domain_name(n)
    records = records_of(n)
    if store.records(domain) != records { panic("the records of {domain} have changed") }
    row_bytes += (store.footprint(domain) else panic("{domain} is missing")).bytes
    for at, server in watched {
      if uses(records, server) { users[at].push(domain) }
    }
  }

  Console.print("the rows take {row_bytes.with_commas()} bytes")
  users.map(domains => domains.sorted())
}

fn check_lookups(store: Store) {
  wanted = List.filled_by(domain_count, n => "www.{domain_name(n)}")
  start = Clock.monotonic()
  found = wanted.count(name => store.lookup(name)?.size == 1)
  Console.print("looked up {found.with_commas()} names in {Clock.monotonic() - start}")
  if found != domain_count { panic("a lookup didn't find its one record") }
}

fn main() {
  store = reopen(build())
  users = check_records(store)
  check_lookups(store)
  for at, server in watched {
    start = Clock.monotonic()
    listed = store.domains_using(server)
    took = Clock.monotonic() - start
    Console.print("listed the {listed.size.with_commas()} users of {server} in {took}")
    if listed.is_empty() or listed != users[at] { panic("the list for {server} is wrong") }
  }

  if store.affected_by_retiring("10.255.0.53") != (users[0] + ["host0.net"]).sorted() {
    panic("retiring a name server's address doesn't affect just its users")
  }
}
