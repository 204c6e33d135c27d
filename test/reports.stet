// Asks for reports on a store of a million domains, checks them, and prints how long they took. It
// stops any that takes far more time or memory than its size calls for.
import tasks
import zones { Builder, Record, Store }

const domain_count = 1_000_000
const web_server_count = 3000
const huge_size = 50_000

// These are many times what's needed, since the machine may be busy. Holding the whole of a report
// on every domain would take over a gigabyte.
const few_limits = tasks.Limits { cpu: :total(1s), memory: 128 << 20 }
const all_limits = tasks.Limits { cpu: :total(120s), memory: 128 << 20 }

fn record(name: Str, kind: Str, value: Str) -> Record { Record { name, ttl: 3600, kind, value } }

fn web_address(server: Int) -> Text { "172.16.{server / 256}.{server % 256}" }

fn mail_address(n: Int) -> Text { "10.{n >> 16}.{(n >> 8) & 255}.{n & 255}" }

// Every domain has an address of its own, so that there are a million for a network to go through.
fn customer(n: Int) -> List<Record> {
  web = n % web_server_count
  [
    record("@", "SOA", "ns1.host.net. admin.d{n}.com. {2026010100 + n % 365} 7200 900 1209600 300"),
    record("@", "NS", "ns1.host.net."),
    record("@", "NS", "ns2.host.net."),
    record("@", "A", web_address(web)),
    record("www", "CNAME", "d{n}.com."),
    record("ftp", "CNAME", "web{web}.host.net."),
    record("panel", "CNAME", "d{n % 100_000}.panels.host.net."),
    record("mail", "A", mail_address(n)),
    record("@", "MX", "10 mail.d{n}.com."),
    record("@", "MX", "20 backup.other.example."),
    record("@", "TXT", "v=spf1 a mx ip4:{web_address(web)} ~all"),
    record("_dmarc", "TXT", "v=DMARC1; p=none; rua=mailto:dmarc@d{n}.com"),
  ]
}

// This one is indexed.
fn host_net() -> List<Record> {
  var records: List<Record> = [
    record("ns1", "A", "192.0.2.1"),
    record("ns2", "A", "198.51.100.2"),
    record("*.panels", "A", "192.0.2.8"),
  ]

  for web in 0..web_server_count { records.push(record("web{web}", "A", web_address(web))) }
  records + List.filled_by(huge_size - records.size, n => {
    record("c{n}", "CNAME", "web{n % web_server_count}")
  })
}

// Half of each one's records point at the others.
fn twin(number: Int) -> List<Record> {
  List.filled_by(huge_size, n => {
    if n == 0 { return record("own", "A", "203.0.113.{number}") }
    if n % 2 == 1 {
      record("h{n}", "A", "100.64.{n / 256}.{n % 256}")
    } else {
      record("c{n}", "CNAME", if n == 2 { "own" } else { "h{n - 1}" })
    }
  })
}

const twin_count = 12

fn build(customer_count: Int) -> Store {
  var builder = Builder.new()
  builder.add("host.net", host_net())
  for number in 0..twin_count { builder.add("twin{number}.org", twin(number)) }
  for n in 0..customer_count { builder.add("d{n}.com", customer(n)) }
  zones.open(builder.finish().to_bytes())
}

// How many domains a report has, and how many records with each verdict.
data Tally { domains: Int = 0, lost: Int = 0, spare: Int = 0, mention: Int = 0 }

fn tally(store: Store, items: [Text], staying: [Text]) -> Tally {
  var total = Tally {}
  for affected in store.retirement_report(items, staying) {
    total.domains += 1
    for found in affected.findings {
      match found.verdict {
        :lost => total.lost += 1
        :spare => total.spare += 1
        :mention => total.mention += 1
      }
    }
  }

  total
}

fn check(title: Str, store: Store, items: [Text], expected: Tally, staying: [Text] = []) {
  is_small = expected.domains < 1000
  limits = if is_small { few_limits } else { all_limits }
  start = Clock.monotonic()
  found = tasks.isolated(limits: limits, () => tally(store, items, staying))
  Console.print("{title}: {found.domains.with_commas()} domains in {Clock.monotonic() - start}")
  if found != expected { panic("{title}: {found} should be {expected}") }

  // The limits keep a report to one core.
  if is_small and tally(store, items, staying) != expected {
    panic("{title} differs on several cores")
  }
}

fn check_twin(title: Str, store: Store) {
  check(title, store, ["203.0.113.1"], Tally { domains: 1, lost: 2 })
  hosts = List.filled_by(500, n => "h{2 * n + 3}.twin1.org")
  check("many hosts in that zone", store, hosts, Tally { domains: 1, lost: 500 })
}

fn main() {
  // A name is only common enough for a template in a smaller store.
  small = build(1000)
  if small.footprint("twin1.org")?.template is none { panic("the twins share a template") }
  check_twin("a huge zone with a template", small)

  store = build(domain_count)
  check_twin("a huge zone with an index", store)

  // A web server has 334 customers, and 17 records in the host's zone.
  web = Tally { domains: 335, lost: 3 * 334 + 17, mention: 334 }
  check("one web server", store, [web_address(7)], web)
  check("the same as a network", store, ["{web_address(7)}/32"], web)
  rack = Tally { domains: 256, lost: 256, spare: 256 }
  check("a rack of mail servers", store, ["10.1.2.0/24"], rack)
  check("two racks, with one staying", store, ["10.1.2.0/23"], rack, ["10.1.3.0/24"])

  // A million addresses are found to be staying, by networks of 16 sizes. Only 10.0.0.0/24 isn't.
  rest = List.filled_by(16, n => "{mail_address(256 << n)}/{24 - n}")
  check("all but a rack staying", store, ["10.0.0.0/8"], rack, rest)

  all = domain_count
  check("a name server", store, ["192.0.2.1"], Tally {
    domains: all + 1,
    lost: 1,
    spare: all,
    mention: all,
  })

  check("every address", store, ["0.0.0.0/0"], Tally {
    domains: all + 1 + twin_count,
    lost: 7 * all + (1 + twin_count) * huge_size,
    spare: all,
    mention: 2 * all,
  })

  // A name server stays, and so do the first 100,000 mail servers, which are given one by one.
  kept = 100_000
  staying = List.filled_by(kept, mail_address) + ["198.51.100.0/24"]
  most = Tally {
    domains: all + 1 + twin_count,
    lost: 5 * all - kept + (1 + twin_count) * huge_size - 1,
    spare: 2 * all - kept,
    mention: 2 * all,
  }

  check("every address, with many staying", store, ["0.0.0.0/0"], most, staying)
}
