// A reseller's day: a million domains are added, built into a store, saved, opened again and asked
// about. It prints how long the package took over each part, leaving out the making up of the
// input, and checks a digest of the answers.
import crc
import random { Rng }
import zones { Builder, Record, Store }

const domain_count = 1_000_000
const plan_count = 40
const web_server_count = 200
const mail_server_count = 100
const reseller = "resellerhost.net"
const reseller_record_count = 50_000

// The first this many customers have a host of their own in the reseller's zone.
const hosted_count = 49_000

// What the plain first version of the package answered.
const expected_digest: u32 = 4_026_930_775

// Input is made up this many items at a time, while the clock is stopped.
const batch_size = 25

fn record(name: Str, kind: Str, value: Str, ttl: u32 = 3600) -> Record {
  Record { name, ttl, kind, value }
}

fn domain_name(n: Int) -> Text {
  var rng = random.new(u64(n)), name = ""
  for _ in 0..3 + rng.below(10) { name.push_char(Char(u8('a' + rng.below(26)))) }
  "{name}-{n.to_radix(36, 1)}.{["com", "com", "net", "org", "co.uk"][rng.below(5)]}"
}

fn web_address(server: Int) -> Text { "198.51.{100 + server / 50}.{10 + server % 50}" }

fn mail_address(server: Int) -> Text { "203.0.113.{10 + server}" }

fn random_text(size: Int, edit rng: Rng) -> Text {
  letters = "ABCDEFGHIJKLMNOPQRSTUVWXYZabcdefghijklmnopqrstuvwxyz0123456789+/"
  var text = ""
  for _ in 0..size { text.push_char(Char(letters[rng.below(letters.size)])) }
  text
}

fn plan_records(plan: Int, domain: Str, web: Int, serial: Int) -> List<Record> {
  mail = web / 2
  ttl = u32([3600, 14_400, 300][plan % 3])
  var records: List<Record> = [
    record("@", "SOA", "ns1.{reseller}. admin.{domain}. {serial} 7200 900 1209600 300", 86_400),
    record("@", "NS", "ns1.{reseller}.", 86_400),
    record("@", "NS", "ns2.{reseller}.", 86_400),
    record("@", "A", web_address(web), ttl),
    record("www", "CNAME", "{domain}.", ttl),
    record("ftp", "CNAME", "web{web}.{reseller}.", ttl),
    record("mail", "A", mail_address(mail), ttl),
    record("@", "MX", "10 mx{mail}.{reseller}.", ttl),
    record("@", "TXT", "v=spf1 a mx ip4:{web_address(web)} include:spf{plan}.{reseller} ~all", ttl),
    record("_dmarc", "TXT", "v=DMARC1; p=none; rua=mailto:dmarc@{domain}", ttl),
  ]

  var rng = random.new(u64(plan)), options = List.filled_by(15, option => option)
  rng.shuffle(edit options)
  for option in options[..plan * 16 / plan_count].sorted() {
    records.push(match option {
      0 => record("@", "AAAA", "2001:db8:10::{(web + 1).hex(1)}", ttl)
      1 => record("@", "MX", "20 backup-mx.{reseller}.", ttl)
      2 => record("@", "CAA", `0 issue "letsencrypt.org"`, ttl)
      3 => record("webmail", "CNAME", "mail.{domain}.", ttl)
      4 => record("smtp", "CNAME", "mail.{domain}.", ttl)
      5 => record("imap", "CNAME", "mail.{domain}.", ttl)
      6 => record("pop", "CNAME", "mail", ttl)
      7 => record("cpanel", "A", web_address(web), ttl)
      8 => record("webdisk", "A", web_address(web), ttl)
      9 => record("autoconfig", "CNAME", "autoconfig{plan}.{reseller}.", ttl)
      10 => record("_autodiscover._tcp", "SRV", "0 0 443 mx{mail}.{reseller}.", ttl)
      11 => record("_imaps._tcp", "SRV", "0 1 993 mail.{domain}.", ttl)
      12 => record("_submission._tcp", "SRV", "0 1 587 mail.{domain}.", ttl)
      13 => record("stats", "CNAME", "stats{plan}.{reseller}.", ttl)
      else => record("*", "A", web_address(web), ttl)
    })
  }

  records
}

// Overrides, adds or removes one record.
fn stray(edit records: List<Record>, edit rng: Rng) {
  match rng.below(8) {
    0 => records[3].value = "192.0.{rng.below(256)}.{rng.below(256)}"
    1 => records[4].value = "shops.storefront.example."
    2 => records[1 + rng.below(records.size - 1)].ttl = 60
    3 => records.push(record("@", "TXT", "site-verification={random_text(32, edit rng)}"))
    4 => records.push(record("app{rng.below(5000)}", "CNAME", "edge{rng.below(500)}.apps.example."))
    5 => records.insert(5, record("@", "MX", "1 aspmx.bigmail.example."))
    else => _ = records.remove(5 + rng.below(records.size - 5))
  }
}

fn records_of(n: Int) -> List<Record> {
  var rng = random.new(u64(domain_count + n))
  plan = rng.below(plan_count)
  web = rng.below(web_server_count)
  serial = 2026010100 + 10_000 * rng.below(2) + 100 * rng.below(365) + rng.below(4)
  var records = plan_records(plan, domain_name(n), web, serial)
  if rng.below(3) == 0 {
    for _ in 0..1 + rng.below(3) { stray(edit records, edit rng) }
  }

  if n < hosted_count { records.push(record("panel", "CNAME", "c{n}.{reseller}.")) }
  if rng.chance(0.3) {
    key = "MIIBIjANBgkqhkiG9w0BAQEFAAOCAQ8AMIIBCgKCAQEA{random_text(342, edit rng)}IDAQAB"
    records.push(record("default._domainkey", "TXT", "v=DKIM1; k=rsa; p={key}"))
  }

  records
}

fn reseller_records() -> List<Record> {
  var records: List<Record> = [
    record("@", "SOA", "ns1.{reseller}. admin.{reseller}. 2027010901 7200 900 1209600 300"),
    record("@", "NS", "ns1"),
    record("@", "NS", "ns2"),
    record("ns1", "A", "192.0.2.53"),
    record("ns2", "A", "192.0.2.54"),
  ]

  for web in 0..web_server_count { records.push(record("web{web}", "A", web_address(web))) }
  for mail in 0..mail_server_count { records.push(record("mx{mail}", "A", mail_address(mail))) }
  for n in 0..reseller_record_count - records.size {
    records.push(record("c{n}", "CNAME", "web{n % web_server_count}"))
  }

  records
}

fn any_name(edit rng: Rng) -> Text {
  if rng.below(100) == 0 { return "c{rng.below(hosted_count)}.{reseller}" }
  hosts = [
    "", "", "www.", "www.", "www.", "mail.", "ftp.", "_dmarc.", "default._domainkey.", "vpn.",
  ]
  "{hosts[rng.below(hosts.size)]}{domain_name(rng.below(domain_count))}"
}

// Every other pair is a name in the reseller's zone, and one in a hundred has nearly every domain.
fn server_to_ask(n: Int, edit rng: Rng) -> Text {
  if n % 200 < 2 { return "ns{1 + rng.below(2)}.{reseller}" }
  web = rng.below(web_server_count)
  match (n % 4 < 2, rng.below(5) == 0) {
    (true, false) => "web{web}.{reseller}"
    (true, true) => "mx{web / 2}.{reseller}"
    (false, false) => web_address(web)
    (false, true) => mail_address(web / 2)
  }
}

type Watch { total: Duration = 0s }

fn Watch.time(edit self, work: fn()) {
  start = Clock.monotonic()
  work()
  @total += Clock.monotonic() - start
}

fn Watch.report(self, title: Str, edit all: Watch) {
  Console.print("{title.pad_end(8)} {"{@total.ms()}".pad_start(6)} ms")
  all.total += @total
}

fn build(edit all: Watch) -> List<u8> {
  var builder = Builder.new(), adding = Watch {}
  own = reseller_records()
  var record_count: Int = own.size
  adding.time(() => builder.add(reseller, own) catch _ { panic("the reseller was refused") })
  for first in 0..domain_count by batch_size {
    batch = List.filled_by(batch_size, k => (domain_name(first + k), records_of(first + k)))
    adding.time(
      () => for (domain, records) in batch {
        builder.add(domain, records) catch _ { panic("{domain} was refused") }
      }
    )

    // Reading the batch here keeps it from being freed while the clock runs.
    record_count += batch.sum(one => one.1.size)
  }

  adding.report("add", edit all)
  Console.print("         {record_count.with_commas()} records")
  start = Clock.monotonic()
  store = builder.finish()
  finished = Clock.monotonic()
  saved = store.to_bytes()
  Watch { total: finished - start }.report("finish", edit all)
  Watch { total: Clock.monotonic() - finished }.report("save", edit all)
  saved
}

fn reopen(take saved: List<u8>, edit all: Watch) -> Store {
  start = Clock.monotonic()
  store = zones.open(saved)
  Watch { total: Clock.monotonic() - start }.report("open", edit all)
  Console.print("         {saved.size.with_commas()} bytes")
  store
}

// Just enough of each answer is read to tell if it has changed.
fn mixed(digest: u32, records: [Record]) -> u32 {
  last = records.last() else return digest +% 1
  crc.crc32c(digest +% u32(records.size), last.value.last_bytes(16))
}

fn ask(store: Store, edit all: Watch) -> u32 {
  var rng = random.new(1), digest: u32 = 0, names = Watch {}, domains = Watch {}, lists = Watch {}
  for _ in 0..2_000_000 by batch_size {
    batch = List.filled_by(batch_size, _ => any_name(edit rng))
    names.time(
      () => for name in batch {
        digest = mixed(digest, store.lookup(name) else panic("{name} is missing"))
      }
    )
  }

  names.report("names", edit all)
  for _ in 0..200_000 by batch_size {
    batch = List.filled_by(batch_size, _ => domain_name(rng.below(domain_count)))
    domains.time(
      () => for domain in batch {
        digest = mixed(digest, store.records(domain) else panic("{domain} is missing"))
      }
    )
  }

  domains.report("domains", edit all)
  for n in 0..1000 {
    server = server_to_ask(n, edit rng)
    lists.time(() => {
      found = if n % 2 == 0 {
        store.domains_using(server)
      } else {
        store.affected_by_retiring(server)
      }

      digest = crc.crc32c(digest +% u32(found.size), found[found.size / 2])
    })
  }

  lists.report("lists", edit all)
  digest
}

fn main() {
  var all = Watch {}
  store = reopen(build(edit all), edit all)
  digest = ask(store, edit all)
  Console.print("in all   {"{all.total.ms()}".pad_start(6)} ms, with the digest {digest}")
  if digest != expected_digest { panic("the answers have changed") }
}
