// Compares the store with a plain search, on names and values that are made of awkward scraps. A
// domain here may look like a number, a keyword or a part of another word, so cutting it out of a
// record can change what the record seems to say.
import random { Rng }
import zones { Record, Store }
import ../core/large_zones
import ../core/values
import ./helpers { Zone, record, respelled, store_of }
import ./model { points_at }
import ./report_model { World }

const domains: List<Text> = [
  "a.com",
  "b.a.com",
  "www.a.com",
  "host.net",
  "shop.example.co.uk",
  "very-long-name-of-a-shop-that-has-over-32-bytes.example",
  "v.org",
  "com",
  "b",
  "1",
  "2.1",
  "v=spf1",
  "a b.org",
  "é.fr",
]

const name_scraps: List<Text> = [
  "", "@", ".", "*", "*.", "www", "WWW.", "mail", "b", "b.", "x", "DOMAIN", "DOMAIN.", "A.COM",
]

const value_scraps: List<Text> = [
  ".",
  "@",
  " ",
  "\"",
  "/",
  "(",
  ";",
  "\n",
  "\\",
  "10 ",
  "x",
  "www",
  "mail.",
  "Host.Net",
  "www.a.com.",
  "DOMAIN",
  "DOMAIN.",
  ".cdn.net.",
  "192.0.2.1",
  "::1",
  "v=spf1 ",
  "\"v=spf1 a:",
  " a:",
  " ip4:",
  " ipv4hint=",
  "É\u{1}",
  " ".repeat(120),
  "Key+".repeat(40),
]

const kinds: List<Text> = ["A", "CNAME", "cname", "ALIAS", "MX", "SOA", "TXT", "HTTPS", "CAA", ""]

fn scraps(choices: [Text], most: Int, edit rng: Rng) -> Text {
  List.filled_by(1 + rng.below(most), _ => choices[rng.below(choices.size)]).join("")
}

fn any_record(edit rng: Rng) -> Record {
  Record {
    name: scraps(name_scraps, 3, edit rng),
    ttl: u32(rng.below(2)),
    kind: kinds[rng.below(kinds.size)],
    value: scraps(value_scraps, 4, edit rng),
  }
}

// Most of the records come from one plan, so that there are templates.
fn awkward_fleet(seed: u64, large_count: Int) -> List<Zone> {
  var rng = random.new(seed)
  plan = List.filled_by(rng.below(12), _ => any_record(edit rng))
  var chosen = domains.filter(_ => rng.chance(0.7))
  rng.shuffle(edit chosen)
  chosen.map(domain => {
    var records = plan.filter(_ => rng.chance(0.95))
    if chosen.first_items(large_count).has(domain) {
      records.extend(List.filled_by(large_zones.fewest_records, _ => any_record(edit rng)))
    }

    while rng.chance(0.4) {
      records.insert(rng.below(records.size + 1), any_record(edit rng))
    }

    var spelling = respelled(domain, edit rng)
    for edit record in records {
      record.name = record.name.replace("DOMAIN", spelling)
      if rng.chance(0.05) { spelling = respelled(domain, edit rng) }
      record.value = record.value.replace("DOMAIN", spelling)
    }

    Zone { domain, records }
  })
}

// The question is spelled with a final dot, so that one which it already has is kept.
fn expect_plain_answers(store: Store, hosted: [Zone]) {
  var owners = Set<Text>(), targets = Set<Text>()
  for zone in hosted {
    expect store.records(zone.domain) == zone.records
    owners.extend(zone.records.map(record => model.full_name(record.name, zone.domain)))
    targets.extend(zone.records.flat_map(record => points_at(record, zone.domain)))
  }

  for name in owners { expect store.lookup("{name}.") == model.lookup(hosted, name) }

  sorted = hosted.sorted_by(zone => zone.domain[..])
  uses = sorted.map(zone => {
    (zone.domain[..], zone.records.flat_map(record => points_at(record, zone.domain)))
  })

  needs = sorted.map(zone => (zone.domain[..], model.depends_on(hosted, zone)))
  for target in targets {
    server = model.server_named("{target}.")
    expect store.domains_using("{target}.") == having(uses, server)
    expect store.affected_by_retiring("{target}.") == having(needs, server)
  }

  report_model.expect_reports(store, hosted, 6, u64(targets.size))
}

fn having(lists: [(Str, List<Text>)], server: Text) -> List<Text> {
  lists.filter(one => one.1.has(server)).map(one => copy one.0)
}

test "awkward zones get a plain search's answers" (seed: u64) {
  hosted = awkward_fleet(seed, 0)
  expect_plain_answers(zones.open(store_of(hosted).to_bytes()), hosted)
}

test "so do zones that are large enough to be indexed" (seed: u64) {
  set_time_limit(120s)
  hosted = awkward_fleet(seed, 2)
  expect_plain_answers(zones.open(store_of(hosted).to_bytes()), hosted)
}

// Between them, these have each keyword and mark that decides what a record points at.
const telling_lines: List<Text> = [
  "@ TXT v=spf1 a:x.com",
  "@ TXT v=spf1 a:x.com.a:x.com",
  `@ TXT "v=spf1 +ip4:192." "0.2.1/32"`,
  "@ SPF V=SPF1 IP6:2001:DB8::1",
  `@ HTTPS 1 . ipv4hint="192.0.2.1,192.0.2.2"`,
  "@ SVCB 1 www.x.com ipv6hint=2001:db8::1",
  "@ MX ( 10 mail.x.com. ) ; old.x.com.",
  "@ SOA ns.x.com. admin 1",
  "www.x.com CNAME @",
  "*.x.com. ALIAS www",
  "www A 192.0.2.1",
  "* AAAA 2001:db8::1",
]

// Each zone is named after a piece of one of its own records, so that piece is cut out of it. Half
// of the values are long enough for the vault.
fn self_named_fleet(seed: u64) -> List<Zone> {
  var rng = random.new(seed), hosted = Map<Text, Zone>()
  plan = List.filled_by(1 + rng.below(5), _ => {
    padding = " ".repeat(2 * values.long_size * rng.below(2))
    record(telling_lines[rng.below(telling_lines.size)] + padding)
  })

  for _ in 0..8 {
    one = plan[rng.below(plan.size)]
    source = if rng.chance(0.2) { one.name[..] } else { one.value.trim() }
    start = rng.below(source.size)
    domain = source[start..start + 1 + rng.below(source.size - start)].trim_chars(".").lower_ascii()
    if not domain.is_empty() { hosted[domain] = Zone { domain, records: plan } }
  }

  hosted.values()
}

test "a report has the domains on the lists, whatever they're called" (seed: u64) {
  set_time_limit(120s)
  hosted = self_named_fleet(seed)
  (store, world) = (zones.open(store_of(hosted).to_bytes()), World(hosted))
  for item in world.servers.keys() + ["0.0.0.0/0", "::/0"] { world.expect_report(store, [item]) }
  expect_plain_answers(store, hosted)
}
