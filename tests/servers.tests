// Which servers a domain is listed for.
import tasks
import zones { Record }
import ../core/listing
import ./fleet { FleetSize, fleet }
import ./helpers { Zone, lines, record, store_of, zone }
import ./model

test "a server's list is what a search of every record finds" (seed: u64, size: FleetSize) {
  hosted = fleet(seed, size)
  store = store_of(hosted)
  for server in model.names_to_try(hosted) {
    expect store.domains_using(server) == model.domains_using(hosted, server)
  }
}

// There are enough of them to share a template.
fn lookalikes() -> List<Zone> {
  List.filled_by(50, n => zone("d{n}.com", [
    "@ NS ns1.host.net.",
    "@ NS ns2.host.net.",
    "@ A 192.0.2.1",
    "www CNAME @",
    "mail A 192.0.2.25",
    "@ MX 10 mail.d{n}.com.",
  ]))
}

test "a domain that overrides or removes its template's server isn't listed" {
  var hosted = lookalikes()
  hosted[1].records[2].value = "203.0.113.9"
  _ = hosted[2].records.remove(2)
  store = store_of(hosted)
  expect hosted.all(one => store.footprint(one.domain)?.template == 0)
  expect store.domains_using("192.0.2.1")
    == store.domains().filter(domain => { domain != "d1.com" and domain != "d2.com" })

  expect store.domains_using("203.0.113.9") == ["d1.com"]
}

test "a domain that overrides a server in one record, but has it in another, is listed once" {
  var hosted = lookalikes()
  hosted[1].records[2].value = "203.0.113.9"
  hosted[1].records.extend([record("old A 192.0.2.1"), record("older A 192.0.2.1")])
  store = store_of(hosted)
  expect store.domains_using("192.0.2.1") == store.domains()
}

test "a server is found however it's spelled, and not by a part of its name" {
  store = store_of(lookalikes())
  expect store.domains_using(each("NS1.Host.Net.", "::ffff:192.0.2.1")).size == 50
  expect store.domains_using(each("host.net", "192.0.2.2", "ns1", "", ".")).is_empty()
}

test "a hosted name's list has its own domain, that domain's parent, and strangers" {
  store = store_of(
    lookalikes()
      + [zone("com", ["@ MX 10 mail.d7"]), zone("stranger.org", ["@ MX 10 mail.d7.com."])]
  )

  expect store.domains_using("mail.d7.com") == ["com", "d7.com", "stranger.org"]
  expect store.domains_using("mail.d8.com") == ["d8.com"]
}

test "a server that's only left in a comment isn't used, and the one before the comment is" {
  var hosted = lookalikes()
  hosted[1].records[0].value = "ns.elsewhere.org. ; was ns1.host.net."
  store = store_of(hosted)
  expect store.domains_using("ns.elsewhere.org") == ["d1.com"]
  expect not store.domains_using("ns1.host.net").has("d1.com")
}

test "a value may be in brackets, and go over several lines" {
  (line, server) = each(
    ("@ TXT (\n  \"v=spf1 ip4:192.0.2.1 \"\n  \"-all\" )", "192.0.2.1"),
    ("@ SOA ( ns.host.net. admin 1 7200 900 1209600 300 )", "ns.host.net"),
    ("_sip._tcp SRV ( 0 5 5060\n  sip.host.net. )", "sip.host.net"),
    ("@ HTTPS 1 . (ipv4hint=192.0.2.1)", "192.0.2.1"),
  )

  expect store_of([zone("a.com", [line])]).domains_using(server) == ["a.com"]
}

test "a policy uses no network and no sender that it doesn't allow, but does use one after all" {
  policy = "@ TXT v=spf1 ip4:192.0.2.0/28 ~ip4:192.0.2.2 -all ip4:192.0.2.3"
  store = store_of([zone("ann.com", [policy])])
  for (sender, users) in [("192.0.2.0", ""), ("192.0.2.2", ""), ("192.0.2.3", "ann.com")] {
    expect store.domains_using(sender).join(" ") == users
    expect store.affected_by_retiring(sender).join(" ") == users
  }

  expect lines(store, ["192.0.2.0/24"]) == ["ann.com, mention", "{policy}: 192.0.2.3, mention"]
}

// These are only partly in quotes.
const ann_policy = `@ TXT "v=spf1 " ip4:192.0.2.25 " -all"`
const bo_policy = `@ TXT v=spf1 ip4:192.0.2.25 " "ip4:192.0.2.26 -all`
const cy_policy = `@ TXT "v=spf1 ip4:192.0.2.2" 5 " -all"`

const version_3_policies: [u8] = embed "golden/version-3-policies.zones"

test "a stretch outside quotes is a part of the policy, even in a store that was saved earlier" {
  hosted: List<Zone> = [
    zone("ann.com", [ann_policy]),
    zone("bo.org", [bo_policy]),
    zone("cy.net", [cy_policy]),
  ]
  store = each(store_of(hosted), zones.open(version_3_policies))
  for (sender, users) in [
    ("192.0.2.25", "ann.com bo.org cy.net"),
    ("192.0.2.26", "bo.org"),
    ("192.0.2.2", ""),
  ] {
    expect store.domains_using(sender).join(" ") == users
    expect store.affected_by_retiring(sender).join(" ") == users
  }

  expect lines(store, ["192.0.2.25"]) == [
    "ann.com, mention",
    "{ann_policy}: 192.0.2.25, mention",
    "bo.org, mention",
    "{bo_policy}: 192.0.2.25, mention",
    "cy.net, mention",
    "{cy_policy}: 192.0.2.25, mention",
  ]
}

fn long_policy(sender: Str, length: Int) -> Text { "@ TXT v=spf1 a:{sender}{" mx".repeat(length)}" }

// Each policy's only colons are in its own domain's name. The second one's sender is a host of its
// own.
fn named_with_colons(length: Int) -> List<Zone> {
  [
    zone("a:x.com", [long_policy("x.com", length)]),
    zone("a:y.com", [long_policy("y.com.a:y.com", length)]),
  ]
}

const version_4_colons: [u8] = embed "golden/version-4-colons.zones"

test "a listed domain is in the report, however long its policy is and whenever it was saved" {
  (store, length) = each(
    (store_of(named_with_colons(3)), 3),
    (store_of(named_with_colons(50)), 50),
    (zones.open(version_4_colons), 50),
  )
  expect store.domains_using("x.com") == ["a:x.com"]
  expect store.affected_by_retiring("x.com") == ["a:x.com"]
  expect lines(store, ["x.com"])
    == ["a:x.com, mention", "{long_policy("x.com", length)}: x.com, mention"]
}

test "such a domain is on the lists for a sender of its own" {
  store = each(
    store_of(named_with_colons(3)),
    store_of(named_with_colons(50)),
    zones.open(version_4_colons),
  )
  expect store.domains_using("y.com.a:y.com") == ["a:y.com"]
  expect store.affected_by_retiring("y.com.a:y.com") == ["a:y.com"]
}

test "asking about a hosted server doesn't unpack the keys in its zone" {
  keys = List.filled_by(100, n => "k{n}._domainkey TXT p={n}{"Key+".repeat(25_000)}")
  store = store_of(lookalikes() + [zone("host.net", keys + ["@ NS ns1"])])
  users = tasks.isolated(limits: tasks.Limits { memory: 1 << 20 }, () => {
    store.domains_using("ns1.host.net")
  })

  expect users == store.domains()
}

// Scraps that malformed names and values are made of.
type Scrap = Int where 0 <= it < 12
type Scraps = List<Scrap> where it.size <= 5
type Kind = a | cname | mx | txt | https

fn joined(scraps: Scraps) -> Text {
  choices = [".", "@", " ", "*", "a.com", "b", "É", "\"", "v=spf1 a:", "/", "::1", "ipv6hint="]
  scraps.map(scrap => choices[scrap]).join("")
}

test "malformed records and questions get answers" (
  supplied: List<(Scraps, Kind, Scraps)>,
  question: Scraps,
) {
  records = supplied.map(((name, kind, value)) => {
    Record { name: joined(name), ttl: 0, kind: kind.name, value: joined(value) }
  })

  store = store_of(["a.com", "b.a.com", "b"].list().map(domain => Zone { domain, records }))
  expect store.records("a.com") == records
  name = joined(question)
  expect (store.lookup(name) else []).all(found => records.has(found))
  expect store.domains_using(name).all(domain => store.affected_by_retiring(name).has(domain))
}

test "a list is whole when the domains fill several runs of the listing" {
  set_time_limit(120s)
  hosted = List.filled_by(2 * listing.run_size + 1, n => zone("d{n}.com", [
    "@ NS ns.{if n % 7 == 0 { "elsewhere.org" } else { "host.net" }}.",
    "@ A 192.0.2.{n % 5}",
    "@ MX 10 mx.host.net.",
  ]))

  store = zones.open(store_of(hosted).to_bytes())
  for server in ["ns.host.net", "ns.elsewhere.org", "192.0.2.3", "mx.host.net"] {
    expect store.domains_using(server) == model.domains_using(hosted, server)
  }
}
