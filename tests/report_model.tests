// The plain version of a report, which searches forward from every record. It's written from
// NOTES.md and README.md, and shares no code with the package.
import addr
import random { Rng }
import zones { Affected, Finding, Record, Store, Verdict }
import ./helpers { Zone, refusal }
import ./model { is_address }

// Some zones in order, with what each server that they mention resolves to, if it's hosted.
pub type World {
  hosted: List<Zone>,
  pub readonly servers: Set<Text>,
  targets: Map<Text, List<Way>>,
}

// The one or two readings of a host or an address in a record, and those that could give a spare.
data Way { readings: List<Text>, usable: List<Text> }

fn ways(records: [Record], domain: Str) -> List<Way> {
  records.flat_map(record => model.readings(record, domain)
    .map(readings => Way { readings, usable: readings.filter(one => is_usable(one, record)) }))
}

fn is_usable(server: Str, record: Record) -> Bool {
  (kind, value) = (record.kind.upper_ascii(), model.uncommented(record.value))
  words = value.words().list()
  if kind is "A" | "AAAA" {
    return words.size == 1 and is_of_family(words[0], kind == "A")
  }

  if not is_address(server) { return true }
  kind is "HTTPS" | "SVCB" and words.flat_map(model.hints).any(((key, hint)) => {
    model.server_named(hint) == server and is_of_family(hint, key == "ipv4hint")
  })
}

// Whether a word is plain IPv4, or else unmapped IPv6, as it's meant to be.
fn is_of_family(word: Str, is_ipv4: Bool) -> Bool {
  addr.parse(word) is not none
    and if is_ipv4 { not word.has(':') } else { model.server_named(word).has(':') }
}

pub fn World.new(hosted: [Zone]) -> World {
  by_domain = Map.of(hosted, zone => (copy zone.domain, copy zone))
  var servers = Set<Text>(), targets = Map<Text, List<Way>>()
  for zone in hosted {
    servers.extend(zone.records.flat_map(record => model.points_at(record, zone.domain)))
  }

  for server in servers {
    domain = model.closest(by_domain, server) else continue
    targets[server] = ways(model.followed(by_domain[domain], server), domain)
  }

  World { hosted: hosted.sorted_by(zone => zone.domain[..]), servers, targets }
}

// The mentioned servers that some items cover.
pub fn World.covered(self, items: [Text]) -> Set<Text> {
  Set.of(items.flat_map(item => {
    @servers.keys().filter(server => {
      if item.has('/') { is_in_network(server, item) } else { server == model.server_named(item) }
    })
  }))
}

pub fn World.retiring(self, items: [Text], staying: [Text]) -> Set<Text> {
  @covered(items).difference(@covered(staying))
}

// The name has no final dot.
fn is_host(name: Str) -> Bool {
  labels = name.split('.').list()
  labels.all(label => not label.is_empty() and label.chars.all(is_label_char))
    and not labels[labels.size - 1][0].is_digit()
}

fn is_label_char(char: Char) -> Bool {
  Int(char) > 127 or char is 'a'..='z' | 'A'..='Z' | '0'..='9' | '-' | '_'
}

pub fn is_item(item: Str) -> Bool {
  bare = item.trim_suffix(".")
  addr.parse_net(item) is not none or addr.parse(bare) is not none or is_host(bare)
}

// An address in binary, with an IPv4 one in its mapped form.
fn bits(address: Str) -> Text {
  whole = addr.parse(if address.has(':') { "{address}" } else { "::ffff:{address}" })
  (whole else panic("it's an address")).bytes().map(byte => Int(byte).to_radix(2, 8)).join("")
}

fn is_in_network(server: Str, network: Str) -> Bool {
  [first, length] = network.split_n('/', 2) else panic("a network has a slash")
  size = (length.to_int() else panic("it has a length")) + if first.has(':') { 0 } else { 96 }
  is_address(server)
    and model.server_named(first).has(':') == server.has(':')
    and bits(server)[..size] == bits(first)[..size]
}

pub fn World.report(self, retiring: Set<Text>) -> List<Affected> {
  @hosted.filter_map(zone => {
    findings = zone.records.filter_map(record => {
      route = try @route(model.points_at(record, zone.domain), retiring)
      Finding { record, route, verdict: @verdict(record, zone, retiring) }
    })

    worst = try [Verdict.lost, :spare, :mention].first_where(verdict => {
      findings.any(one => one.verdict == verdict)
    })

    Affected { domain: zone.domain, verdict: worst, findings }
  })
}

fn World.verdict(self, record: Record, zone: Zone, retiring: Set<Text>) -> Verdict {
  if record.kind.upper_ascii() is "SOA" | "PTR" | "TXT" | "SPF" { return :mention }
  name = model.full_name(record.name, zone.domain)
  records = zone.records
    .filter(other => other.kind.equals_no_case_ascii(record.kind))
    .filter(other => model.full_name(other.name, zone.domain) == name)

  service = ways(records, zone.domain)
  had_ipv4 =
    @ends(service, Set(), way => way.readings).any(end => is_address(end) and not end.has(':'))
  has_spare = @ends(service, retiring, way => way.usable)
    .any(end => if is_address(end) { not (had_ipv4 and end.has(':')) } else { is_host(end) })
  if has_spare { :spare } else { :lost }
}

// The addresses and outside hosts that some ways reach, without touching a retiring server.
fn World.ends(
  self,
  starts: [Way],
  retiring: Set<Text>,
  counted: fn(Way) -> List<Text>,
) -> List<Text> {
  var due = copy starts, seen = Set<Text>(), ends = List<Text>()
  while due.pop() is some(way) {
    if way.readings.size == 2 and @route(way.readings, retiring) is not none { continue }
    for server in counted(way) {
      if retiring.has(server) or not seen.add(server) { continue }
      if is_address(server) or not @targets.has(server) {
        ends.push(server)
      } else {
        due.extend(@targets[server])
      }
    }
  }

  ends
}

// Tries the routes of each length in turn, in the order of their bytes.
fn World.route(self, starts: [Text], retiring: Set<Text>) -> List<Text>? {
  var routes = starts.map(start => [copy start].list()), seen = Set<Text>()
  while not routes.is_empty() {
    var longer = List<List<Text>>()
    for route in routes.sorted() {
      last = route[route.size - 1]
      if retiring.has(last) { return route }
      if not seen.add(last) { continue }
      for way in @targets.get(last) else [] {
        for target in way.readings { longer.push(route + [target]) }
      }
    }

    routes = longer
  }

  none
}

// A few of the mentioned servers, or networks around them.
pub fn World.any_question(self, edit rng: Rng) -> List<Text> { any_items(@servers, 4, edit rng) }

// Items that hold back some of what a question covers, and others that may not.
pub fn World.any_staying(self, items: [Text], edit rng: Rng) -> List<Text> {
  any_items(@covered(items), 1, edit rng) + any_items(@servers, 2, edit rng)
}

fn any_items(servers: Set<Text>, most: Int, edit rng: Rng) -> List<Text> {
  if servers.is_empty() { return [] }
  List.filled_by(1 + rng.below(most), _ => {
    server = servers.key_at(rng.below(servers.size))
    if server.has('/') { return "nobody.example" }
    if not is_address(server) or rng.chance(0.5) { return "{server}." }
    (whole, width) = if server.has(':') {
      (copy server, 128)
    } else if rng.chance(0.5) {
      (copy server, 32)
    } else {
      ("::ffff:{server}", 128)
    }

    length = width - [0, 1, 2, 8, 32][rng.below(5)]
    "{addr.parse_net_masked("{whole}/{length}") else panic("it's a network")}"
  })
}

// A report has to be the model's, and to have the domains on the store's own lists. A question with
// bad items has to be refused, and is then asked without them.
pub fn World.expect_report(self, store: Store, items: [Text], staying: [Text] = []) {
  if (items + staying).first_where(item => not is_item(item)) is some(bad) {
    expect refusal(store, items, staying)?.item == bad
    return @expect_report(store, items.filter(is_item), staying.filter(is_item))
  }

  retiring = @retiring(items, staying)
  report = store.retirement_report(items, staying).list()
  expect report == @report(retiring)

  lists = retiring.keys().flat_map(server => store.affected_by_retiring("{server}."))
  expect report.map(one => one.domain) == Set.of(lists).keys().sorted()
}

pub fn expect_reports(store: Store, hosted: [Zone], count: Int, seed: u64) {
  world = World(hosted)
  var rng = random.new(seed)
  for _ in 0..count {
    items = world.any_question(edit rng)
    world.expect_report(store, items)
    world.expect_report(store, items, world.any_staying(items, edit rng))
  }
}
