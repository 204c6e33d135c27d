// A fleet's names seldom lead far. Here a few zones point at each other's names in every way, so
// that there are long routes, ties, loops, wildcards, hosts with two readings, A records that
// have a host for an address, hosts that are addresses, and values that have been spoiled.
import addr
import random { Rng }
import zones { Record }
import ./helpers { Zone, padding, pick, store_of, zone }
import ./model
import ./report_model { World, is_item }

const domains: List<Text> = ["a.com", "b.org", "c.a.com", "d.net"]
const owners: List<Text> = ["@", "p", "P", "q", "r", "s", "*", "*.w", "p.b.org", "x.w"]
const labels: List<Text> = ["p", "q", "r", "s", "gone", "x.w", "y.w"]

fn host(edit rng: Rng) -> Text {
  label = pick(labels, edit rng)
  match rng.below(13) {
    0 => "{label}.outside.example{pick([".", "", ".", "..", ":25", ".9", "*."], edit rng)}"
    1 | 2 => "{label}.{pick(domains, edit rng)}"
    3..=7 => label
    8 => any_address(edit rng)
    else => "{label}.{pick(domains, edit rng)}."
  }
}

// The ways to write an address, at the #, that a name server would load, and some that it wouldn't.
const layouts: List<Text> = ["#", "#", "#", " # ", "( # )", "#; pending"]
const slips: List<Text> = ["# pending", "#.", "# #", "( # ) 9", "::ffff:#"]

fn addresses(kind: Str) -> List<Text> {
  if kind == "A" {
    List.filled_by(4, n => "192.0.2.{8 + n}")
  } else {
    List.filled_by(3, n => "2001:db8::{n}")
  }
}

// An address of either family, which may be mapped or have a final dot.
fn any_address(edit rng: Rng) -> Text {
  address = pick(addresses("A") + addresses("AAAA"), edit rng)
  pick(["#", "#", "#.", "::ffff:#"], edit rng).replace("#", address)
}

// The hint for each kind of address.
const hint_keys: List<(Text, Text)> = [("A", "ipv4hint"), ("AAAA", "ipv6hint")]

fn hints(edit rng: Rng) -> Text {
  hint_keys
    .map(((kind, key)) => {
      list = List.filled_by(rng.below(3), _ => {
        if rng.chance(0.3) { pick(addresses(kind), edit rng) } else { any_address(edit rng) }
      })

      " {key}={list.join(",")}"
    })
    .join("")
}

fn address_record(kind: Str, edit rng: Rng) -> Text {
  address = pick(addresses(kind), edit rng)
  written = pick(if rng.chance(0.7) { layouts } else { slips }, edit rng).replace("#", address)
  "{if rng.chance(0.8) { kind } else { pick(["a", "aaaa"], edit rng) }} {written}"
}

fn line(edit rng: Rng) -> Text {
  rest = match rng.below(15) {
    0 | 1 => address_record("A", edit rng)
    2 | 3 => address_record("AAAA", edit rng)
    4 => "{pick(["MX 10", "PTR"], edit rng)} {host(edit rng)}"
    5 => "HTTPS 1 {host(edit rng)}{hints(edit rng)}"
    6 => "{pick(["A", "aaaa"], edit rng)} {host(edit rng)}"
    else => "{pick(["CNAME", "cname", "ALIAS"], edit rng)} {host(edit rng)}"
  }

  "{pick(owners, edit rng)} {rest}"
}

// One zone in five is padded.
fn some_padding(domain: Str, edit rng: Rng) -> List<Text> {
  if rng.chance(0.2) { padding("pad CAA {domain} #") } else { [] }
}

fn tangle(edit rng: Rng) -> List<Zone> {
  domains.map(domain => {
    filler = some_padding(domain, edit rng)
    zone(domain, List.filled_by(rng.below(16), _ => line(edit rng)) + filler)
  })
}

test "tangled zones get the model's reports" (seed: u64) {
  set_time_limit(120s)
  var rng = random.new(seed)
  hosted = tangle(edit rng)
  report_model.expect_reports(store_of(hosted), hosted, 12, seed)
}

// A resolver gets nothing from an A or AAAA record that wasn't written with a right address. From
// any other record, it only gets an address that was written right in the hint for its kind.
fn usable(record: Record, domain: Str) -> List<Text> {
  kind = record.kind.upper_ascii()
  if kind is "A" | "AAAA" {
    right = addresses(kind).flat_map(address => layouts.map(layout => layout.replace("#", address)))
    return if right.has(record.value) { model.points_at(record, domain) } else { [] }
  }

  hinted = hint_keys.flat_map(((family, key)) => {
    list = record.value.cut_text("{key}=").1 else ""
    addresses(family).filter(address => list.cut(' ').0.split(',').has(address))
  })

  model.points_at(record, domain).filter(server => addr.parse(server) is none) + hinted
}

// The outside hosts that were written right. A label with a dot may be read as complete.
fn is_outside(server: Str) -> Bool {
  labels.any(label => server == "{label}.outside.example" or server == label)
}

// This doesn't look at the rule for a spare. It carries out the retirement, and sees what's left.
test "a service with a spare still resolves once the servers are really gone" (seed: u64) {
  set_time_limit(120s)
  var rng = random.new(seed)
  hosted = tangle(edit rng)
  (store, world) = (store_of(hosted), World(hosted))
  question = world.any_question(edit rng).filter(is_item)
  staying = each(List<Text>(), world.any_staying(question, edit rng).filter(is_item))
  retiring = world.retiring(question, staying)
  for affected in store.retirement_report(question, staying) {
    own = hosted.first_where(one => one.domain == affected.domain) else panic("it's hosted")
    for found in affected.findings.filter(one => one.verdict is :spare) {
      name = model.full_name(found.record.name, own.domain)
      var due = own.records
        .filter(record => record.kind.equals_no_case_ascii(found.record.kind))
        .filter(record => model.full_name(record.name, own.domain) == name)
        .flat_map(record => usable(record, own.domain))

      var left = Set<Text>()
      while due.pop() is some(server) {
        if retiring.has(server) or not left.add(server) { continue }
        next = model.answering(hosted, server) else continue
        due.extend(model.followed(next, server).flat_map(record => usable(record, next.domain)))
      }

      expect left.any(server => addr.parse(server) is not none or is_outside(server))
    }
  }
}

test "a staying server never ends a route, whatever else retires" (seed: u64) {
  set_time_limit(120s)
  var rng = random.new(seed)
  hosted = tangle(edit rng)
  (store, world) = (store_of(hosted), World(hosted))
  everything = world.servers.keys().filter(server => is_item(server) and rng.chance(0.7))
    + ["0.0.0.0/0", "::/0"]
  staying = (world.any_staying(everything, edit rng) + world.any_question(edit rng)).filter(is_item)
  (report, kept) = (store.retirement_report(everything, staying).list(), world.covered(staying))
  for affected in report {
    for found in affected.findings { expect not kept.has(found.route[found.route.size - 1]) }
  }

  // Order, repeats and items that no record leads to make no difference.
  reworded = staying.reversed() + staying + ["nobody.example", "p.unused.a.com", "10.0.0.0/8"]
  expect store.retirement_report(everything, reworded).list() == report
}

// This doesn't look at the rule for what's followed. Nobody points at a name in the new domains.
test "domains that are named like addresses change nobody else's lists or reports" (seed: u64) {
  set_time_limit(120s)
  var rng = random.new(seed)
  hosted = tangle(edit rng)
  named: List<Text> = ["192.0.2.8", "0.2.9", "10", "2001:db8::1"]
  strays = named.map(domain => {
    filler = some_padding(domain, edit rng)
    zone(domain, List.filled_by(8, _ => line(edit rng)) + filler)
  })

  (before, after, world) = (store_of(hosted), store_of(hosted + strays), World(hosted + strays))
  for server in world.servers {
    expect after.affected_by_retiring(server).filter(domain => not named.has(domain))
      == before.affected_by_retiring(server)
  }

  for _ in 0..4 {
    items = world.any_question(edit rng).filter(is_item)
    expect after.retirement_report(items).filter(one => not named.has(one.domain))
      == before.retirement_report(items).list()
    world.expect_report(after, items)
  }
}
