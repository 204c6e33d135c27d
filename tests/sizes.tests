// The store takes another path at many sizes that a generated fleet never reaches. Each test here
// goes past some of them, and checks every answer.
import random
import zones { Store, Unreadable }
import ../core/aliases
import ../core/contents { Contents }
import ../core/corpus
import ../core/dictionary
import ../core/domain_table
import ../core/host_graph
import ../core/intake
import ../core/listing
import ../core/packing
import ../core/question
import ../core/saving
import ../core/server_index
import ../core/uses
import ./census { checked_store }
import ./helpers { Zone, padding, record, store_of, zone }
import ./report_model { World }

fn address(n: Int) -> Text { "10.{n >> 16}.{(n >> 8) & 255}.{n & 255}" }

fn templates_in(store: Store) -> Set<Size> {
  Set.of(store.domains().filter_map(domain => store.footprint(domain)?.template))
}

test "a template's last line may be each domain's own, however many lines it has" {
  shared_count = each(7, 8, 31, 32, 33, 39, 63, 64, 65, 127, 128, 300)
  common = List.filled_by(shared_count, k => "h{k} A 192.0.2.{k % 200}")
  store = checked_store(List.filled_by(100, n => zone("d{n}.com", common + ["own A {address(n)}"])))
  expect store.footprint("d7.com")?.template == 0
}

test "a domain's only use of its own host may come after any number of its template's lines" {
  common = List.filled_by(each(31, 32, 127, 128, 300), k => "h{k} A 192.0.2.{k % 200}")
  store = checked_store(List.filled_by(20, n => zone("d{n}.com", common + ["@ MX 10 h{n}"])))
  expect store.footprint("d7.com")?.template == 0
}

test "a long template may have blanks, overrides, removals and repeats anywhere" (seed: u64) {
  set_time_limit(120s)
  var rng = random.new(seed)
  is_own = List.filled_by(30 + rng.below(140), _ => rng.chance(0.2))
  hosted = List.filled_by(12, n => {
    var lines = List.filled_by(is_own.size, k => {
      "h{k} A {address(if is_own[k] { 1000 * (n + 1) + k } else { k })}"
    })

    while rng.chance(0.4) {
      at = rng.below(lines.size)
      match rng.below(4) {
        0 => lines[at] = "h{at} A 192.0.2.1"
        1 => _ = lines.remove(at)
        2 => lines.insert(at, "extra{n} A 192.0.2.2")
        else => lines.push(lines[at])
      }
    }

    zone("d{n}.com", lines)
  })

  expect not templates_in(checked_store(hosted)).is_empty()
}

test "there may be more templates than a byte can number, or than are offered to a family" {
  set_time_limit(120s)
  hosted = List.filled_by(600 * 24, n => {
    plan = n % 600
    var lines = List.filled_by(6, k => "p{plan}-{k} A {address(6 * plan + k)}")
    if n % 7 == 0 { lines[n % 6] = "own A 192.0.2.{n % 100}" }
    zone("d{n}.com", lines)
  })

  // This family's template is split and then dropped, so all that come after it get new numbers.
  largest = List.filled_by(3000, n => {
    zone("e{n}.com", ["@ NS ns.host{n % 3}.net.", "@ MX 10 mx.host{n % 3}.net."])
  })

  store = checked_store(hosted + largest)
  expect templates_in(store).size > 512
  expect store.footprint("e0.com")?.template != store.footprint("e1.com")?.template
}

test "domains whose template is dropped keep their own records, in every batch of rows" {
  set_time_limit(120s)

  // Every 25th domain is in a small family, which is given a template on trial that doesn't pay.
  // The others' templates are split by their host, and so are numbered after those at first.
  hosted = List.filled_by(2 * packing.batch_size + 500, n => {
    (family, host) = (n / 25 % 120, "host{n % 3}.net.")
    zone(
      "d{n}.com",
      if n % 25 == 0 {
        ["a{family % 12} A {address(n)}", "b{family / 12} A {address(n + 1)}"]
      } else {
        ["@ NS ns.{host}", "@ MX 10 mx.{host}", "www A {address(n % 1000)}"]
          + if n % 7 == 0 { ["shop CNAME shops.example."] } else { [] }
      },
    )
  })

  store = checked_store(hosted)
  expect store.footprint("d0.com") is some(odd) and odd.template is none
  expect templates_in(store).keys().sorted() == [0, 1, 2, 3, 4, 5]
}

test "the padding that other tests use is enough to get a zone indexed" {
  var collected = corpus.Collector.new()
  collected.add("a.com", padding().map(line => record(line)))
  table = Contents(collected).table
  expect table.find("a.com") is some(padded) and table.name_index(padded) is not none
}

test "a large zone in a later batch of rows is indexed only if it's stored outright" {
  set_time_limit(120s)
  hosts = List.filled_by(200, k => "h{k} A {address(k)}")
  store = checked_store(
    List.filled_by(packing.batch_size, n => zone("d{n}.com", []))
      + List.filled_by(
        20,
        n => zone(
          "alike{n}.com",
          hosts + ["@ TXT {n}".pad_end(70, '-'), "www TXT {n}".pad_end(70, '~')],
        ),
      )
      + [zone("alone.com", hosts.map(line => "own-{line}"))]
  )

  expect store.footprint("alike0.com")?.template == 0
  expect store.footprint("alone.com") is some(alone) and alone.template is none
}

test "the dictionary may have more values than have their servers remembered" {
  set_time_limit(120s)
  count = uses.remembered_values + 4464
  checked_store(List.filled_by(3 * count, n => zone("d{n}.com", ["@ A {address(n % count)}"])))
}

test "exceptions are kept when each range of domains has several runs, and a list is long" {
  set_time_limit(120s)
  count = max(server_index.most_ranges * listing.run_size, domain_table.long_list) + 5000
  hosted = List.filled_by(count, n => zone("d{n}.com", [
    "@ NS ns.{if n % 11 == 0 or n == 1 { "elsewhere.org" } else { "host.net" }}.",
    "@ NS ns2.host.net.",
    "@ MX 10 {if n % 19_000 == 5 { "rare.org." } else { "mx{n / 15_000}.host.net." }}",
    "www A {address(n % 300)}",
  ]))

  checked_store(hosted)
}

test "there may be more hosted servers than are resolved in one batch" {
  set_time_limit(120s)

  // Some of the hosting zones are large enough to be indexed, and some answer by a wildcard.
  var hosted = List<Zone>()
  for hub in 0..16 {
    hosts = List.filled_by(120 + hub, k => "c{k} {["CNAME", "ALIAS"][k % 2]} web{k % 5}")
    boxes = List.filled_by(5, k => "web{k} A {address(5 * hub + k)}")
    hosted.push(zone("hub{hub}.net", hosts + boxes + ["* A 192.0.2.{hub}"]))
  }

  hosted.extend(List.filled_by(2 * aliases.batch_size + 200, n => {
    zone("d{n}.com", ["www CNAME c{n / 16}.hub{n % 16}.net."])
  }))

  checked_store(hosted)
}

test "squeezed values may fill several batches of tokens, and several pieces of a saved store" {
  set_time_limit(120s)
  var rng = random.new(1)
  hosted = List.filled_by(dictionary.batch_size + 2000, n => {
    key = List.filled_by(20, _ => rng.below(1 << 60).hex(15)).join("")
    zone("d{n}.com", [
      "@ TXT {(n * 7919 % 500).zero_pad(8)}-token={key[..n % 90]}.d{n}.com",
      "key TXT v=spf1 x={key} {if n % 3 == 0 { "ip4:{address(n)}" } else { "-all" }}",
    ])
  })

  var saved = checked_store(hosted).to_bytes()
  expect saved.size > 2 * saving.piece_size
  for at in saving.piece_size - 1..saved.size by saving.piece_size / 2 {
    saved[at] ^= 1
    expect zones.open(saved) fails Unreadable {}
    saved[at] ^= 1
  }
}

test "once the trays have been emptied, a zone may be known in any part and new in any other" {
  set_time_limit(120s)
  filler = "word ".repeat(intake.tray_size / 5)

  // These differ only in their size or their last byte, on both sides of what a memo can hold.
  texts = List.filled_by(140, n => "{"x".repeat(n / 2)}{["", "\0"][n % 2]}")
  var rng = random.new(1), hosted = List<Zone>()
  for round in 1..=3 {
    for n in 0..1500 {
      lines = List.filled_by(1 + n % 2, _ => {
        "{texts[rng.below(45 * round)]} TXT {texts[rng.below(45 * round)]}"
      })

      hosted.push(zone("d{round}-{n}.com", lines))
    }

    hosted.extend(List.filled_by(corpus.tray_count, n => zone("filler{round}-{n}.com", [
      "@ TXT {filler}",
    ])))
  }

  checked_store(hosted)
}

test "zones keep their own spellings in every tray, and at both ends of a run" {
  set_time_limit(120s)
  filler = "word ".repeat(corpus.tray_count * intake.tray_size / listing.run_size / 5)
  checked_store(List.filled_by(2 * listing.run_size + 1, n => {
    spelling = ["D{n}.com", "d{n}.COM", "d{n}.com"][n % 3]
    zone("d{n}.com", ["www.{spelling}. CNAME {spelling}.", "@ CAA {filler}"])
  }))
}

test "a domain's name and its row may each be of any size" {
  set_time_limit(120s)
  checked_store(List.filled_by(160, size => Zone {
    domain: "{"n".repeat(size + 1)}.com",
    records: List.filled_by(size, k => record("h{k % 50} A {address(size + k)}")),
  }))
}

test "a report may try several batches of servers, and drop the trees of the zones behind it" {
  set_time_limit(120s)

  // Each domain has a host in a large zone, one in the next domain and one of its own.
  count = max(question.batch_size, host_graph.most_passing_records) + 300
  hosted = List.filled_by(count, n => zone("d{n}.com", [
    "@ A {address(n)}",
    "@ MX 10 h{n % 300}.hub.net.",
    "www CNAME d{n + 1}.com.",
    "www CNAME @",
  ]))

  hub = zone(
    "hub.net",
    List.filled_by(150, k => "h{k} A {address(7 * k)}") + ["* A 10.0.0.1", "* A 192.0.2.1"],
  )
  (store, world) = (store_of(hosted + [hub]), World(hosted + [hub]))
  racks: List<Text> = ["10.0.0.0/19", "10.0.64.0/24", "10.0.48.0/20"]
  world.expect_report(store, racks)
  world.expect_report(store, racks, ["10.0.0.1", "10.0.16.0/20", "10.0.64.128/25", "d7.com"])
}
