// Zones that write their domain with capitals.
import random
import zones
import ./census
import ./fleet { FleetSize, fleet }
import ./helpers { Zone, each_padding, respelled, store_of, zone }

// `apex` and `www` are the records' names.
fn shop(domain: Str, spelling: Str, apex: Str, www: Str) -> Zone {
  zone(domain, [
    "{apex} NS ns1.host.net.",
    "{apex} A 192.0.2.80",
    "{www} CNAME {spelling}.",
    "{apex} MX 10 mail.{spelling}.",
  ])
}

test "lookalike zones share a template, however they spell their domain and however it's added" {
  set_time_limit(120s)
  (stem, ending) = each(("Shop", "com"), ("SHOP", "COM"))
  (is_relative, is_added_in_lower_case) = each((false, false), (true, false), (false, true))
  hosted = List.filled_by(20_000, n => {
    spelling = "{stem}{n}.{ending}"
    domain = if is_added_in_lower_case { spelling.lower_ascii() } else { copy spelling }
    if is_relative {
      shop(domain, spelling, "@", "www")
    } else {
      shop(domain, spelling, "{spelling}.", "www.{spelling}.")
    }
  })

  built = store_of(hosted)
  saved = built.to_bytes()
  expect saved.size <= 600_000
  for store in [built, zones.open(saved)] {
    for one in hosted {
      expect store.footprint(one.domain)?.template is not none
      expect store.records(one.domain) == one.records
    }
  }
}

test "a fleet takes the same room in any spelling, apart from each spelling once" (
  seed: u64,
  size: FleetSize,
) {
  var rng = random.new(seed), hosted = fleet(seed, size), spelling_bytes = 0
  lower = store_of(hosted)
  for edit one in hosted {
    spelling = respelled(one.domain, edit rng)
    if spelling != one.domain { spelling_bytes += spelling.size }
    for edit record in one.records {
      record.name = record.name.replace(one.domain, spelling)
      record.value = record.value.replace(one.domain, spelling)
    }
  }

  store = census.checked_store(hosted)
  for one in hosted {
    expect store.footprint(one.domain) == lower.footprint(one.domain)
  }

  expect store.to_bytes().size <= lower.to_bytes().size + spelling_bytes
}

test "a zone that spells its domain in several ways gets each record back as it was" {
  mixed = zone(
    "shop.com",
    each_padding("pad#.Shop.com. TXT #") + [
      "WWW.Shop.com. CNAME SHOP.COM.",
      "www.Shop.com TXT Shop.com shop.com {"Shop.com ".repeat(20)}",
      "Shop.com. A 192.0.2.1",
    ],
  )

  expect census.checked_store([mixed]).affected_by_retiring("192.0.2.1") == ["shop.com"]
}

test "a keyword that has the domain in it is read as it was written" {
  expect store_of([zone("t", ["T. HTTPS 1 . ipv4hinT=192.0.2.1"])])
    .domains_using("192.0.2.1")
    .is_empty()
}
