// Zones that write their domain with capitals.
import zones
import ./helpers { Zone, store_of, zone }

// `apex` and `www` are the records' names.
fn shop(domain: Str, spelling: Str, apex: Str, www: Str) -> Zone {
  zone(domain, [
    "{apex} NS ns1.host.net.",
    "{apex} A 192.0.2.80",
    "{www} CNAME {spelling}.",
    "{apex} MX 10 mail.{spelling}.",
  ])
}

test "lookalike zones share a template, however they spell their domain and however it's added" {
  set_time_limit(120s)
  (stem, ending) = each(("Shop", "com"), ("SHOP", "COM"))
  (is_relative, is_added_in_lower_case) = each((false, false), (true, false), (false, true))
  hosted = List.filled_by(20_000, n => {
    spelling = "{stem}{n}.{ending}"
    domain = if is_added_in_lower_case { spelling.lower_ascii() } else { copy spelling }
    if is_relative {
      shop(domain, spelling, "@", "www")
    } else {
      shop(domain, spelling, "{spelling}.", "www.{spelling}.")
    }
  })

  built = store_of(hosted)
  saved = built.to_bytes()
  expect saved.size <= 600_000
  for store in [built, zones.open(saved)] {
    for one in hosted {
      expect store.footprint(one.domain)?.template is not none
      expect store.records(one.domain) == one.records
    }
  }
}
