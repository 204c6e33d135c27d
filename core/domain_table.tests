import random
import ./domain_set { DomainSet }
import ./listing { Entry, Listing }

// Every word of one to `length` letters after the stem, in order. A zero byte looks like padding.
fn words(stem: Str, length: Int) -> List<Text> {
  if length == 0 { return [] }
  ["\0", "a", "b"].flat_map(letter => [stem + letter].list() + words(stem + letter, length - 1))
}

// Some rows are too long to lie beside their names.
fn row_of(domain: Str) -> Text { domain.repeat(8 * domain.count("b")) }

fn spelling_of(domain: Str) -> Text? {
  if domain.count("a") == 2 { domain.replace("a", "A") } else { none }
}

fn runs_of(domains: [Text]) -> List<List<u8>> {
  listing.write(
    domains.size,
    (first, end, edit run) => for domain in domains[first..end] {
      (row, spelled) = (row_of(domain), spelling_of(domain))
      run.add(Entry {
        domain,
        spelling: if spelled is some(own) { some(own.bytes) } else { none },
        is_parent: domain.ends_with("a"),
        row,
      })
    },
  )
}

fn expect_table(domains: [Text], universe: [Text]) {
  runs = runs_of(domains)
  table = DomainTable.new(Listing.of(domains.size, runs))
  positions = Map.of_pairs(List.filled_by(domains.size, at => (domains[at], at)))
  for domain in universe {
    entry = table.find(domain)
    expect (entry is not none) == positions.has(domain)
    if entry is some(found) {
      expect found.row == row_of(domain).bytes and found.is_parent == domain.ends_with("a")
      expect found.spelling.map(own => own.utf8_lossy()) == spelling_of(domain)
      expect table.position_of(domain) == positions[domain]
    }
  }

  every_third = List.filled_by(domains.size / 3, n => Size(3 * n))
  var set = DomainSet.new()
  for position in every_third { set.add(position) }
  expect table.domains_in(set) == every_third.map(position => domains[position])
  expect List.filled_by(runs.size, number => table.run(number)) == runs
}

test "a table has its own domains and no others" (seed: u16, has_long_stem: Bool) {
  var rng = random.new(seed)
  universe = words(if has_long_stem { "stem-".repeat(13) } else { "" }, 4)
  share = rng.float()
  expect_table(universe.filter(_ => rng.chance(share)), universe)
}

test "the last domain is found when it ends a run, or starts one" {
  domains = words("", 8).first_items(each(0, 1, listing.run_size, listing.run_size + 1))
  expect_table(domains, domains.last_items(2).list() + ["", "z"])
}
