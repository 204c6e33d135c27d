import ./corpus { Collector, Corpus }
import ./dictionary
import ./record { Record }
import ./rows { Vocabulary }
import ./squeezing { Squeezer }

// Each zone is a list of "name value" pairs.
type Supplied = List<List<Text>>

fn corpus_of(supplied: Supplied) -> Corpus {
  var zones = Collector.new()
  for n, lines in supplied {
    zones.add("d{n}.com", lines.map(line => {
      (name, value) = line.cut(' ')
      Record { name, ttl: 60, kind: "A", value: value else "" }
    }))
  }

  zones.finish().zones
}

// The values of the largest family's template, with each blank as "?" and its number.
fn drafted(supplied: Supplied) -> List<Text> {
  zones = corpus_of(supplied)
  var squeezer = Squeezer.new()
  tokens = Vocabulary {
    heads: dictionary.of_heads(zones.heads).1,
    values: dictionary.of_values(zones.values, edit squeezer).1,
  }

  draft(sample_of(group(zones).members(0), zones), zones, tokens).lines
    .map(line => match line.value {
      :fixed(id) => zones.values.items.item(id).utf8_lossy()
      :blank(blank) => "?{blank}"
    })
}

test "a family ignores order, rare values and rare records" {
  zones = corpus_of([
    ["ftp 1"],
    ["@ 2", "www 3"],
    ["www 4", "@ 5"],
    ["@ 6", "only-here 7", "www 8"],
    ["ftp 9", "www 10"],
  ])

  found = group(zones)
  expect List.filled_by(found.count(), family => copy found.members(family))
    == [[1, 2, 3], [0], [4]]
}

test "values don't tell families apart" {
  zones = corpus_of(List.filled_by(20, n => ["@ plan-{n % 2}", "www {n}"]))
  expect group(zones).count() == 1
}

test "what varies is a blank, and what varies together is one blank" {
  zones: Supplied =
    List.filled_by(20, n => ["@ ip{n}", "mail mx", "www ip{n}", "txt serial={n} end"])
  expect drafted(zones) == ["?0", "mx", "?0", "?1"]
}

test "the template has the usual order, even if the first zone doesn't" {
  var zones: Supplied = List.filled_by(20, n => ["@ one", "mail two", "www {n}"])
  zones[0].reverse()
  expect drafted(zones) == ["one", "two", "?0"]
}

test "one zone that differs doesn't cost the others a blank" {
  var zones: Supplied = List.filled_by(30, n => ["@ ip{n}", "www ip{n}"])
  zones[7] = ["@ ip7", "www other"]
  expect drafted(zones) == ["?0", "?0"]
}
