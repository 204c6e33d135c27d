import zones { Builder, Record, Refusal }
import ./helpers { Zone, record, store_of, zone }

test "any records come back exactly as they were supplied" (supplied: List<List<Record>>) {
  all = List.filled_by(supplied.size, n => Zone { domain: "{n}", records: supplied[n] })
  store = store_of(all)
  for one in all { expect store.records(one.domain) == one.records }
}

test "order, repeats, case, spacing and odd text are kept" {
  odd = zone("a.com", [
    "WWW.A.com. cname A.COM",
    "@ MX 10   mail.a.com. ",
    "@ MX 10   mail.a.com. ",
    "a.com.a.com. TXT a.coma.com=a.com== media.com",
    "@ TXT ",
    "  ",
    "ÿ TXT \0 ÿ 日本語",
    "big TXT " + "word ".repeat(20_000),
  ])

  longest_ttl = Zone {
    domain: "b.com",
    records: [Record { ..record("@ A 1"), ttl: 4_294_967_295 }],
  }

  store = store_of([odd, longest_ttl])
  expect store.records("a.com") == odd.records
  expect store.records("b.com") == longest_ttl.records
}

test "a domain is found however it's spelled, and listed in one spelling" {
  store = store_of([zone("Shop.Example.", ["@ A 192.0.2.1"]), zone("bare.example", [])])
  expect store.records(each("shop.example", "SHOP.example.")) == [record("@ A 192.0.2.1")]
  expect store.domains() == ["bare.example", "shop.example"]
}

test "a domain with no records differs from one that isn't there" {
  store = store_of([zone("bare.example", [])])
  expect store.records("bare.example") is some(records) and records.is_empty()
  expect store.records(each("", "example", "www.bare.example", "bare.exampl")) is none
  expect store_of([]).records("bare.example") is none
}

test "a refused domain changes nothing" {
  var builder = Builder.new()
  builder.add("a.com", [record("@ A 192.0.2.1")])
  expect builder.add("A.com.", [record("@ A 192.0.2.2")]) fails :duplicate("A.com.")
  expect builder.add(each("", ".", "a..com", ".com", "b.com.."), []) fails :bad_name(_)
  store = builder.finish()
  expect store.domains() == ["a.com"]
  expect store.records("a.com") == [record("@ A 192.0.2.1")]
}

test "a refusal says which domain, and why" {
  expect "{Refusal.bad_name("a..com")}" == `the domain "a..com" is empty or has an empty label`
  expect "{Refusal.duplicate("A.com")}" == `the domain "A.com" has already been added`
}

test "records come back when there are too many for the trays, and some are refused" {
  set_time_limit(120s)
  filler = "word ".repeat(9000)
  supplied = List.filled_by(200, n => zone("d{n}.com", [
    "@ NS ns{n % 3}.host.net.",
    "h{n / 2}.d{n}.com. TXT {n % 70} {filler} d{n}.com",
  ]))

  var builder = Builder.new()
  for one in supplied {
    builder.add(one.domain, one.records)
    expect builder.add("d0.com", one.records) fails :duplicate("d0.com")
  }

  store = builder.finish()
  for one in supplied { expect store.records(one.domain) == one.records }
}

test "a long name or kind is kept" {
  long = Record {
    name: "n".repeat(each(0, 119, 120, 300)),
    ttl: 60,
    kind: "K".repeat(each(3, 200)),
    value: "a.com",
  }

  expect store_of([Zone { domain: "a.com", records: [long, long] }]).records("a.com")
    == [long, long]
}

test "values of every size come back, on both sides of each way of keeping them" {
  supplied = List.filled_by(200, size => zone("d{size}.com", [
    "@ TXT {"d141com.".repeat(25)[..size]}",
    "key TXT {"Key+".repeat(50)[..size]}",
  ]))

  store = store_of(supplied)
  for one in supplied { expect store.records(one.domain) == one.records }
}
