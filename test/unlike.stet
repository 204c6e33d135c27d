// Runs large inputs that are nothing like a reseller's, where a careless step would take quadratic
// time, and prints how long each took.
import random
import zones { Builder, Record, Store }

const size = 200_000

fn record(name: Str, kind: Str, value: Str) -> Record { Record { name, ttl: 60, kind, value } }

fn address(n: Int) -> Text { "10.{n >> 16}.{(n >> 8) & 255}.{n & 255}" }

// Stores the zones as d0.com, d1.com and so on, and checks that they come back.
fn timed(title: Str, count: Int, records_of: fn(Int) -> List<Record>) -> Store {
  start = Clock.monotonic()
  var builder = Builder.new()
  for n in 0..count { builder.add("d{n}.com", records_of(n)) }
  store = builder.finish()
  for n in 0..count {
    if store.records("d{n}.com") != records_of(n) { panic("the records of d{n}.com have changed") }
  }

  Console.print("{title}: {Clock.monotonic() - start}")
  store
}

fn expect_affected(store: Store, server: Str, count: Int) {
  if store.affected_by_retiring(server).size != count { panic("the list for {server} is wrong") }
}

fn main() {
  _ = timed("zones that each have a random mix of names", size, n => {
    var rng = random.new(u64(n))
    List.filled_by(
      8,
      _ => record("h{rng.below(1 + rng.below(size))}", "A", address(rng.below(size))),
    )
  })

  _ = timed("zones that each have a random mix of options", size, n => {
    var rng = random.new(u64(n))
    List.filled_by(24, k => record("option{k}", "TXT", "on")).filter(_ => rng.chance(0.5))
  })

  huge = timed("four huge zones, one of them backwards", 4, n => {
    var records = List.filled_by(size, k => record("h{k}", "A", address(k + n % 2)))
    if n == 3 { records.reverse() }
    records
  })

  expect_affected(huge, address(0), 2)

  _ = timed("a few huge zones among many small ones", size, n => {
    var records = List.filled_by(4, k => record("@", "NS", "ns{k}.host.net."))
    if n >= 8 { records.push(record("pair{n / 2}", "TXT", "x")) }
    if n < 8 {
      records.extend(List.filled_by(size, k => record("h{k}", "A", address(8 * k + n))))
    }

    records
  })

  _ = timed("many small zones that are each a piece of some huge, identical ones", size / 4, n => {
    hosts = if n < 8 {
      List.filled_by(size / 4, k => k)
    } else {
      List.filled_by(8, k => (n + k) % 999)
    }

    hosts.map(k => record("h{k}", "A", address(k)))
  })

  chain = timed("one long chain of aliases", size, n => {
    [if n == 0 { record("@", "A", address(1)) } else { record("@", "ALIAS", "d{n - 1}.com.") }]
  })

  expect_affected(chain, address(1), size)

  hub = timed("a host for each customer, all in one zone", size, n => {
    if n == 0 {
      List.filled_by(size, k => record("c{k}", "A", address(1)))
    } else {
      [record("www", "CNAME", "c{n}.d0.com.")]
    }
  })

  expect_affected(hub, address(1), size)
}
