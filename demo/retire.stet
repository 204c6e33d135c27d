import zones { Builder, Record }

fn record(name: Str, kind: Str, value: Str) -> Record { Record { name, ttl: 3600, kind, value } }

fn main() {
  var builder = Builder.new()
  builder.add("host.net", [record("ns1", "A", "192.0.2.1"), record("ns2", "A", "192.0.2.2")])
  builder.add("ann.com", [record("@", "NS", "ns1.host.net."), record("@", "NS", "ns2.host.net.")])
  builder.add("bo.org", [record("www", "A", "192.0.2.80")])
  store = builder.finish()

  // A whole network retires, apart from the second name server.
  for affected in store.retirement_report(["192.0.2.0/24"], staying: ["192.0.2.2"]) {
    Console.print("{affected.domain}: {affected.verdict.name}")
    for found in affected.findings {
      (own, route) = (found.record, found.route.join(" > "))
      Console.print("  {own.name} {own.kind} {own.value} ({route}): {found.verdict.name}")
    }
  }
}
