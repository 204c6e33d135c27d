// Stores a small reseller's domains, and asks what its staff would.
import zones { Builder, Record }

fn record(name: Str, kind: Str, value: Str) -> Record { Record { name, ttl: 3600, kind, value } }

// What a new customer gets.
fn standard_records(domain: Str, web_server: Str) -> List<Record> {
  [
    record("@", "NS", "ns1.reseller.example."),
    record("@", "A", web_server),
    record("www", "CNAME", "{domain}."),
    record("mail", "A", "192.0.2.25"),
    record("@", "MX", "10 mail.{domain}."),
  ]
}

fn main() {
  var builder = Builder.new()
  builder.add("reseller.example", [record("ns1", "A", "192.0.2.53")])
  for n in 0..1000 {
    domain = "shop{n}.example"
    var records = standard_records(domain, "198.51.100.{n % 40}")

    // One customer in ten has moved their mail elsewhere.
    if n % 10 == 0 { records[3].value = "203.0.113.25" }
    builder.add(domain, records)
  }

  saved = builder.finish().to_bytes()
  Console.print("1001 domains take {saved.size} bytes")

  // A staff tool would read those bytes from a file.
  store = zones.open(saved)
  for name in ["www.shop7.example", "mail.shop7.example", "mail.shop10.example"] {
    for found in store.lookup(name) else [] { Console.print("{name} {found.kind} {found.value}") }
  }

  for server in ["192.0.2.25", "198.51.100.7", "192.0.2.53"] {
    affected = store.affected_by_retiring(server)
    Console.print(
      "retiring {server} affects {affected.size} domains: {affected.first_items(2).join(", ")}, ..."
    )
  }
}
