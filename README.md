# A Million Lookalike Zones

A read-only store of DNS zones. It discovers the templates that a reseller's domains share, and keeps each domain as a template number, a few filled-in values and its additions or removals. It answers name lookups, and lists who depends on a server.

## Using it
Add the package with `stet add DIR dns/zones`, where DIR is this folder.

```stet
import dns/zones { Builder, Record }

fn main() {
  var builder = Builder.new()
  builder.add("host.net", [Record { name: "ns1", ttl: 3600, kind: "A", value: "192.0.2.53" }])
  for domain in ["ann.com", "bo.org"] {
    builder.add(domain, [
      Record { name: "@", ttl: 3600, kind: "NS", value: "ns1.host.net." },
      Record { name: "www", ttl: 300, kind: "A", value: "192.0.2.80" },
    ])
  }

  store = builder.finish()
  for record in store.lookup("www.ann.com") else [] { Console.print(record.value) }  // 192.0.2.80
  Console.print(store.domains_using("192.0.2.80").join(" "))  // ann.com bo.org
  Console.print(store.affected_by_retiring("192.0.2.53").join(" "))  // ann.com bo.org host.net
}
```

| Call | What it gives |
|-|-|
| `store.records(domain)` | A domain's records, exactly as they were supplied |
| `store.lookup(name)` | One name's records |
| `store.domains_using(server)` | The domains with a record that points at an IP address or a host name |
| `store.affected_by_retiring(server)` | Those, and the domains that reach the server through names in the store |
| `store.domains()` | Every domain |
| `store.footprint(domain)` | A domain's template, if it has one, and the bytes that are its own |
| `store.to_bytes()`, `zones.open(bytes)` | The store saved, and opened again. Don't open bytes from strangers: damage is refused, but a forgery can make a later call panic |

[demo/main.stet](demo/main.stet) is a longer example, which `stet build demo/main.stet -o tmp/demo && tmp/demo` runs. [NOTES.md](NOTES.md) says which records count as using a server.

## Size and speed
[test/million.stet](test/million.stet) makes up a million domains on 40 hosting plans, with about ten records each. About a third of them stray from their plan. On one core:

| What | Measured |
|-|-|
| The records as text | 379 MB |
| The store, with the domains' names and every list | 30 MB |
| Building it | 6 s, and at most 350 MB of memory |
| Opening it | 4 ms |
| A lookup | 0.8 µs |
| Listing a server's 100,000 domains | 8 ms |

A lookup goes through the names in one domain's row, so it's slower in a zone with thousands of records.

## What's proved, and what's tested
These are proved:
- The row that's written for a domain is either its records outright, or smaller than that.
- Given the servers that a domain uses and those that its template stands for, the exceptions that are noted for it are exact. A server that it has overridden is noted as excluded, and not as used.
- Given a server's lists, the domains that are taken from them are exactly its templates' members that aren't excluded, and its direct users.

The steps around those are only tested: finding templates, finding the servers in a record, sorting the exceptions into lists, packing those and reading them back, and adding the domain that answers for a hosted server's name.

So is everything else. On generated fleets with overrides, removals, repeats and shuffles, the tests check that records come back exactly, and compare lookups and both kinds of list with a plain search of the supplied zones. They also check that each template saves more than its own definition takes, and that a saved store gives the same answers or is refused if it's damaged.

Indexes, sums and the order of sorted lists are checked at run time, where they aren't proved.
