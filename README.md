# A Million Lookalike Zones

A read-only store of DNS zones. It discovers the templates that a reseller's domains share, and keeps each domain as a template number, a few filled-in values and its additions or removals. It answers name lookups, and lists who depends on a server.

## Using it
Add the package with `stet add DIR dns/zones`, where DIR is this folder.

```stet
import dns/zones { Builder, Record }

fn main() {
  var builder = Builder.new()
  builder.add("host.net", [Record { name: "ns1", ttl: 3600, kind: "A", value: "192.0.2.53" }])
  for domain in ["ann.com", "bo.org"] {
    builder.add(domain, [
      Record { name: "@", ttl: 3600, kind: "NS", value: "ns1.host.net." },
      Record { name: "www", ttl: 300, kind: "A", value: "192.0.2.80" },
    ])
  }

  store = builder.finish()
  for record in store.lookup("www.ann.com") else [] { Console.print(record.value) }  // 192.0.2.80
  Console.print(store.domains_using("192.0.2.80").join(" "))  // ann.com bo.org
  Console.print(store.affected_by_retiring("192.0.2.53").join(" "))  // ann.com bo.org host.net
}
```

| Call | What it gives |
|-|-|
| `store.records(domain)` | A domain's records, exactly as they were supplied |
| `store.lookup(name)` | One name's records |
| `store.domains_using(server)` | The domains with a record that points at an IP address or a host name |
| `store.affected_by_retiring(server)` | Those, and the domains that reach the server through names in the store |
| `store.domains()` | Every domain |
| `store.footprint(domain)` | A domain's template, if it has one, and the bytes that are its own |
| `store.to_bytes()`, `zones.open(bytes)` | The store saved, and opened again. Don't open bytes from strangers: damage is refused, but a forgery can make this or a later call panic |

[demo/main.stet](demo/main.stet) is a longer example, which `stet build demo/main.stet -o tmp/demo && tmp/demo` runs. [NOTES.md](NOTES.md) says which records count as using a server.

## Size and speed
[test/reseller.stet](test/reseller.stet) makes up a million domains on 40 hosting plans, with 10 to 25 records each. A third of them stray from their plan, three in ten have a signing key, and the reseller's own zone has 50,000 records. These times are from a shared machine, and vary by a fifth from run to run:

| What | Four cores | One core |
|-|-|-|
| Adding its 17.9 million records | 0.6 s | 0.9 s |
| Finishing the store | 0.27 s | 0.75 s |
| Saving it, as 134 MB | 45 ms | 130 ms |
| Opening it | 40 ms | 55 ms |
| A lookup | 0.4 µs | 0.4 µs |
| A domain's records | 0.9 µs | 0.9 µs |
| A thousand servers' lists, with 15 million domains in all | 0.33 s | 0.4 s |

The store takes about 155 MB of memory. The run's peak is 340 MB, while it holds both the store and its saved bytes. No real zone data was tried.

- Adding, finishing, saving, opening and long lists use any idle cores. `STET_CORES=1` stops that, and the store is the same either way.
- A store that version 1 of the package saved still opens, but it's built again, which takes 2.4 s at this size. Save it once more to avoid that. Version 1 can't open what this one saves.
- A zone with 128 records or more has an index of its names, unless it's stored against a template. A lookup in any other goes through its row.
- The hash tables have no secret seed, so names or values that were made up to collide would slow them down. They wouldn't change an answer.

## What's proved, and what's tested
These are proved:
- The row that's first written for a domain is either its records outright, or smaller than that.
- Given the servers that a domain uses and those that its template stands for, the exceptions that are noted for it are exact. A server that it has overridden is noted as excluded, and not as used.
- Given one of a server's lists and the domains that are excluded from it, exactly the others are added to the answer, and none that was there is lost.

The steps around those are only tested: finding templates, rewriting rows once the templates that don't pay have been dropped, finding the servers in a record, skipping the exceptions for a domain that keeps all of its template's lines, packing the lists and reading them back, pairing each with its exclusions, and adding the domain that answers for a hosted server's name.

So is everything else. On generated fleets with overrides, removals, repeats and shuffles, and on others with awkward names and values, the tests check that records come back exactly, and compare lookups and both kinds of list with a plain search of the supplied zones. They also check that each template saves more than its own definition takes, and that a saved store gives the same answers or is refused if it's damaged. Only the scripts in test/ run on several cores, and one of them checks a digest of its answers against version 1's.

Indexes, sums and the order of sorted lists are checked at run time, where they aren't proved.
