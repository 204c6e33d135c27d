# A Million Lookalike Zones

A read-only store of DNS zones. It discovers the templates that a reseller's domains share, and keeps each domain as a template number, a few filled-in values and its additions or removals. It answers name lookups, lists who depends on a server, and reports what retiring some would break.

## Using it
Add the package with `stet add DIR dns/zones`, where DIR is this folder.

```stet
import dns/zones { Builder, Record }

fn main() {
  var builder = Builder.new()
  builder.add("host.net", [Record { name: "ns1", ttl: 3600, kind: "A", value: "192.0.2.53" }])
  for domain in ["ann.com", "bo.org"] {
    builder.add(domain, [
      Record { name: "@", ttl: 3600, kind: "NS", value: "ns1.host.net." },
      Record { name: "www", ttl: 300, kind: "A", value: "192.0.2.80" },
    ])
  }

  store = builder.finish()
  for record in store.lookup("www.ann.com") else [] { Console.print(record.value) }  // 192.0.2.80
  Console.print(store.domains_using("192.0.2.80").join(" "))  // ann.com bo.org
  Console.print(store.affected_by_retiring("192.0.2.53").join(" "))  // ann.com bo.org host.net
}
```

| Call | What it gives |
|-|-|
| `store.records(domain)` | A domain's records, exactly as they were supplied |
| `store.lookup(name)` | One name's records |
| `store.domains_using(server)` | The domains with a record that points at an IP address or a host name |
| `store.affected_by_retiring(server)` | Those, and the domains that reach the server through names in the store |
| `store.retirement_report(items, staying)` | What would break if some servers and networks all retired together, and why. `staying` has any that are to be kept, and can be left out |
| `store.domains()` | Every domain |
| `store.footprint(domain)` | A domain's template, if it has one, and the bytes that are kept for it alone, leaving out repeated strings |
| `store.to_bytes()`, `zones.open(bytes)` | The store saved, and opened again. Don't open bytes from strangers: damage is refused, but a forgery can give wrong answers, or make this or a later call panic |

[demo/main.stet](demo/main.stet) is a longer example, which `stet build demo/main.stet -o tmp/demo && tmp/demo` runs. [NOTES.md](NOTES.md) says which records count as using a server.

## Retirement reports
With the store above, this asks about a rack and a host together:

```stet
for affected in store.retirement_report(["192.0.2.48/28", "old.host.net"]) {
  Console.print("{affected.domain}: {affected.verdict.name}")
  for found in affected.findings {
    (record, route) = (found.record, found.route.join(" > "))
    Console.print("  {record.name} {record.kind} {record.value} ({route}): {found.verdict.name}")
  }
}
```
```text
ann.com: lost
  @ NS ns1.host.net. (ns1.host.net > 192.0.2.53): lost
bo.org: lost
  @ NS ns1.host.net. (ns1.host.net > 192.0.2.53): lost
host.net: lost
  ns1 A 192.0.2.53 (192.0.2.53): lost
```

Each finding is a record as it was supplied, its shortest route to a retiring server, and a verdict. A domain's verdict is the worst of its records'.

| Verdict | What it means |
|-|-|
| `lost` | The record's service, which is its domain's records of the same name and kind, has no spare |
| `spare` | The service still reaches an address, or a well-formed host outside every stored domain, without touching a retiring server. The address has to be the whole value of an A or AAAA record, or be in an `ipv4hint` or `ipv6hint`, and be of that family with no final dot. An IPv6 address is no spare for a service that had an IPv4 one |
| `mention` | The record is an SOA, a PTR or an SPF policy |

**Outside hosts are taken to be working.** The store can't see their records, so one is a spare even if it's dead, or is another name for a retiring machine.

### Servers that are staying
A rack rarely goes whole. This retires one, apart from the name server in it:

```stet
for affected in store.retirement_report(["192.0.2.0/24"], staying: ["192.0.2.53"]) {
  Console.print("{affected.domain}: {affected.findings.map(found => found.record.name).join(" ")}")
}
```
```text
ann.com: www
bo.org: www
```

Staying items are addresses, hosts and networks too. A server retires if a retiring item covers it and no staying item does, whichever is narrower. What's staying can then be a spare, like any other server that doesn't retire.

**A staying host doesn't keep its addresses.** With `staying: ["ns1.host.net"]` above, 192.0.2.53 would still retire, and the NS records would be lost, since the name would resolve to nothing. To keep a machine, give its address.

### Going through a report
A report works out each domain as the loop comes to it, and `.list()` collects them all. An item that isn't an address, a network or a well-formed host fails the call with `BadNetwork`, whether it's retiring or staying. So does a network with bits set past its prefix. [NOTES.md](NOTES.md) has the exact rules.

## Limits
- **Any record that points at a server uses it.** A domain that has moved its NS records is still listed if its SOA names the old server. A network in an SPF policy, or an `include:`, points at none.
- **Retiring only follows hosted names,** by their A, AAAA, CNAME, ALIAS and ANAME records. A domain that reaches a server through someone else's zone isn't found.
- **Name servers, delegations, glue and DNAMEs aren't followed.** So a host can be a spare though its domain loses every name server. An HTTPS target of "." isn't followed either.
- **Any address in the right place is taken to be working,** even 0.0.0.0.
- **A spare's record may still be invalid.** Beyond what the table of verdicts says, nothing about a value is checked, such as a priority, a port or a missing field. So `MX high mx.other.example.`, `SRV 0 5 99999 sip.other.example.` and `MX mx.other.example.` can each be a spare, though no name server would load them.
- **A hosted name is judged by the records that answer for it,** however it's spelled. Only an outside host has to be well formed.
- **A typo that's still a well-formed host isn't noticed,** and a report can't ask about a host with a slash.
- **A policy whose quotes are misplaced may be misread.** Each stretch outside quotes is taken for a string, and the strings are joined with nothing between them.
- **A wildcard can raise a false alarm for a host with no final dot.** Beside `* A 192.0.2.80`, retiring that address loses `MX 10 mx.outside.com` by its relative reading.
- **Saved bytes are trusted.** A forgery with the right checksum mostly opens, and gives wrong answers or panics.
- **Hashing has no secret seed.** One zone of 100,000 values that were made up to collide takes 8 s to build, not 0.04 s. No answer changes.
- **A huge zone may use a template,** and then has no index. With 50,000 records, a lookup in it takes up to 0.6 ms, and a list for one of its hosts takes 5 ms.
- **Escapes and padded addresses aren't decoded.** `\052` isn't a wildcard, and 192.000.002.001 isn't 192.0.2.1, so a domain that's written so is missing from that server's lists and reports.
- **A host that's read both ways can be a spare by either reading,** so long as neither leads to a retiring server. `MX 20 mx.eu` is one even if the zone has no such name, since mx.eu is an outside host. So are `NS gone.host.net`, which has no records, and `MX 20 mx.host.net:25`, in a zone whose own wildcard answers for the relative reading.

## Size and speed
[test/reseller.stet](test/reseller.stet) makes up a million domains on 40 hosting plans, with 10 to 25 records each. A third of them stray from their plan, three in ten have a signing key, and the reseller's own zone has 50,000 records. These times are from a shared machine, and vary by a fifth from run to run:

| What | Four cores | One core |
|-|-|-|
| Adding its 17.9 million records | 0.6 s | 0.9 s |
| Finishing the store | 0.27 s | 0.75 s |
| Saving it, as 134 MB | 45 ms | 130 ms |
| Opening it | 40 ms | 55 ms |
| A lookup | 0.4 µs | 0.4 µs |
| A domain's records | 0.9 µs | 0.9 µs |
| A thousand servers' lists, with 15 million domains in all | 0.33 s | 0.4 s |

The store takes about 155 MB of memory. The run's peak is 340 MB, while it holds both the store and its saved bytes. No real zone data was tried.

- Adding, finishing, saving, opening and long lists use any idle cores. `STET_CORES=1` stops that, and the store is the same either way.
- A store that version 1, 2 or 3 of the package saved still opens, but it's built again, which takes about 2.5 s at this size. Save it once more to avoid that. Those versions can't open what this one saves.
- Zones that write their domain with capitals share templates like any others, and each keeps its spelling once. 20,000 from Shop0.com on save as 0.37 MB, against 0.2 MB in lower case.
- A zone with 128 records or more has an index of its names, unless it's stored against a template. A lookup in any other goes through its row, and so does a list for one of its hosts.
- Finishing holds the names of each zone that another points at. With half of a million domains parked on the other half, it takes about 3 s and peaks at 730 MB.

[test/reports.stet](test/reports.stet) times reports on another million domains, which have 12 records and an address of their own each. These are for one core, and are up to half as long again when the machine is busy:

| A report on | Time |
|-|-|
| 256 domains in a network | 12 ms |
| 335 domains, one of which has 50,000 records | 15 ms |
| A zone of 50,000 records that uses a template | 25 ms |
| 256 domains, when a network of a million addresses retires and the rest are staying | 110 ms |
| Every domain, for one name server | 6 s |
| Every domain, for every IPv4 address, with 10.6 million findings | 10 s |
| Every domain, for every IPv4 address but 100,000 staying ones | 10 s |

- A report adds nothing to a saved store, and each of those runs in under 128 MB beside the store. It keeps a few bytes for each server and domain, and the names of any large zone that it had to search for another domain's host.
- Each of the store's addresses in a retiring network is looked at, even if it's staying.
- Each route is given in full, so a chain of n aliases that are all affected takes about n² / 2 names.

## What's proved, and what's tested
The proofs cover steps along the way, and none reaches from `add` to an answer. So each rule below says which part of it is proved. They share these gaps:
- No proof says that a call won't panic, or how long it takes.
- It's only tested which servers a record points at, and that two spellings of a name or an address are taken as the same.
- Sorting the domains and finding one by its name are only tested. So are saving and opening a store.

**A domain's records come back exactly as supplied.**
- Proved: each way of shortening a record gives the same text back. Storing a domain, with or without a template, keeps all of its records in order. `records` gives exactly what's stored, with the zone's stored spelling of its domain put back in.
- Only tested: the code behind `add` that takes in the records, shortens them and hands them on to be stored. So is that the stored spelling is the one that was cut out.

**A domain that overrides a template's server is never listed as using it,** unless another of its records points there.
- Proved: a domain is only put on a server's list for a record that it really has, and never for a template's that it has changed or removed. Packing the lists adds nobody and loses nobody. `domains_using` gives everyone on the list that it finds. It adds only the domain that the server's name is in, if that has a record which points there.
- Only tested: that every domain which uses a server is listed, once and in order. So is the code that feeds each domain to the lists under the right name, and a shortcut that works out a shared value's servers once for all domains.

**A template is applied only when it takes less room.**
- Proved: a domain that's stored with a template takes fewer bytes than it would without, not counting the template itself.
- Only tested: that templates are found at all, and that each saves more room than it takes.

**A report has exactly the domains that a retirement affects, and exactly the records that are the cause.**
- Proved: each record in a report is one of that domain's own, and no domain comes without a record.
- Only tested: that the right domains and records are chosen, and their order and routes. So is that an address is never followed as a name.

**I'm never told that I have a spare unless, by the store's records, my service would still reach an address or a well-formed outside host.**
- Proved: once the aliases have been found, following them misses nothing and makes nothing up, even in loops. A domain's verdict is the worst of its records'.
- Only tested: each record's verdict. That includes finding its service and those aliases, which of them still work after the retirement, and which addresses and outside hosts are malformed. So is that no spare comes through an address that's in the wrong place or of the wrong family.

**A server that I've said is staying never ends a route.**
- Proved: the check on whether a server retires says no for each host or address that's given as staying. Each server that a report picks from the store's lists as retiring has passed that check.
- Only tested: that routes end only at servers which pass it, including a domain's own hosts, which mostly aren't on the lists. So is which addresses a network holds, and that a staying item keeps nothing else from retiring.

**A question is refused just when an item isn't an address, a network or a well-formed host.**
- Proved: it's refused just when a retiring or staying item fails the check for that, and an item with a slash passes just if the standard library reads it as a network. The refusal names the first bad retiring item, or else the first bad staying one.
- Only tested: which items with no slash pass the check.

**A lookup, a list or a report never rebuilds a zone.**
- Proved: `lookup`, `domains_using`, `affected_by_retiring` and reports never call the function that puts all of a zone's records together. They may still look through every record in a zone, as a report does for each affected domain.

**Everything else is only tested,** including the answers of `lookup` and `affected_by_retiring`, and the refusal of a domain.

### How it's tested
- Generated fleets with overrides, removals, repeats and shuffles, and others with awkward names and values, are compared with a plain search that shares no code with the package. It reads every kind of record in NOTES.md for itself, and is checked on records that are written around known servers, with brackets, comments and partly quoted policies too.
- Reports on those fleets, and on zones that are tangled with aliases, are compared with a plain forward search and with the store's own lists, both with and without staying items. Another test carries out the retirement, and checks that each service with a spare still resolves, among values that have been spoiled and addresses that have been misplaced.
- Mistyped items are drawn and have to be refused. Domains that are named after pieces of their own records have to be in the reports that their lists call for. Adding domains that are named like addresses has to leave everyone else's answers alone, and respelling a fleet's domains has to leave its footprints alone.
- [tests/sizes.tests](tests/sizes.tests) goes past the sizes at which another path takes over, with up to 210,000 domains, 600 templates or 300 lines in a template. It checks every domain's records, every name that has one, both lists for every server in use, and one report with staying items and one without.
- A saved store gives the same answers, or is refused if it's damaged. Stores that each version saved are kept in tests/golden, and compared with the plain search, reports included.
- [tests/growth.tests](tests/growth.tests) bounds a store's size by its number of records, and [test/lopsided.stet](test/lopsided.stet) bounds the time and memory for huge names, wildcards and chains of aliases.
- Only the scripts in test/ run on several cores, and one of them checks a digest of its answers against version 1's.

Indexes, sums and the order of the store's lists are checked at run time where they aren't proved, and a failed check panics.
