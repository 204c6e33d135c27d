# A Million Lookalike Zones

This package tells a hosting reseller's staff what would break if they retired some servers. It keeps all of the reseller's DNS zones in a read-only store. Most of those zones look alike, so the store finds the templates that they share, and keeps only how each domain differs.

## Ask what a retirement would break
In your own Stet project, run `stet add DIR dns/zones`, where DIR is this folder. Save this program as src/main.stet, and run `stet run`. To try it from this folder instead, run `stet run demo/retire.stet`.

```stet
import dns/zones { Builder, Record }

fn record(name: Str, kind: Str, value: Str) -> Record { Record { name, ttl: 3600, kind, value } }

fn main() {
  var builder = Builder.new()
  builder.add("host.net", [record("ns1", "A", "192.0.2.1"), record("ns2", "A", "192.0.2.2")])
  builder.add("ann.com", [record("@", "NS", "ns1.host.net."), record("@", "NS", "ns2.host.net.")])
  builder.add("bo.org", [record("www", "A", "192.0.2.80")])
  store = builder.finish()

  // A whole network retires, apart from the second name server.
  for affected in store.retirement_report(["192.0.2.0/24"], staying: ["192.0.2.2"]) {
    Console.print("{affected.domain}: {affected.verdict.name}")
    for found in affected.findings {
      (own, route) = (found.record, found.route.join(" > "))
      Console.print("  {own.name} {own.kind} {own.value} ({route}): {found.verdict.name}")
    }
  }
}
```
```text
ann.com: spare
  @ NS ns1.host.net. (ns1.host.net > 192.0.2.1): spare
bo.org: lost
  www A 192.0.2.80 (192.0.2.80): lost
host.net: lost
  ns1 A 192.0.2.1 (192.0.2.1): lost
```

A question's items are addresses, networks and hosts, and `staying` can be left out. A server retires if a retiring item covers it and no staying item does, whichever is narrower, and all such servers retire together. The call fails with `BadNetwork` if an item is malformed, or is a network with bits set past its prefix.

The report gives each affected domain once. Each of its findings has a record as it was supplied, the shortest route from there to a retiring server, and a verdict. A record's *service* is its domain's records of the same name and kind, such as ann.com's two NS records. A domain gets the worst of its records' verdicts, and these are worst first:

- `lost` means that the service has no spare.
- `spare` means that the service still reaches an address, or a well-formed host outside every stored domain, without touching a retiring server. [NOTES.md](NOTES.md) has the exact rule, and says which records point at a server.
- `mention` means that the record is only an SOA, a PTR or an SPF policy.

The store answers other questions too, and [demo/main.stet](demo/main.stet) shows several of them.

- `store.records(domain)` gives a domain's records, and `store.lookup(name)` gives one name's.
- `store.domains_using(server)` lists the domains with a record that points at a server. `store.affected_by_retiring(server)` adds those that reach it through hosted names.
- `store.domains()` lists every domain, and `store.footprint(domain)` says how one is stored.
- `store.to_bytes()` saves the store, and `zones.open(bytes)` opens it again.

## Limits
**A report can miss a domain that would break.**
- Only hosted names are followed, by their A, AAAA, CNAME, ALIAS and ANAME records. A domain that reaches a server through someone else's zone isn't found.
- Name servers, delegations, glue and DNAMEs aren't followed, and nor is an HTTPS target of ".". So a host can even be a spare though its domain loses every name server.
- A typo that's still a well-formed host isn't noticed, and a report can't ask about a host with a slash.
- Escapes and padded addresses aren't decoded. `\052` isn't a wildcard, `\032` isn't a space, and 192.000.002.001 isn't 192.0.2.1, so a domain that's written so is missing from that server's lists and reports.
- A network in an SPF policy, or an `include:`, points at no server.
- A policy whose quotes are misplaced may be misread. Each stretch outside quotes is taken for a string, and the strings are joined with nothing between them.

**A spare may not work.**
- An outside host is taken to be working, even if it's dead or is another name for a retiring machine.
- Any address in the right place is taken to be working, even 0.0.0.0.
- Priorities, ports and missing fields aren't checked. So `MX high mx.other.example.` can be a spare, though no name server would load it.
- A hosted name is judged by the records that answer for it, however it's spelled. Only an outside host has to be well formed.
- A host with a dot inside but none at the end is read both as complete and as relative, and either reading can be the spare if neither leads to a retiring server. So `MX 20 mx.eu` is one even if the zone has no such name. Beside a wildcard in their own zone, so are `NS gone.host.net`, which has no records, and `MX 20 mx.host.net:25`.

**A report can list a domain that you didn't expect.**
- A host covers only its name, and not its addresses. With `staying: ["ns2.host.net"]` above, 192.0.2.2 would retire, and ann.com would be lost. To keep a machine, give its address.
- Any record that points at a server uses it. A domain that has moved its NS records is still listed if its SOA names the old server.
- A wildcard can raise a false alarm for a host with no final dot. Beside `* A 192.0.2.80`, retiring that address loses `MX 10 mx.outside.com` by its relative reading.

**Some inputs are unsafe or slow.**
- Don't open bytes from strangers. Damage is refused, but a forgery with the right checksum mostly opens, and then gives wrong answers or panics.
- Hashing has no secret seed. One zone of 100,000 values that were made up to collide takes 8 s to build, not 0.04 s. No answer changes.
- A zone of 128 records or more has an index of its names, unless it uses a template. Without one, a lookup among 50,000 records takes up to 0.6 ms, and a list for one of its hosts takes 5 ms.
- With half of a million domains parked on the other half, finishing takes about 3 s and 730 MB.
- Each route is given in full, so a chain of n affected aliases takes about n² / 2 names.
- A store that version 1, 2 or 3 saved is built again each time it's opened, which takes about 2.5 s for a million domains. Save it once more to avoid that, though those versions can't open the result.

## Size and speed
On four cores, the million made-up domains in [test/reseller.stet](test/reseller.stet) take about a second to build and 155 MB to hold, and a lookup takes under a microsecond. In [test/reports.stet](test/reports.stet), a report on a few hundred domains takes about 15 ms, and one on all million takes 6 to 10 s. A report works out each domain as your loop comes to it, and those need under 128 MB beside the store. No real zone data was tried.

The package uses any idle cores. `STET_CORES=1` stops that, and the store is the same either way.

## What's proved, and what's only tested
The proofs cover steps along the way, and none reaches from `add` to an answer. None says that a call won't panic, or how long it takes.

- **Records come back exactly as supplied.** It's proved that each way of shortening a record gives the same text back, that storing a domain keeps all of its records in order, and that `records` gives exactly what's stored. The code behind `add` that joins those steps is only tested, and so is that the spelling of a domain that's put back is the one that was cut out.
- **A domain that overrides a template's server isn't listed for it,** unless another of its records points there. It's proved that a domain is only put on a list for a record that it really has, and that packing the lists adds and loses nobody. It's also proved that `domains_using` gives everyone on the list that it finds, and adds only the server's own domain, if that points there. That every user is listed, once and in order, is only tested. So are the code that feeds each domain to the lists, and a shortcut that works out a shared value's servers once for all domains.
- **A template is applied only when it takes less room.** It's proved that a domain takes fewer bytes with its template than without, not counting the template itself. That templates are found, and that each saves more room than it takes, is only tested.
- **A report has exactly the affected domains and records.** It's proved that each record in a report is its domain's own, and that no domain comes without one. Which ones are chosen, their order and their routes are only tested.
- **A spare still reaches an address or a well-formed outside host.** It's proved that following aliases, once they've been found, misses nothing and makes nothing up, even in loops. It's also proved that a domain's verdict is the worst of its records'. Each record's own verdict is only tested.
- **A staying server never ends a route.** It's proved that the check on whether a server retires says no for each host or address that's given as staying, and that each retiring server that a report picks from the store's lists has passed that check. That routes end only at such servers is only tested, and so is which addresses a network holds.
- **A question is refused just when an item is bad.** It's proved that a refusal comes just when an item fails the check, that it names the first such item, and that an item with a slash passes just if it's a network. Which other items pass is only tested.
- **A lookup, a list or a report never rebuilds a zone.** It's proved that none calls the function that puts a zone's records together. They may still look through every record in a zone.

Everything else is only tested. That includes which servers a record points at, how spellings are compared, sorting and finding domains, the answers of `lookup` and `affected_by_retiring`, and saving and opening. Indexes and sums that aren't proved are checked at run time, and a failed check panics.

The tests compare generated stores, and stores that each version saved, with a plain search that shares no code with the package. Another test carries out a retirement, and checks that each service with a spare still resolves. Only the scripts in test/ run on several cores. To run all of the checks, run `stet prove` and then `stet test --scripts`.
