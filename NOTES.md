# Notes

## Open questions
None.

## Rules that must always hold
1. My domain's records come back exactly as I supplied them: the same text, capitals included, in the same order, repeats included.
2. A lookup gives me that name's records, and never another domain's.
3. If my domain uses a server, I'm on that server's list, once, whenever the store was saved.
4. If I've overridden a template's server, and none of my other records points at it, I'm not on its list.
5. A template is applied only when it takes less room than storing the records outright.
6. A lookup, a list or a report never rebuilds a zone.
7. A report has exactly the domains on the retirement lists of the servers that retire, whatever those domains are called, and exactly the records that put them there.
8. I'm never told that I have a spare unless, by the store's records, my service would still reach an address or a well-formed outside host. It's never through a malformed A or AAAA record, or an address that's in the wrong place or of the wrong family.
9. A server that I've said is staying never ends a route.

## Other rules
**Names**
- ASCII case and a final dot make no difference to a question. Lists have each domain in lower case with no final dot, in the order of their bytes.
- A domain is refused if it's empty, has an empty label or has already been added. A record is never refused, however malformed.
- In a record, "@" or an empty name is the domain. A name with no final dot is relative, unless it already ends in the domain.
- The longest stored domain that a name is within answers for it. A name outside every domain gives none, and one with no records gives an empty list.
- A lookup doesn't follow aliases or expand wildcards. A wildcard is looked up by its own name.

**Servers**
- A domain uses a server if any of its records points at it. So one that overrides its NS records but keeps the old server in its SOA is still listed.
- These point at a server: A, AAAA, NS, MX, CNAME, DNAME, ALIAS, ANAME, PTR, SRV, NAPTR, KX, AFSDB, an SOA's primary, the target and address hints of HTTPS and SVCB, and the single senders that an SPF policy allows by `ip4:`, `ip6:` or `a:`. Other text, wider networks, `include:` and the null host "." don't.
- A value may be laid out as in a zone file. Brackets are read as spaces, and a semicolon starts a comment that ends with its line, unless they're quoted or come after a backslash. Nothing in a comment is used.
- An SPF policy's strings are joined with nothing between them. Each stretch outside quotes is a string too, without the spaces at its ends. A sender that's marked `-`, `~` or `?` isn't allowed by it, and so isn't used. One that comes after `all` still counts.
- Addresses are compared by value, and an IPv4-mapped one is the IPv4 address.
- Escapes and padded addresses aren't decoded. `\052` isn't a wildcard, `\032` isn't a space in an SPF policy, and 192.000.002.001 isn't 192.0.2.1.
- A host such as "ns.host.net", with a dot inside but none at the end, counts both as complete and as relative.
- Retiring follows the store's A, AAAA, CNAME, ALIAS and ANAME records, wildcards included, for any number of steps. `domains_using` follows none.
- An address is never followed as if it were a name. A domain may still be named like one, and has its records and lookups. A host that comes out as an address, as "@" does in the domain 192.0.2.80, is that address.

**Reports**
- A question has any number of retiring items, and any number of staying ones. Each is an address, a host or a network, and their order and repeats make no difference.
- A server retires if a retiring item covers it and no staying item does, whichever is narrower. Those servers all retire together. A host covers only its own name, and not its addresses, so a staying host can be in the middle of a route.
- A network covers every address in it. ::ffff:192.0.2.0/120 is 192.0.2.0/24, but a network that's written with an unmapped IPv6 address holds no IPv4 ones.
- A host is well formed if, apart from one final dot, it has no empty label, its only ASCII characters are letters, digits, hyphens, underscores and dots, and its last label doesn't start with a digit.
- An item that isn't an address, a network or a well-formed host refuses the whole question, and so does a network with bits set past its prefix. The refusal names the first such retiring item, or else the first staying one, as it was supplied. The two lists take any text.
- Each affected domain comes once, spelled and ordered as in the lists. Under it is every record that points at a retiring server, or at a name that leads to one, the domain's own included. They come exactly as supplied, in order, repeats included.
- A route is the servers from one that the record points at to a retiring one, both included. It's the shortest, and among equals the first by bytes, server by server. Hosts are in lower case with no final dot, and addresses in their standard short form. A host that a wildcard answers for appears under its own name, and the wildcard isn't a step.
- A verdict is lost, spare or mention, worst first. A domain's is the worst of its records'. An SOA, a PTR or an SPF policy is only a mention.
- Any other record belongs to a service, which is its domain's records of the same name and kind, however those are spelled. It's spare if one of those still reaches an address, or a well-formed host outside every stored domain, without touching a retiring server. Otherwise it's lost. Retiring the record's own name doesn't count against it.
- A hosted name is judged by the records that answer for it, however it's spelled. One with no records to follow, or that only loops, reaches nothing.
- A staying server is a spare on the same terms as any other that doesn't retire. So a staying address or outside host is one, within the limits below, and a staying hosted name is one only if it still reaches either.
- An A or AAAA record gives a spare only if its whole value, apart from brackets, comments and surrounding spaces, is one address with no final dot. That's plain IPv4 in an A, and unmapped IPv6 in an AAAA. This holds for the service's own records and for those on the way. Any other is still listed and routed by its first word, which is read as a host if it isn't an address.
- The only other address that gives a spare is a hint in an HTTPS or SVCB record. That's plain IPv4 in an `ipv4hint`, and unmapped IPv6 in an `ipv6hint`, with no final dot. Each address in a hint is judged by itself, and so is the record's host.
- So an address where a record should have a host gives none, in any kind of record, even if it's staying or is on the way. Nor does a host that comes out as an address. Those, and the hints that give none, are still listed and routed.
- An IPv6 address is no spare for a service that reached an IPv4 address before the retirement, by any record and either reading of a host, even if that address could give no spare itself.
- A host that's read both as complete and as relative gives no spare, in any record on the way, if either reading retires or leads to a retiring server. An address hint in the same record still can. Otherwise either reading can be the spare, even if the other reaches nothing.

**Saving and hashing**
- A store can be turned into bytes and opened again, and the caller keeps the bytes. They're trusted: damage is refused, but a forgery with the right checksum may open.
- A store that any earlier version saved gives the same records, lists and reports as one that's built today.
- Hashing has no secret seed.

**Room**
- Room is the bytes of the domains' rows and the templates' definitions. Names, the dictionaries of repeated strings, values of 128 bytes or more, which are kept apart, and the servers' lists aren't counted on either side. A tie is stored outright.
- A zone may write its domain with capitals, however the domain was added. One spelling is kept with its name, and isn't counted as room or in its footprint. If it has several, the others are kept like any other text.
- A footprint's bytes are the domain's row, and any values of 128 bytes or more that are kept for just one of its records. A value that's kept once for several records isn't counted, even if they're all one domain's.
- A template is kept only if its domains together save more than its definition takes. In a large store, one that would save little may not be made at all, since lookups are quicker with few templates.
- A domain whose row would be over 1 KB with its template is stored outright, unless the template more than halves it. So a huge zone may use a template, and it then has no index.
- Which templates are found, and their numbers, can depend on the order in which domains are added. No record or list does. Footprints can also change when a store that an earlier version saved is opened.
