# Notes

## Rules that must always hold
1. My domain's records come back exactly as I supplied them: the same text, capitals included, in the same order, repeats included.
2. A lookup gives me that name's records, and never another domain's.
3. If my domain uses a server, I'm on that server's list, once, whenever the store was saved.
4. If I've overridden a template's server, and none of my other records points at it, I'm not on its list.
5. A template is applied only when it takes less room than storing the records outright.
6. A lookup, a list or a report never rebuilds a zone.
7. A report has exactly the domains on the retirement lists of the servers that retire, whatever those domains are called, and exactly the records that put them there.
8. I'm never told that I have a spare unless, by the store's records, my service would still reach an address or a well-formed outside host. It's never through a malformed A or AAAA record, or an address that's in the wrong place or of the wrong family.
9. A server that I've said is staying never ends a route.

## Other rules
**Names**
- ASCII case and a final dot make no difference when names or kinds are compared. Lists and reports have each domain in lower case with no final dot, in the order of their bytes.
- A domain is refused if it's empty, has an empty label or has already been added. A record is never refused, however malformed.
- In a record, "@" or an empty name is the domain. A name with no final dot is relative, unless it already ends in the domain.
- The longest stored domain that a name is within answers for it. A name outside every domain gives none, and one with no records gives an empty list.
- A lookup doesn't follow aliases or expand wildcards. A wildcard is looked up by its own name.

**Servers**
- These point at a server: A, AAAA, NS, MX, CNAME, DNAME, ALIAS, ANAME, PTR, SRV, NAPTR, KX, AFSDB, an SOA's primary, the target and address hints of HTTPS and SVCB, and the single senders that an SPF policy allows by `ip4:`, `ip6:` or `a:`. Other text and the null host "." don't.
- A malformed record still points at its server. An A or AAAA record points at the first word of its value, which is a host if it isn't an address. An address counts even in a host's place, or in the other family's hint.
- A value may be laid out as in a zone file. Brackets are read as spaces, and a semicolon starts a comment that ends with its line, unless they're quoted or come after a backslash. Nothing in a comment is used.
- In an SPF policy, a stretch outside quotes loses the spaces at its ends. A sender that's marked `-`, `~` or `?` isn't allowed by the policy, and so isn't used. One that comes after `all` still counts.
- Retiring follows hosted names for any number of steps, and a wildcard answers for a name that doesn't exist, as in DNS. `domains_using` follows none.
- Addresses are compared by value, and an IPv4-mapped one is the IPv4 address.
- An address is never followed as if it were a name. A domain may still be named like one, and has its records and lookups. A host that comes out as an address, as "@" does in the domain 192.0.2.80, is that address.

**Reports**
- The order and repeats of a question's items make no difference.
- A network covers every address in it. ::ffff:192.0.2.0/120 is 192.0.2.0/24, but a network that's written with an unmapped IPv6 address holds no IPv4 ones.
- A host is well formed if, apart from one final dot, it has no empty label, its only ASCII characters are letters, digits, hyphens, underscores and dots, and its last label doesn't start with a digit.
- A refusal names the first bad retiring item, or else the first bad staying one, as it was supplied. The two lists take any text.
- Under each domain is every record that points at a retiring server, or at a name that leads to one, the domain's own names included. They come in the order that they were supplied, repeats included.
- A route is the servers from one that the record points at to a retiring one, both included. Among the shortest, it's the first by bytes, server by server. Hosts are in lower case with no final dot, and addresses in their standard short form. A host that a wildcard answers for appears under its own name, and the wildcard isn't a step.
- A service has a spare just if one of its records has a way to an address, or to a well-formed host outside every stored domain, that meets all of these. A record's host and each of its hints are separate ways, and a name that has no records to follow, or that only loops, leads nowhere.
  - No server on the way retires. A staying server is like any other that doesn't, and the record's own name isn't on the way.
  - Each A or AAAA record on the way has one address as its whole value, apart from brackets, comments and surrounding spaces.
  - The address is written with no final dot, as plain IPv4 in an A record or an `ipv4hint`, or as unmapped IPv6 in an AAAA record or an `ipv6hint`. One in a host's place doesn't count, and nor does a host that comes out as an address.
  - If the address is IPv6, the service reached no IPv4 address before the retirement, even by a way that fails these conditions.
  - If a host on the way is read both as complete and as relative, neither reading retires or leads to a retiring server.

**Saving**
- A store that any earlier version saved gives the same records, lists and reports as one that's built today. Its footprints may differ.

**Room**
- Room is the bytes of the domains' rows and the templates' definitions. Names, the dictionaries of repeated strings, values of 128 bytes or more, which are kept apart, and the servers' lists aren't counted on either side. A tie is stored outright.
- A zone may write its domain with capitals, however the domain was added, and shares templates like any other. One spelling is kept with its name, and isn't counted as room or in its footprint. If it has several, the others are kept like any other text.
- A footprint's bytes are the domain's row, and any values of 128 bytes or more that are kept for just one of its records. A value that's kept once for several records isn't counted, even if they're all one domain's.
- A template is kept only if its domains together save more than its definition takes. In a large store, one that would save little may not be made at all, since lookups are quicker with few templates.
- A domain whose row would be over 1 KB with its template is stored outright, unless the template more than halves it.
- Which templates are found, and their numbers, can depend on the order in which domains are added. No record or list does.
