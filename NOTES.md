# Notes

## Open questions
- **What does it mean to use a server?** SPEC.md doesn't say. Here a domain uses a server if any of its records points at that address or host name, as listed below. So a domain that overrides its NS records but keeps the old server in its SOA, or moves its A record but keeps the old address in its SPF policy, is still listed. That errs toward warning a customer before a server goes.
- **Is a domain affected if it reaches a server only through another name?** Here `affected_by_retiring` says yes, where the store has that name's records. `domains_using` says no.
- **Should a store outlive the program that built it?** SPEC.md speaks of staff tools but not of files. Here a store can be turned into bytes and opened again, and the caller keeps the bytes. They're trusted: a forgery with the right checksum mostly opens, and gives wrong answers. Refusing one would need a secret key from the caller.
- **Can a customer be hostile?** Here the hash tables have no secret seed. One zone of 100,000 values that were made up to collide takes 8 s to build, not 0.04 s, and twice as many take four times as long. The alternative is for `Builder.new` and `open` to take a random seed.
- **Should a huge zone ever use a template?** Here it does if that halves its row, and it then has no index. With 50,000 records, a lookup in it takes up to 0.6 ms, and a list for one of its hosts takes 5 ms. Stored outright, it would answer in microseconds, and each such zone would take its full room.
- **Do the exports use escapes, or pad their addresses?** Here neither is decoded, since providers disagree on whether the digits are octal. So `\052` isn't a wildcard, `\032` isn't a space in an SPF policy, and 192.000.002.001 isn't 192.0.2.1. A domain that's written so is missing from that server's list.

## Rules that must always hold
1. My domain's records come back exactly as I supplied them: the same text, in the same order, repeats included.
2. A lookup gives me that name's records, and never another domain's.
3. If my domain uses a server, I'm on that server's list, once.
4. If I've overridden a template's server, and none of my other records points at it, I'm not on its list.
5. A template is applied only when it takes less room than storing the records outright.
6. A lookup or a list never rebuilds a zone.

## Other rules
**Names**
- ASCII case and a final dot make no difference to a question. Lists have each domain in lower case with no final dot, in the order of their bytes.
- A domain is refused if it's empty, has an empty label or has already been added. A record is never refused, however malformed.
- In a record, "@" or an empty name is the domain. A name with no final dot is relative, unless it already ends in the domain.
- The longest stored domain that a name is within answers for it. A name outside every domain gives none, and one with no records gives an empty list.
- A lookup doesn't follow aliases or expand wildcards. A wildcard is looked up by its own name.

**Servers**
- These point at a server: A, AAAA, NS, MX, CNAME, DNAME, ALIAS, ANAME, PTR, SRV, NAPTR, KX, AFSDB, an SOA's primary, the target and address hints of HTTPS and SVCB, and the single senders that an SPF policy allows by `ip4:`, `ip6:` or `a:`. Other text, wider networks, `include:` and the null host "." don't.
- A value may be laid out as in a zone file. Brackets are read as spaces, and a semicolon starts a comment that ends with its line, unless they're quoted or come after a backslash. Nothing in a comment is used.
- An SPF policy's quoted strings are joined with nothing between them. A sender that's marked `-`, `~` or `?` isn't allowed by it, and so isn't used. One that comes after `all` still counts.
- Addresses are compared by value, and an IPv4-mapped one is the IPv4 address.
- A host such as "ns.host.net", with a dot inside but none at the end, counts both as complete and as relative.
- Retiring follows the store's A, AAAA, CNAME, ALIAS and ANAME records, wildcards included, for any number of steps.

**Room**
- Room is the bytes of the domains' rows and the templates' definitions. Names, the dictionaries of repeated strings, values of 128 bytes or more, which are kept apart, and the servers' lists aren't counted on either side. A tie is stored outright.
- A footprint's bytes are the domain's row, and any values of 128 bytes or more that are kept for just one of its records. A value that's kept once for several records isn't counted, even if they're all one domain's.
- A template is kept only if its domains together save more than its definition takes. In a large store, one that would save little may not be made at all, since lookups are quicker with few templates.
- A domain whose row would be over 1 KB with its template is stored outright, unless the template more than halves it.
- Which templates are found, and their numbers, can depend on the order in which domains are added. No record or list does. Footprints can also change when a store that an earlier version saved is opened.
