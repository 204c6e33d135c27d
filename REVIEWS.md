# Reviews

## 2027-01-09, at 28cadbc
One small bug was found. Each record below is a name, a kind and a value.

### What was tried
- 1,200 generated stores of up to 9,000 domains, against a separate model in Python. They had templates, overrides, nested zones, wildcards, loops, long values and hosts with two readings. All 2 million answers agreed: records, lookups, both lists, and reports with and without staying items. The model also takes just the first word of an A record, so the bug was found by hand.
- 80 such stores saved by each of 826eb29, 6db7aa1, c07f7ea and 853adb6 give the same answers. 300 saved stores that were cut short, doubled, zeroed or had a bit flipped were all refused.
- Six large stores, with up to a million domains or six million records: one wildcard for everyone, a zone of a million hosts, a ring of a million aliases, and others. No report took over 7 s, and 50,000 staying networks added less than a tenth. The slowest reports on about 300 domains took 0.7 to 1.8 s, where they had to read zones with a million records or more in all.
- By hand: the edges of networks and of mapped addresses, malformed values and items, an empty store, and the limits in README.md, apart from colliding hashes.

### Bugs
**1. An A or AAAA record whose value only starts with an address gives a spare.**
- Input: cy.net has `@ A 192.0.2.80`, `@ A 203.0.113.9 pending` and `www CNAME @`. Retire 192.0.2.80.
- Right answer: the domain, its first A and its CNAME are lost. `203.0.113.9 pending` isn't an address, and the ticket, README.md and NOTES.md all say that such a record gives no spare. The extra word isn't in a comment.
- What it did: all three are spare. With `@ A pending` in that record's place, they're rightly lost.
- It's also spare with the values `203.0.113.9 - not live yet`, `203.0.113.9 9` and `203.0.113.9.`. So is `AAAA 2001:db8::2 pending` beside a retiring AAAA, and `A 192.0.2.81 pending` when 192.0.2.81 stays in a retiring network.

### For the owner to decide
The program follows its notes in each of these, but each could hurt a user.
1. **A mistyped item is taken for a host, with no warning.** Retiring `192.0.2.1-192.0.2.9`, `192.0.2.*`, `192.000.002.001` or `192.0.2.1` with a space after it gives an empty report, which reads as "nothing breaks". A staying item like that keeps nothing. Should an item that can't be a host be refused?
2. **A malformed host is a spare in any record but an A or AAAA.** With `MX 10 mx.host.net.` at a retiring 192.0.2.25, each of `MX 20 192.000.002.025`, `MX 20 mx.host.net..` and `MX 20 mx.host.net:25` makes the service spare, as an outside host. All three are that same machine.
3. **Any address is a spare, even a useless one.** `A 0.0.0.0` and `A 127.0.0.1` are. So is an address of the wrong family: with `@ A 192.0.2.80` retiring, `@ AAAA 203.0.113.9` makes `www CNAME @` spare.
4. **A spare can be in a zone that loses all of its name servers.** host.net has `@ NS ns1`, `ns1 A 192.0.2.1`, `mx A 192.0.2.25` and `mx2 A 203.0.113.9`. On retiring 192.0.2.0/24, host.net's NS is lost. But a domain with an MX for each of mx and mx2 is spare, and one with only a CNAME to mx2 isn't in the report.
5. **A staying host may be no spare,** though the ticket says that it is one. This is the open question in NOTES.md. In the ticket's store, retiring 192.0.2.0/28 with ns2.host.net staying loses ann.com's name servers. That's the safe side to err on.
6. **Hosts with no final dot raise false alarms in a zone with a wildcard.** With `* A 192.0.2.80` and `MX 10 mx.outside.com`, retiring 192.0.2.80 loses the MX by its relative reading, even if that host is given as staying.
7. **Some users of a server are missed.** Retiring 192.0.2.0/24 doesn't mention an SPF policy with `ip4:192.0.2.0/28`, which retires whole. A host that's reached through a hosted DNAME isn't followed. `A 203.0.113.9 192.0.2.80` isn't listed for its second address.

The limits that the owner has already settled are as README.md gives them. A padded address or `\052` leaves a domain off a list, `MX 20 mx.eu` is a spare, and a forgery with the right checksum opens and gives wrong answers.

## 2027-01-09, a second look, at 687fbc7
Three bugs were found. The code hasn't changed since the review above, so its bug and its questions still stand.

### What was tried
- The package was added to a separate project, and called from there.
- 600 sets of zones with odd names: accents, capitals, one letter, a wildcard, or one domain inside another's name. Each was stored in five ways: by itself, with some zones large enough for an index, among lookalikes, with long shared lines, and with refused adds and copies of the builder along the way. The order and the cores varied, and some were saved and opened. The ways agreed on all 1.5 million answers, and each report had its list's domains.
- Ten million domains, and two stores that save as 4.6 GB, one of long values and one of long rows. Every record came back after saving and opening. So did those of a million domains that were nested, accented, reverse zones, or had 30 SPF senders each.
- 64 reports on one store at once, in tasks and on threads, gave the same as one at a time.
- Memory: test/reseller.stet peaks at 338 MB, as README.md says.
- Colliding hashes: 100,000 values or domains take 7 s to build, and 200,000 values take 28 s. That's as README.md says, and the values came back right.
- By hand: quotes in SPF policies, delegations, glue, HTTPS records, and domains that look like addresses.

### Bugs
**1. An address is followed as if it were a name, so domains are reported for a server that they don't reach.**
- Input: someone has added `192.0.2.80` as a domain, which is accepted, with `@ A 198.51.100.7`. ann.com has `@ A 192.0.2.80`. Retire 198.51.100.7.
- Right answer: only the domain `192.0.2.80` is affected. ann.com points at an address, and nobody looks an address up. NOTES.md asks for records that point at a retiring server "or at a name that leads to one".
- What it did: `affected_by_retiring` and the report both have ann.com too, as spare, with the route 192.0.2.80 > 198.51.100.7. Saying that 192.0.2.80 is staying doesn't help.
- It can also say lost. Let host.net have `mx A 192.0.2.80`, and give ann.com just `@ MX 10 mx.host.net`, with no final dot. Its mail is reported as lost, though nothing that it uses retires.
- One stray domain can do this to many addresses. With a domain `1` that has `* A 198.51.100.7`, domains at 192.0.2.1 and 203.0.113.1 are both listed.

**2. An SPF policy that's only partly in quotes loses senders, with no warning.**
- Input: ann.com has `@ TXT "v=spf1 " ip4:192.0.2.25 " -all"`. Ask about 192.0.2.25.
- Right answer: ann.com is on both lists, and is a mention in the report. In a zone file a string with no spaces needs no quotes, so this is the policy `v=spf1 ip4:192.0.2.25 -all`. NOTES.md says that a value may be laid out as in a zone file, and rule 3 applies.
- What it did: both lists and the report are empty. With quotes round the middle string too, they're right.
- `v=spf1 ip4:192.0.2.25 " "ip4:192.0.2.26 -all`, which is two strings with their outer quotes left off, is listed for neither address. And `"v=spf1 ip4:192.0.2.2" 5 " -all"` is listed for 192.0.2.2, which it doesn't allow.

**3. Lookalike zones get no template if their records write the domain with a capital.** This costs room, and no record or list is wrong.
- Input: 20,000 domains from `Shop0.com` on. Shop0.com has `Shop0.com. NS ns1.host.net.`, `Shop0.com. A 192.0.2.80`, `www.Shop0.com. CNAME Shop0.com.` and `Shop0.com. MX 10 mail.Shop0.com.`, and each of the others has the same with its own name, spelled just as it was added.
- Right answer: they share a template. They're the same records "with only the domain name changed", which SPEC.md says are discovered. Neither README.md nor NOTES.md gives such a limit.
- What it did: no footprint has a template, each is about 130 bytes, and the store saves as 2.9 MB. In lower case all have one, each is 1 byte, and it's 0.2 MB. With `@` and `www` for names, a template is found, but each is still 38 bytes. A million such domains with seven records each saved as 271 MB, against 56 MB.

### For the owner to decide
These follow the notes, and are numbered on from those above.

8. **A stale record under a delegation is a spare.** host.net has `mx A 192.0.2.25`, `eu NS ns.other.example.` and `mx.eu A 203.0.113.9`. A domain with an MX for each host is spare when 192.0.2.25 retires, though resolvers ask the other name server for mx.eu. With no such A record it's lost, though that host is in effect outside.
9. **Glue isn't followed.** bo.org has `@ NS ns.sub.bo.org.` and `ns.sub A 192.0.2.1`, and sub.bo.org is stored with no such name. Retiring 192.0.2.1 reports the A record, but not the NS. Likewise, `ns1.dns.example. A 192.0.2.1` in one zone doesn't bring in the other domains that use that name server.
10. **An HTTPS record's target "." is taken for no host,** though there it means the record's own name. With `@ A 192.0.2.80` retiring, `@ HTTPS 1 . alpn=h2` isn't in the report. And `@ HTTPS 2 . ipv4hint=203.0.113.9` is a spare by its hint, though clients prefer the A record.
11. **A host with a slash can't be asked about in a report.** Classless reverse zones have such names, as in `1 CNAME 1.0/25.2.0.192.in-addr.arpa.`. The list for that host works, but a report refuses it as a bad network.
12. **Retiring a wildcard by its own name gives an empty report.** With `*.pool A 192.0.2.80` in host.net, retiring `*.pool.host.net` doesn't mention a domain with a CNAME to a.pool.host.net. Retiring the address does.
