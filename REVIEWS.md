# Reviews

## 2027-01-09, at 28cadbc
One small bug was found. Each record below is a name, a kind and a value.

### What was tried
- 1,200 generated stores of up to 9,000 domains, against a separate model in Python. They had templates, overrides, nested zones, wildcards, loops, long values and hosts with two readings. All 2 million answers agreed: records, lookups, both lists, and reports with and without staying items. The model also takes just the first word of an A record, so the bug was found by hand.
- 80 such stores saved by each of 826eb29, 6db7aa1, c07f7ea and 853adb6 give the same answers. 300 saved stores that were cut short, doubled, zeroed or had a bit flipped were all refused.
- Six large stores, with up to a million domains or six million records: one wildcard for everyone, a zone of a million hosts, a ring of a million aliases, and others. No report took over 7 s, and 50,000 staying networks added less than a tenth. The slowest reports on about 300 domains took 0.7 to 1.8 s, where they had to read zones with a million records or more in all.
- By hand: the edges of networks and of mapped addresses, malformed values and items, an empty store, and the limits in README.md, apart from colliding hashes.

### Bugs
**1. An A or AAAA record whose value only starts with an address gives a spare.**
- Input: cy.net has `@ A 192.0.2.80`, `@ A 203.0.113.9 pending` and `www CNAME @`. Retire 192.0.2.80.
- Right answer: the domain, its first A and its CNAME are lost. `203.0.113.9 pending` isn't an address, and the ticket, README.md and NOTES.md all say that such a record gives no spare. The extra word isn't in a comment.
- What it did: all three are spare. With `@ A pending` in that record's place, they're rightly lost.
- It's also spare with the values `203.0.113.9 - not live yet`, `203.0.113.9 9` and `203.0.113.9.`. So is `AAAA 2001:db8::2 pending` beside a retiring AAAA, and `A 192.0.2.81 pending` when 192.0.2.81 stays in a retiring network.

### For the owner to decide
The program follows its notes in each of these, but each could hurt a user.
1. **A mistyped item is taken for a host, with no warning.** Retiring `192.0.2.1-192.0.2.9`, `192.0.2.*`, `192.000.002.001` or `192.0.2.1` with a space after it gives an empty report, which reads as "nothing breaks". A staying item like that keeps nothing. Should an item that can't be a host be refused?
2. **A malformed host is a spare in any record but an A or AAAA.** With `MX 10 mx.host.net.` at a retiring 192.0.2.25, each of `MX 20 192.000.002.025`, `MX 20 mx.host.net..` and `MX 20 mx.host.net:25` makes the service spare, as an outside host. All three are that same machine.
3. **Any address is a spare, even a useless one.** `A 0.0.0.0` and `A 127.0.0.1` are. So is an address of the wrong family: with `@ A 192.0.2.80` retiring, `@ AAAA 203.0.113.9` makes `www CNAME @` spare.
4. **A spare can be in a zone that loses all of its name servers.** host.net has `@ NS ns1`, `ns1 A 192.0.2.1`, `mx A 192.0.2.25` and `mx2 A 203.0.113.9`. On retiring 192.0.2.0/24, host.net's NS is lost. But a domain with an MX for each of mx and mx2 is spare, and one with only a CNAME to mx2 isn't in the report.
5. **A staying host may be no spare,** though the ticket says that it is one. This is the open question in NOTES.md. In the ticket's store, retiring 192.0.2.0/28 with ns2.host.net staying loses ann.com's name servers. That's the safe side to err on.
6. **Hosts with no final dot raise false alarms in a zone with a wildcard.** With `* A 192.0.2.80` and `MX 10 mx.outside.com`, retiring 192.0.2.80 loses the MX by its relative reading, even if that host is given as staying.
7. **Some users of a server are missed.** Retiring 192.0.2.0/24 doesn't mention an SPF policy with `ip4:192.0.2.0/28`, which retires whole. A host that's reached through a hosted DNAME isn't followed. `A 203.0.113.9 192.0.2.80` isn't listed for its second address.

The limits that the owner has already settled are as README.md gives them. A padded address or `\052` leaves a domain off a list, `MX 20 mx.eu` is a spare, and a forgery with the right checksum opens and gives wrong answers.
