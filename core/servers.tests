import ./pattern

// What a record of a.com points at.
fn pointees(kind: Str, value: Str) -> List<Pointee> {
  in_value(role_of(kind) else return [], value, "a.com")
}

// Its servers, with a space between them.
fn named(kind: Str, value: Str) -> Text {
  var found = List<Text>()
  for pointee in pointees(kind, value) { pointee.each_server(server => found.push(server)) }
  found.join(" ")
}

test canonical {
  "NS1.Host.Net."    => "ns1.host.net"
  "192.0.2.1"        => "192.0.2.1"
  "2001:DB8:0:0::01" => "2001:db8::1"
  "::ffff:192.0.2.1" => "192.0.2.1"
}

test "addresses are compared by value" {
  expect named("A", " 192.0.2.1 ") == "192.0.2.1"
  expect named("aaaa", "2001:0DB8::1") == "2001:db8::1"
  expect named("MX", "10 192.0.2.1.") == "192.0.2.1"
  expect named("A", "Not-An-Address") == "not-an-address"
}

test "each kind of record has its server in its own place" {
  expect named(each("NS", "CNAME", "cname", "ALIAS", "ANAME", "DNAME", "PTR"), "X.net.") == "x.net"
  expect named(each("MX", "KX", "AFSDB"), "10  x.net.") == "x.net"
  expect named("SRV", "0 5 443 x.net.") == "x.net"
  expect named("NAPTR", `10 0 "s" "SIP+D2U" "" x.net.`) == "x.net"
  expect named("SOA", "x.net. admin.a.com. 1 7200 900 1209600 300") == "x.net"
  expect named("HTTPS", `1 x.net. alpn=h2 ipv4hint="192.0.2.1,192.0.2.2" ipv6hint=::1`)
    == "x.net 192.0.2.1 192.0.2.2 ::1"
}

test "a host with no final dot is relative, and may be complete too" {
  expect named("CNAME", "@") == "a.com"
  expect named("MX", "10 mail") == "mail.a.com"
  expect named("MX", "10 mail.a.com") == "mail.a.com"
  expect named("NS", "ns.host.net") == "ns.host.net.a.com ns.host.net"
}

test "a host keeps its two readings together, apart from the hints beside it" {
  expect pointees("HTTPS", "1 x.net ipv4hint=192.0.2.1,192.0.2.2.") == [
    Pointee { server: "x.net.a.com", is_usable: true, other_reading: "x.net" },
    Pointee { server: "192.0.2.1", is_usable: true },
    Pointee { server: "192.0.2.2", is_usable: false },
  ]
}

test "an SPF policy names the single senders that it allows" {
  expect named("TXT", "v=spf1 ip4:192.0.2.1 +IP6:2001:db8::1/128 a:Out.x.net/24 mx ~all")
    == "192.0.2.1 2001:db8::1 out.x.net"
  expect named("TXT", `"v=spf1 ip4:192." "0.2.1/32 -all"`) == "192.0.2.1"
  expect named("TXT", "v=spf1 -ip4:192.0.2.1 ip4:192.0.2.0/24 ip6:::1/32 include:x.net") == ""
}

test "other text, a null host and an empty value name nothing" {
  expect named("TXT", each("192.0.2.1", "v=spf10 ip4:192.0.2.1", "see v=spf1 ip4:192.0.2.1")) == ""
  expect named("CAA", `0 issue "x.net"`) == ""
  expect named("MX", "0 .") == ""
  expect named(each("A", "NS", "SOA", "HTTPS", "TXT"), each("", " ")) == ""
}

test "a null host isn't a server where an address or a sender should be" {
  (kind, value) = each(("A", "."), ("TXT", "v=spf1 a:. -all"), ("TXT", "v=spf1 ip4: -all"))
  expect pointees(kind, value).is_empty()
}

// The servers in a value's pattern, where DOMAIN is the mark.
fn named_for_all(role: Role, value: Str) -> Text? {
  in_pattern(role, value.bytes.replace("DOMAIN", [pattern.mark])).map(found => found.join(" "))
}

test "a pattern's servers are known, unless they depend on the domain" {
  expect named_for_all(:first_word, "ns.host.net. admin.DOMAIN. 1") == "ns.host.net"
  expect named_for_all(:last_word, "10 mx.host.net") == "mx.host.net"
  expect named_for_all(:alias, each("@", "mail", "mail.DOMAIN", "DOMAIN.")) == ""
  expect named_for_all(:alias, each("DOMAIN.cdn.net.", "myDOMAIN.", "\u{1}.z.")) is none
  expect named_for_all(:sender_policy, `DOMAIN "v=spf1 ip4:192.0.2.1"`) == ""
  expect named_for_all(:sender_policy, "( ; note\n DOMAIN \"v=spf1 ip4:192.0.2.1\" )") == ""
  expect named_for_all(:sender_policy, `"v=spf1 a:" DOMAIN ".cdn.net"`) is none
}

test is_ordinary {
  "my_shop-1.co.uk" => true
  "com"             => false
  "2.1"             => false
  "a b.org"         => false
}
