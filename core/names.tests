fn completed(name: Str) -> Text {
  var out = "left over"
  complete(name, "a.com", edit out)
  out
}

test completed {
  "@"          => "a.com"
  ""           => "a.com"
  "WWW"        => "www.a.com"
  "*.eu"       => "*.eu.a.com"
  "www.A.com." => "www.a.com"
  "www.A.com"  => "www.a.com"
  "a.com"      => "a.com"
  "media.com"  => "media.com.a.com"
  "b.org."     => "b.org"
}

test is_host {
  "ns1.host.net"  => true
  "_sip.é.3com-x" => false
  "3com._sip.é"   => true
  "localhost"     => true
  "host.net."     => false
  "host.net:53"   => false
  "192.0.2.256"   => false
  ""              => false
}
