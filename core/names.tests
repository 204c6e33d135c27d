fn completed(name: Str) -> Text {
  var out = "left over"
  complete(name, "a.com", edit out)
  out
}

test completed {
  "@"          => "a.com"
  ""           => "a.com"
  "WWW"        => "www.a.com"
  "*.eu"       => "*.eu.a.com"
  "www.A.com." => "www.a.com"
  "www.A.com"  => "www.a.com"
  "a.com"      => "a.com"
  "media.com"  => "media.com.a.com"
  "b.org."     => "b.org"
}
