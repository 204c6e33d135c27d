fn chosen(records: Str) -> Text {
  found = records.bytes.find_bytes("t.net") else records.size
  (with_capitals("t.net", records, found) else return "t.net").utf8_lossy()
}

test chosen {
  ""                                  => "t.net"
  "mail.T.net."                       => "T.net"
  "my-t.NET"                          => "t.NET"
  "T.net t.net"                       => "t.net"
  "T.net t.net T.net"                 => "t.net"
  "T.net T.net"                       => "T.net"
  "ns1.host.net. t.network www.T.net" => "T.net"
  "host.net T.net t.net"              => "t.net"
  "host.net T.net t.net T.net"        => "T.net"
}

test "a spelling is found wherever it is among the records" {
  spelling = each("T.net", "t.Net", "t.neT")
  for before in 0..100 {
    for after in 0..40 {
      expect chosen("{" ".repeat(before)}{spelling}{" ".repeat(after)}") == spelling
    }
  }
}
