import system { FakeLog, FakeStdout }

test "the demo prints its lookups and lists" {
  var stdout = FakeStdout.new()
  with Console = edit stdout, Log = FakeLog.new() { expect main() == 0 }
  printed = stdout.out.utf8_lossy()
  expect printed.lines()[1..] == [
    "www.shop7.example CNAME shop7.example.",
    "mail.shop7.example A 192.0.2.25",
    "mail.shop10.example A 203.0.113.25",
    "retiring 192.0.2.25 affects 900 domains: shop1.example, shop101.example, ...",
    "retiring 198.51.100.7 affects 25 domains: shop127.example, shop167.example, ...",
    "retiring 192.0.2.53 affects 1001 domains: reseller.example, shop0.example, ...",
  ]
}
