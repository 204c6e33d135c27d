import system { FakeLog, FakeStdout }

const readme: [u8] = embed "../README.md"
const source: [u8] = embed "retire.stet"

test "README.md shows this program, and just what it prints" {
  var stdout = FakeStdout.new()
  with Console = edit stdout, Log = FakeLog.new() { expect main() == 0 }
  expect readme.contains(source.replace("import zones", "import dns/zones"))
  expect readme.contains("```text\n{stdout.out.utf8_lossy()}```")
}
