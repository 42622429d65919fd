import system { FakeLog, FakeStdout }

test "the totals are right, and the unlocked count is reported anyway" {
  var stdout = FakeStdout.new()
  code = with Console = edit stdout, Log = FakeLog.new() { main() }

  expect code == 0
  expect stdout.out.utf8_lossy().lines() == [
    "balance 150, after 2 deposits",
    "race on word 0x101",
    "  earlier: store by thread 1 at instruction 0xe, holding no locks",
    "  later:   load by thread 2 at instruction 0xc, holding no locks",
    "race on word 0x101",
    "  earlier: store by thread 1 at instruction 0xe, holding no locks",
    "  later:   store by thread 2 at instruction 0xe, holding no locks",
  ]
}
