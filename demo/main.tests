import system { FakeLog, FakeStdout }

test "the mail that's kept survives two failures and a consolidation" {
  var stdout = FakeStdout.new()
  code = with Console = edit stdout, Log = FakeLog.new() { main() }
  expect code == 0
  expect stdout.out.utf8_lossy() == """
    Stored: 12 messages in 4 stripes, 238 bytes live, 65 wasted
    With drives [0, 1] missing: Lunch at noon?
      Its 14 bytes took 42 to work out.
    Rebuilt: repairs have read 550 bytes and written 256
    Deleted: 3 messages in 4 stripes, 44 bytes live, 244 wasted
    Moved 3 messages out of stripes [1, 0, 2]
    Consolidated: 3 messages in 1 stripe, 44 bytes live, 0 wasted
      1: Lunch at noon?
      5: Running late
      9: See you on Friday.

    """
}
