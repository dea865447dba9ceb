import system { FakeLog, FakeStdout }

test "the demo's vote passes, and its proposed change is found to be unsafe" {
  var stdout = FakeStdout.new()
  code = with Console = edit stdout, Log = FakeLog.new() { main() }
  expect code == 0
  expect stdout.out.utf8_lossy().ends_with("""
    auditor says yes: open
      waiting for seattle, reno
    reno says yes: passed
    27 minimal groups can block it, the smallest being boston, auditor, seattle
    Two regions against two: safe
    Two regions against one: boston, auditor, seattle could split from oslo, turku

    """)
}
