import system { FakeLog, FakeStdout }

test "the flats that are far from the motorway stay" {
  var stdout = FakeStdout.new()
  code = with Console = edit stdout, Log = FakeLog.new() { main() }
  expect code == 0
  expect stdout.out.utf8_lossy() == """
    0.999512 120 minutes
    0.750000 30 minutes
    0.500000 20 minutes

    """
}
