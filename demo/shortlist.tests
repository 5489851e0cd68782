import system { FakeLog, FakeStdout }

test "it prints what README.md shows" {
  var stdout = FakeStdout.new()
  code = with Console = edit stdout, Log = FakeLog.new() { main() }
  expect code == 0
  expect stdout.out.utf8_lossy() == """
    0.900000 Mill Lane
      lost 0.100000 on quiet
    0.300000 Park View
      lost 0.400000 on quiet
      lost 0.300000 on cheap

    """
}
