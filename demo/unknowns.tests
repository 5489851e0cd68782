import system { FakeLog, FakeStdout }

test "it prints what README.md shows" {
  var stdout = FakeStdout.new()
  code = with Console = edit stdout, Log = FakeLog.new() { main() }
  expect code == 0
  expect stdout.out.utf8_lossy() == """
    cautious:
      0.900000 to 0.900000 Elm Street, unconfirmed
        lost 0.100000 on quiet, graded 0.800000
        find out: allows_pets
      0.500000 to 1.000000 Mill Lane
        lost 0.500000 on quiet, unknown
        find out: quiet
    hopeful:
      0.500000 to 1.000000 Mill Lane
        find out: quiet
      0.900000 to 0.900000 Elm Street, unconfirmed
        lost 0.100000 on quiet, graded 0.800000
        find out: allows_pets

    """
}
