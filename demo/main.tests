import system { FakeLog, FakeStdout }

test "the flat that barely misses comes first, and only two walks are planned" {
  var stdout = FakeStdout.new()
  code = with Console = edit stdout, Log = FakeLog.new() { main() }
  expect code == 0
  expect stdout.out.utf8_lossy() == """
    Flats that meet every wish:
      0 found
    The two that come closest:
      (planning a walk from Elm Street)
      (planning a walk from Mill Lane)
      0.965184 Elm Street
        -0.034816 rent_up_to(1500), graded 0.950000
      0.889132 Mill Lane
        -0.068331 free_by(2027-03-01), graded 0.750000
        -0.038538 near_park, graded 0.812252
        -0.003999 quiet, graded 0.939523

    """
}
