import system { FakeLog, FakeStdout }

test "the demo finds the molecule's rings and the traverse's loops" {
  var stdout = FakeStdout.new()
  code = with Console = edit stdout, Log = FakeLog.new() { main() }
  expect code == 0
  expect stdout.out.utf8_lossy() == """
    2-phenylnaphthalene has 3 rings
      one system has [[0, 1, 2, 3, 4, 9], [4, 5, 6, 7, 8, 9]]
      one system has [[10, 11, 12, 13, 14, 15]]
    The survey has 3 loops to close, 3130 m in all
    The traverse Church, Mill, Ford, Barn is made of
      Church, Mill, Barn (1320 m)
      Mill, Ford, Barn (1350 m)

    """
}
