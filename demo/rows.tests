import system { FakeLog, FakeStdout }

test "the example of rows prints what README.md shows" {
  var stdout = FakeStdout.new()
  code = with Console = edit stdout, Log = FakeLog.new() { main() }
  expect code == 0
  expect stdout.out.utf8_lossy() == """
    day 3: known to be "late"
      status, a: was set to "late" at 1970-01-04T00:00:00.000Z
      status, b: was set to "held" at 1970-01-04T00:00:00.000Z
      balance, a: changed from 110 to 120 at 1970-01-04T00:00:00.000Z
      balance, b: changed from 100 to 110 at 1970-01-04T00:00:00.000Z
    day 4: known to be "open"
      status, c: was set to "open" at 1970-01-05T00:00:00.000Z, number 19
      status, d: was set to "shut" at 1970-01-05T00:00:00.000Z, number 12

    """
}
