import system { FakeLog, FakeStdout }

test "the example of a statement prints what README.md shows" {
  var stdout = FakeStdout.new()
  code = with Console = edit stdout, Log = FakeLog.new() { main() }
  expect code == 0
  expect stdout.out.utf8_lossy() == """
    pay: had 50 added at 1970-01-03T00:00:00.000Z, number 1; then known to be 150
    fee: had -3 added at 1970-01-03T00:00:00.000Z, number 2; then known to be 147
    bus: had -5 added at 1970-01-04T00:00:00.000Z; then unknown: 140 or 142, by the order of a tie (its tie fits in more than one order)
    tea: had -2 added at 1970-01-04T00:00:00.000Z; then unknown: 140 or 145, by the order of a tie (its tie fits in more than one order)
    closing balance: known to be 140

    """
}
