import system { FakeLog, FakeStdout }

test "the first example prints what README.md shows" {
  var stdout = FakeStdout.new()
  code = with Console = edit stdout, Log = FakeLog.new() { main() }
  expect code == 0
  expect stdout.out.utf8_lossy() == """
    day 3: 120, from backup, row 1
    day 5: unknown
    day 7: 150, from row 2, today
    bolts.stock is missing 30

    """
}
