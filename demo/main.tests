import system { FakeLog, FakeStdout }

test "the demo tells the account's story" {
  var stdout = FakeStdout.new()
  code = with Console = edit stdout, Log = FakeLog.new() { main() }
  expect code == 0
  expect stdout.out.utf8_lossy() == """
    January 5
      balance is known to be 125 [backup, e1, e2]
      status is known to be "active" [e5, e6]
    January 12
      balance is unknown [backup, e1, e2, e3]
      status is unknown [e5, e6, e7, e8]
    January 18
      balance is known to be 200 [e3]
      status is unknown: "frozen" or "overdue", by the order of a tie [e7, e8, e9]
    January 25
      balance is contradicted: 180 going forward, 175 going backward [e3, e4, today]
      status is known to be "active" [e9, today]
    Gaps
      account 7.balance is missing a net change of 75, from 2026-01-10T00:00:00.000Z to 2026-01-15T00:00:00.000Z
      account 7.balance is missing a net change of -5, from 2026-01-20T00:00:00.000Z to 2026-01-31T00:00:00.000Z, though the trail is declared complete
    Ties
      account 7.balance at 2026-01-03T00:00:00.000Z: e1, e2 fit in more than one order
      account 7.status at 2026-01-04T00:00:00.000Z: e6, then e5
      account 7.status at 2026-01-17T00:00:00.000Z: e7, e8 fit in more than one order

    """
}
