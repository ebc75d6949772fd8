import system { FakeLog, FakeStdout }

test "the demo finds the statement's eight series, their price changes and second charges" {
  var stdout = FakeStdout.new()
  code = with Console = edit stdout, Log = FakeLog.new() { main() }
  expect code == 0
  expect stdout.out.utf8_lossy() == """
    App store: monthly
      6 payments, from 9.99 on 2026-01-04
      changed from 9.99 to 10.99 on 2026-05-04
      charged 9.99 on 2026-04-05, as well as on 2026-04-04
      next expected 10.99 on 2026-07-04
    App store: monthly
      5 payments, from 2.49 on 2026-01-23
      missed 2026-03-23
      next expected 2.49 on 2026-07-23
    Swimming pool: weekly
      7 payments, from 6.50 on 2026-01-06
      missed 2026-02-03
      seems to have ended
    Window cleaner: monthly, drifting
      6 payments, from 25.00 on 2026-01-09
      next expected 25.00 on 2026-07-18
    Game store: monthly
      6 payments, from 4.99 on 2026-01-14
      possible duplicate: 4.99 on 2026-03-15, as well as on 2026-03-14
      next expected 4.99 on 2026-07-14
    Game store: weekly, no set price
      4 payments, from 4.99 on 2026-03-15
      missed 2026-03-28
      missed 2026-04-11
      changed from 4.99 to 4.49 on 2026-03-21
      changed from 4.49 to 3.99 on 2026-04-04
      changed from 3.99 to 3.49 on 2026-04-18
      seems to have ended
    Electricity: monthly, no set price
      4 payments, from 95.40 on 2026-01-20
      changed from 95.40 to 88.15 on 2026-02-20
      changed from 88.15 to 74.90 on 2026-03-20
      changed from 74.90 to 63.05 on 2026-04-20
      next expected 63.05 on 2026-05-20
    Landlord: monthly
      6 payments, from 950.00 on 2026-01-31
      next expected 950.00 on 2026-07-31
    6 of the 51 payments are in no series.

    """
}
