import system { FakeLog, FakeStdout }

test "the report" {
  var stdout = FakeStdout.new()
  code = with Console = edit stdout, Log = FakeLog.new() { main() }
  expect code == 0
  expect stdout.out.utf8_lossy().lines() == [
    "Skipped 2027-02-29 10:00,99: there is no such date",
    "The week from 2026-12-21: 1 order, $70",
    "The week from 2026-12-28: 2 orders, $35",
    "The week from 2027-01-04: 1 order, $40",
    "The quarter from 2026-10-01: 2 orders, $95",
    "The quarter from 2027-01-01: 2 orders, $50",
    "Renewals: 2027-01-31, 2027-02-28, 2027-03-31",
  ]
}
