// What happens after `add` fails, in a list that's split and in one that isn't.
import dateword { DateTime, Kind }
import dateword/totals { total_by, total_by_kind, total_report }
import ./helpers { join_sums, long_log }

type Call = by_unit | by_kind | report
type BadRow { at: Int }

fn total(call: Call, size: Size, add: pure fn(edit Int, Size) fails BadRow) {
  (day, kind) = (DateTime(2027, 1, 7), Kind.of(:day))
  times = List.filled(size, day)
  match call {
    :by_unit => _ = total_by(times, :day, 0, add, join_sums)
    :by_kind => _ = total_by_kind(times, kind, 0, add, join_sums)
    :report => _ = total_report(times, kind, day, day.plus_days(1), 0, add, join_sums)
  }
}

test "nothing is added after a failure in a list of up to 131,071 times" {
  expect total(each(Call.all), 131_071, (edit sum, at) => {
    if at > 5 { panic("a later row was added") }
    if at == 5 { fail BadRow { at } }
    sum += 1
  }) fails BadRow { at: 5 }
}

// The first part fails at its very end, and the second at its very start.
test "a longer list gives the failure at the earliest position, and not the first to happen" {
  expect total(each(Call.all), 131_072, (edit sum, at) => {
    if at >= 65_535 { fail BadRow { at } }
    sum += 1
  }) fails BadRow { at: 65_535 }
}

// Counts, and fails at the last of every so many positions.
fn add_or_fail(edit count: Int, at: Size, apart: Size) {
  if at % apart == apart - 1 { fail BadRow { at } }
  count += 1
}

test "totaling a list stops with its first failure" {
  expect total_by(
    long_log(),
    :year,
    0,
    (edit n, at) => add_or_fail(edit n, at, 100_000),
    join_sums,
  ) fails BadRow { at: 99_999 }
}

test "a report stops with the first failure in its range" {
  times = long_log()
  expect total_report(
    times,
    Kind.weeks(7),
    times[100_000],
    times[270_000],
    0,
    (edit n, at) => add_or_fail(edit n, at, 50_000),
    join_sums,
  ) fails BadRow { at: 149_999 }
}
