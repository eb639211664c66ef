import dateword { DateTime, Kind, Report, Row, count_report }
import dateword/totals { total_report }
import ./helpers { add_one, add_position, join_lists, join_sums, long_log_in_each_order }
import ./kind_model { Choice, all_choices, first_time, last_time }
import ./model { Sample }

const orders = [
  DateTime(2027, 1, 5, 10, 0),
  DateTime(2027, 1, 4, 11, 59),
  DateTime(2027, 1, 4, 12, 0),
  DateTime(2027, 1, 8, 0, 0),
  DateTime(2027, 1, 7, 23, 59),
  DateTime(2027, 1, 5, 18, 30),
]

fn lines(report: Report<Int>) -> List<Text> {
  report.rows.map(row => "{row.period} {row.total}{if row.is_partial { " partial" } else { "" }}")
}

test "a day with no orders has a row, and orders outside the range are left out" {
  report = count_report(orders, Kind.of(:day), DateTime(2027, 1, 4, 12), DateTime(2027, 1, 8))
  expect lines(report) == ["2027-01-04 1 partial", "2027-01-05 2", "2027-01-06 0", "2027-01-07 1"]
  expect report.left_out == 2
}

const amounts = [10, 20, 30, 40, 50, 60]

fn sum_orders(kind: Kind, start: DateTime, end: DateTime) -> Report<Int> {
  total_report(orders, kind, start, end, 0, (edit sum, at) => { sum += amounts[at] }, join_sums)
}

test "a report can have totals of the caller's own" {
  report = sum_orders(Kind.of(:day), DateTime(2027, 1, 4, 12), DateTime(2027, 1, 8))
  expect lines(report)
    == ["2027-01-04 30 partial", "2027-01-05 70", "2027-01-06 0", "2027-01-07 50"]
  expect report.left_out == 2
}

test "no times still give every row" {
  report = count_report([], Kind.fiscal_quarters(10), DateTime(2026, 10, 1), DateTime(2027, 5, 1))
  expect lines(report) == ["FY2027-Q1 0", "FY2027-Q2 0", "FY2027-Q3 0 partial"]
  expect report.left_out == 0
}

test "no times give every row the empty total" {
  (start, end) = (DateTime(2027, 1, 7), DateTime(2027, 3, 1))
  report = total_report([], Kind.of(:month), start, end, 100, add_one, join_sums)
  expect lines(report) == ["2027-01 100 partial", "2027-02 100"]
  expect report.left_out == 0
}

test "a start that equals the end gives no rows" {
  time = each(DateTime(2027, 1, 5, 10), DateTime(2027, 1, 5), first_time, last_time)
  expect count_report(orders, Kind.of(:day), time, time) == Report { rows: [], left_out: 6 }
  expect sum_orders(Kind.of(:day), time, time) == Report { rows: [], left_out: 6 }
}

test "an end before the start is reported" {
  (start, end) = (DateTime(2027, 1, 5), each(DateTime(2027, 1, 4), DateTime(2027, 1, 5).minus(1us)))
  expect count_report(orders, Kind.of(:day), start, end) fails :end_before_start
  expect sum_orders(Kind.of(:day), start, end) fails :end_before_start
}

// test/largest_reports.stet has the largest range that's allowed.
test "a range of too many rows is reported" {
  (start, end) = each(
    (DateTime(2027, 1, 1), DateTime(2027, 4, 26, 17, 46, 40, 1)),
    (DateTime(2027, 1, 1).minus(1us), DateTime(2027, 4, 26, 17, 46, 40)),
    (first_time, last_time),
  )

  expect count_report(orders, Kind.of(:second), start, end) fails :too_many_rows
  expect sum_orders(Kind.of(:second), start, end) fails :too_many_rows
}

test "a period that's cut short is only partial if the range cuts it too" {
  ends = [first_time, last_time]
  expect lines(count_report(ends, Kind.weeks(7), first_time, DateTime(1, 1, 7))) == ["0001-01-01 1"]
  expect lines(count_report(ends, Kind.fiscal_years(4), DateTime(9999, 4, 1), last_time))
    == ["FY10000 0 partial"]
}

// Walks the plain calendar from the start to the end, and looks for each period's times.
fn expect_as_by_hand(times: [DateTime], choice: Choice, start: DateTime, end: DateTime) {
  inside = times.filter(time => start <= time < end).sorted()
  var expected = List<(DateTime, Bool, Int)>(), at = start, done = 0
  while at < end {
    (first, next) = (choice.first(at), choice.next_start(at))
    is_cut = next.year > 9999 or next.packed() > end
    at = if is_cut { end } else { next.packed() }
    count = inside.partition_point(time => time < at) - done
    expected.push((first, first < start or is_cut, count))
    done += count
  }

  report = count_report(times, choice.kind(), start, end)
  expect report.rows.map(row => (row.period.first(), row.is_partial, row.total)) == expected
  expect report.rows.all(row => row.period.kind == choice.kind())
  expect report.left_out == times.size - inside.size

  totals = total_report(times, choice.kind(), start, end, List<Int>(), add_position, join_lists)
  expect totals.left_out == report.left_out and totals.rows.size == report.rows.size
  for n, row in totals.rows {
    expect Row { period: row.period, is_partial: row.is_partial, total: row.total.size }
      == report.rows[n]
    (first, last) = (max(row.period.first(), start), row.period.last())
    expect row.total.all(position => first <= times[position] <= last and times[position] < end)
    for i in 1..row.total.size { expect row.total[i - 1] < row.total[i] }
  }
}

// A time near where a period starts or ends, or well inside it, if that period is in range.
fn near(time: DateTime, kind: Kind, step: u8) -> DateTime? {
  period = kind.period(time).plus(Int(step / 5 % 16) - 8) catch _ { return none }
  (first, last) = (period.first(), period.last())
  [first, first.plus(1us), first.plus(last.since(first) / 2), last.minus(1us), last][step % 5]
}

test "a report agrees with one that's made by hand" (
  sample: Sample,
  choice: Choice,
  ends: (u8, u8),
  steps: List<u8>,
  strays: List<Sample>,
) {
  (time, kind) = (sample.packed(), choice.kind())
  (a, b) = (near(time, kind, ends.0) else time, near(time, kind, ends.1) else time)
  times = steps.filter_map(step => near(time, kind, step)) + strays.map(stray => stray.packed())
  expect_as_by_hand(times + [a, b], choice, min(a, b), max(a, b))
}

test "every kind is reported across a quarter's end, and at the ends of the years" {
  (choice, time) = (each(all_choices()), each(first_time, DateTime(2024, 4, 1), last_time))
  times = List.filled_by(80, n => near(time, choice.kind(), u8(n * 37 % 80))).filter_map(t => t)
  (sorted, cut) = (times.sorted(), each(0, 2, 5))
  expect_as_by_hand(times.repeat(9), choice, sorted[cut], sorted[sorted.size - 1 - cut])
}

test "a long list is reported as by hand" {
  times = long_log_in_each_order(1)
  choice = each(Choice.fiscal_quarters(2), :weeks(7), :unit(:hour), :slots(22))
  expect_as_by_hand(times, choice, DateTime(2024, 1, 10, 9, 30), DateTime(2024, 8, 1, 0, 0, 1))
}

// Each total spells out the calls that made it. The list has four parts, and the filler is outside.
test "a row's total joins just the parts that have a time in it, in order" {
  part_size = 1 << 16
  var times = List.filled(4 * part_size, DateTime(2027, 1, 1))
  for (at, day) in [
    (5, 2),
    (6, 2),
    (part_size - 1, 1),
    (part_size, 4),
    (3 * part_size, 4),
    (2 * part_size, 2),
  ] {
    times[at] = DateTime(2027, 1, day, 12)
  }

  report = total_report(
    times,
    Kind.of(:day),
    DateTime(2027, 1, 1, 12),
    DateTime(2027, 1, 5),
    Text("empty"),
    (edit total, at) => { total = "add({total}, {at})" },
    (edit total, later) => { total = "join({total}, {later})" },
  )

  expect report.left_out == times.size - 6
  expect report.rows.map(row => row.total) == [
    "add(empty, 65535)",
    "join(add(add(empty, 5), 6), add(empty, 131072))",
    "empty",
    "join(add(empty, 65536), add(empty, 196608))",
  ]
}
