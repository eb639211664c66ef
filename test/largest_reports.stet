// Reports on ten million times in a built program, on every core, and checks every row against
// std's calendar. Then it makes the longest reports that are allowed.
import dateword { DateTime, Kind, Report, count_by_kind, count_report }
import time
import dateword/totals { total_report }

const day_count = 4000
const per_day = 2500

// Both ways of making a report have to agree.
fn report(times: [DateTime], kind: Kind, start: DateTime, end: DateTime) -> Report<Int> {
  counts = count_report(times, kind, start, end)
  totals = total_report(
    times,
    kind,
    start,
    end,
    0,
    (edit n, _) => { n += 1 },
    (edit n, more) => { n += more },
  )
  if totals != counts { panic("the totals from {start} aren't the counts") }
  counts
}

fn sunday_of(moment: Moment) -> time.Date {
  time.date(moment - time.date(moment).weekday() % 7 * 24h)
}

// The year begins in February.
fn fiscal_quarter_of(moment: Moment) -> time.Date {
  date = time.date(moment)
  if date.month == 1 { return time.Date { year: date.year - 1, month: 11, day: 1 } }
  time.Date { ..date, month: (date.month - 2) / 3 * 3 + 2, day: 1 }
}

fn check(times: [DateTime], first: DateTime, kind: Kind, start_of: fn(Moment) -> time.Date) {
  for (from, to) in [(0, day_count), (1000, 3000)] {
    var expected = Map<Text, Int>()
    for n in from..to {
      expected.get_or_insert("{start_of(first.moment() + n * 24h)}", 0) += per_day
    }

    found = report(times, kind, first.plus_days(from), first.plus_days(to))
    rows = found.rows.map(row => (row.period.first().date_text(), row.total))
    if rows != expected.map((start, count) => (start, count)) { panic("the rows are wrong") }
    if found.left_out != times.size - (to - from) * per_day {
      panic("the wrong times are left out")
    }

    if from == 0
        and count_by_kind(times, kind).map(group => (group.start.date_text(), group.total))
          != rows {
      panic("the groups aren't the rows")
    }
  }
}

fn check_length(found: Report<Int>, size: Int, last: Str) {
  if found.rows.size != size { panic("there are {found.rows.size} rows, and not {size}") }
  if found.rows[size - 1].period.label() != last { panic("the last row isn't {last}") }
}

fn main() {
  // 7,919 is prime, so stepping by it visits every time once, out of order.
  size = day_count * per_day
  first = DateTime(2016, 1, 1)
  times = List.filled_by(size, n => first.plus(24h / per_day * (n * 7919 % size)))
  check(times, first, Kind.weeks(7), sunday_of)
  check(times, first, Kind.fiscal_quarters(2), fiscal_quarter_of)

  days = report(times, Kind.of(:day), DateTime(1, 1, 1), DateTime(9999, 12, 31, 12))
  check_length(days, 3_652_059, "9999-12-31")
  if days.rows.count(row => row.total == per_day) != day_count { panic("the days are wrong") }

  (start, end) = (DateTime(2027, 1, 1), DateTime(2027, 4, 26, 17, 46, 40))
  seconds = report([end, end.minus(1us), start], Kind.of(:second), start, end)
  check_length(seconds, 10_000_000, "2027-04-26T17:46:39")
  if seconds.left_out != 1 or seconds.rows.count(row => row.total == 1) != 2 {
    panic("the seconds are wrong")
  }
}
