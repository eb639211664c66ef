// What happens after `add` fails, on each side of the size where a list is split.
import dateword { DateTime, Kind }
import dateword/totals { total_by, total_by_kind, total_report }

type Call = by_unit | by_kind | report
type BadRow { at: Int }

fn total(call: Call, size: Size, add: pure fn(edit Int, Size) fails BadRow) {
  (day, kind) = (DateTime(2027, 1, 7), Kind.of(:day))
  times = List.filled(size, day)
  match call {
    :by_unit => _ = total_by(times, :day, 0, add, join)
    :by_kind => _ = total_by_kind(times, kind, 0, add, join)
    :report => _ = total_report(times, kind, day, day.plus_days(1), 0, add, join)
  }
}

fn join(edit sum: Int, more: Int) { sum += more }

test "nothing is added after a failure in a list of up to 131,071 times" {
  expect total(each(Call.all), 131_071, (edit sum, at) => {
    if at > 5 { panic("a later row was added") }
    if at == 5 { fail BadRow { at } }
    sum += 1
  }) fails BadRow { at: 5 }
}

// The first part fails at its very end, and the second at its very start.
test "a longer list gives the failure at the earliest position, and not the first to happen" {
  expect total(each(Call.all), 131_072, (edit sum, at) => {
    if at >= 65_535 { fail BadRow { at } }
    sum += 1
  }) fails BadRow { at: 65_535 }
}
