// Times the grouping of ten million timestamps by a business's own periods, beside the plain ones.
import dateword { DateTime, Groups, Kind, count_by_kind, count_report, sort_times }
import random
import dateword/totals { total_by_kind, total_report }
import ./timing { ms_column, size, time_runs }

// One cell of the table. `work` returns how many times it accounted for.
fn cell<E>(work: fn() -> Int fails E) -> Text fails E {
  timer = time_runs(_ => {
    if work() != size { panic("the counts don't add up") }
    size
  })

  ms_column(timer.best)
}

// The times are in 2017 to 2026, so these ranges have all of them, half and a tenth.
const range_starts = [DateTime(2017, 1, 1), DateTime(2022, 1, 1), DateTime(2026, 1, 1)]
const end = DateTime(2027, 1, 1)

fn time_kind(name: Str, times: [DateTime], kind: Kind) {
  var line = name.pad_end(16)
  line += cell(() => count_by_kind(times, kind).sum(group => group.total))
  for start in range_starts {
    line += cell(() => {
      report = count_report(times, kind, start, end)
      report.rows.sum(row => row.total) + report.left_out
    })
  }

  line += cell(() => {
    total_by_kind(times, kind, 0, (edit n, _) => { n += 1 }, (edit n, more) => { n += more })
      .sum(group => group.total)
  })

  for start in range_starts {
    line += cell(() => {
      report = total_report(
        times,
        kind,
        start,
        end,
        0,
        (edit n, _) => { n += 1 },
        (edit n, more) => { n += more },
      )
      report.rows.sum(row => row.total) + report.left_out
    })
  }

  line += cell(() => {
    var counts = Groups.by_kind(kind, 0)
    for time in times { counts.total(time) += 1 }
    counts.in_order().sum(group => group.total)
  })

  Console.print(line)
}

fn time_kinds(order: Str, times: [DateTime]) {
  columns = ["count", "all", "half", "tenth", "total", "all", "half", "tenth", "Groups"]
  Console.print(order.pad_end(16) + columns.map(column => column.pad_start(9)).join(""))
  time_kind("quarter", times, Kind.of(:quarter))
  time_kind("fiscal quarter", times, Kind.fiscal_quarters(2))
  time_kind("week", times, Kind.of(:week))
  time_kind("Sunday week", times, Kind.weeks(7))
  time_kind("hour", times, Kind.of(:hour))
  time_kind("90 minutes", times, Kind.slots(90))
}

fn main() {
  var rng = random.new(1)
  span = end.since(range_starts[0]).micros()
  var times = List.filled_by(size, _ => range_starts[0].plus(rng.below(span) * 1us))
  time_kinds("Shuffled, ms", times)
  sort_times(edit times)
  time_kinds("Sorted, ms", times)
}
