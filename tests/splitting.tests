// Where a long list is split. A total of floats depends on that, so it mustn't change.
import dateword { DateTime, Group, Kind }
import dateword/totals { total_by, total_by_kind, total_report }
import ./helpers { join_lists }

const day = DateTime(2027, 1, 7)

// With this and `join_lists`, a total lists how many times each part added.
fn count_in_part(edit counts: List<Int>, _at: Size) {
  counts.grow_to(1, 0)
  counts[0] += 1
}

test "a list is split by its size alone, and each time is added once" {
  (size, part_sizes) = each(
    (131_071, List.filled(1, 131_071)),
    (131_072, [65_536, 65_536]),
    (131_073, [65_537, 65_536]),
    (196_609, [65_537, 65_537, 65_535]),
    (262_145, [65_537, 65_537, 65_537, 65_534]),
    (400_000, [100_000, 100_000, 100_000, 100_000]),
  )

  times = List.filled(size, day)
  expect total_by(times, :day, List<Int>(), count_in_part, join_lists)
    == [Group { start: day, total: part_sizes }]
  expect total_by_kind(times, Kind.fiscal_quarters(2), List<Int>(), count_in_part, join_lists)
    == [Group { start: DateTime(2026, 11, 1), total: part_sizes }]
}

test "times outside a report's range count toward where the list is split" {
  times = List.filled(1000, DateTime(2026, 1, 7)) + List.filled(130_073, day)
  (kind, end) = (Kind.of(:day), DateTime(2027, 1, 8))
  report = total_report(times, kind, day, end, List<Int>(), count_in_part, join_lists)
  expect report.rows.map(row => row.total) == [[64_537, 65_536]]
  expect report.left_out == 1000
}
