import dateword { DateTime, Group, Groups, Kind, count_by_kind }
import random
import dateword/totals { total_by_kind }
import ./helpers { add_one, join_sums, long_log_in_each_order, own_kinds }
import ./kind_model { Choice, all_choices, first_time, last_time }
import ./model { Sample }

test "times are counted by fiscal quarter, and an empty one is left out" {
  times = [DateTime(2027, 8, 1), DateTime(2027, 1, 31), DateTime(2026, 11, 1), DateTime(2027, 2, 1)]
  expect count_by_kind(times, Kind.fiscal_quarters(2)) == [
    Group { start: DateTime(2026, 11, 1), total: 2 },
    Group { start: DateTime(2027, 2, 1), total: 1 },
    Group { start: DateTime(2027, 8, 1), total: 1 },
  ]
}

fn expect_counts(times: [DateTime], kind: Kind, starts: [DateTime]) {
  expected =
    starts.sorted().chunks_by(start => start).map(run => Group { start: run[0], total: run.size })

  var counts = Groups.by_kind(kind, 0)
  for time in times { counts.total(time) += 1 }

  expect counts.in_order() == expected
  expect count_by_kind(times, kind) == expected
  expect total_by_kind(times, kind, 0, add_one, join_sums) == expected
}

test "all three ways of grouping agree with the plain calendar" (
  samples: List<Sample>,
  choice: Choice,
) {
  times = samples.map(sample => sample.packed()).repeat(2)
  expect_counts(times, choice.kind(), times.map(time => choice.first(time)))
}

test "every kind groups times that are close together, at the ends of the years too" {
  (choice, span) = (each(all_choices()), each(10h, 400 * 24h))
  from = [first_time, DateTime(2023, 12, 31, 20), last_time.minus(span)][each(0..3)]
  var rng = random.new(1)
  times = List.filled_by(400, _ => from.plus(rng.below(span.micros()) * 1us))
  expect_counts(times, choice.kind(), times.map(time => choice.first(time)))
}

test "a long list is grouped by a business's own periods" {
  (times, kind) = (long_log_in_each_order(2), each(own_kinds()))
  expect_counts(times, kind, times.map(time => kind.truncate(time)))
}
