import dateword { DateTime, Group, Groups, Unit, count_by }
import random
import dateword/totals { total_by }
import ./helpers { add_position, join_lists, long_log, long_log_in_each_order }
import ./model { Plain, Sample }

test "times in any order are counted by period, earliest first" {
  times =
    ["2027-01-04", "2026-12-28", "2027-01-03T23:59:59.999999"].map(text => DateTime.parse(text))
  expect count_by(times, :week) == [
    Group { start: DateTime(2026, 12, 28), total: 2 },
    Group { start: DateTime(2027, 1, 4), total: 1 },
  ]

  expect count_by(times, :quarter) == [
    Group { start: DateTime(2026, 10, 1), total: 1 },
    Group { start: DateTime(2027, 1, 1), total: 2 },
  ]
}

test "no times make no groups" { expect count_by([], each(Unit.all)).is_empty() }

test "a total can be of any type, and each period has its own" {
  var names = Groups.new(:month, Text(">"))
  names.total(DateTime(9999, 12, 31)).add("c")
  names.total(DateTime(1, 1, 1)).add("a")
  names.total(DateTime(1, 1, 31)).add("b")
  expect names.in_order().map(group => group.total) == [">ab", ">c"]
}

fn plain_counts(times: [DateTime], unit: Unit) -> List<Group<Int>> {
  starts = times.map(t => Plain.of(t).start_of(unit).packed()).sorted()
  starts.chunks_by(start => start).map(run => Group { start: run[0], total: run.size })
}

test "counting agrees with sorting the starts" (samples: List<Sample>, unit: Unit) {
  times = samples.map(sample => sample.packed())
  expect count_by(times + times, unit) == plain_counts(times + times, unit)
}

test "counts are right however far the times are spread" {
  (unit, days) = (each(Unit.all), each(2, 1000, 3_000_000))
  var rng = random.new(1)
  times = List.filled_by(3000, _ => DateTime(1, 1, 1).plus(rng.below(days * 86_400) * 1s))
  expect count_by(times, unit) == plain_counts(times, unit)
}

fn counts_one_by_one(times: [DateTime], unit: Unit) -> List<Group<Int>> {
  var counts = Groups.new(unit, 0)
  for time in times { counts.total(time) += 1 }
  counts.in_order()
}

test "totals are right when a few times are far from the rest, first or last" {
  (unit, days) = (each(Unit.all), each(1, 800))
  var rng = random.new(2)
  near = List.filled_by(3000, _ => DateTime(2020, 1, 1).plus(rng.below(days * 86_400) * 1s))
  far = [DateTime(9999, 12, 31), DateTime(1, 1, 1), DateTime(1970, 1, 1), DateTime(9999, 12, 27)]
  times = if each(true, false) { far + near + far } else { near + far + near }
  expected = plain_counts(times, unit)
  expect counts_one_by_one(times, unit) == expected and count_by(times, unit) == expected
}

test "a list is counted as its times are one by one" (start: Sample, steps: List<u16>, unit: Unit) {
  first = start.packed().truncate(:year)
  times = (steps + [0]).repeat(300 / (steps.size + 1) + 1).map(step => first.plus(step * 7m))
  expect count_by(times, unit) == counts_one_by_one(times, unit)
}

test "a long list is counted as its times are one by one" {
  var times = long_log(), rng = random.new(3)
  match each(0..4) {
    0 => {}
    1 => rng.shuffle(edit times)
    2 => times.reverse()
    else => times.push(DateTime(9999, 12, 31))
  }

  unit = each(Unit.week, :quarter, :hour)
  expect count_by(times, unit) == counts_one_by_one(times, unit)
}

test "a week that spans two years is one group, whichever day comes first" {
  times = [DateTime(2026, 12, 28), DateTime(2026, 12, 31), DateTime(2027, 1, 3)]
  first = times[each(0..3)]
  expect count_by([first] + times, :week) == [Group { start: times[0], total: 4 }]
}

fn expect_totals_as_one_by_one(times: [DateTime], unit: Unit) {
  var expected = Groups.new(unit, List<Int>())
  for at, time in times { expected.total(time).push(at) }

  expect total_by(times, unit, List<Int>(), add_position, join_lists) == expected.in_order()
}

test "a list is totaled as its times are one by one" (samples: List<Sample>, unit: Unit) {
  expect_totals_as_one_by_one(samples.map(sample => sample.packed()).repeat(2), unit)
}

test "a long list's parts are joined in order" {
  expect_totals_as_one_by_one(long_log_in_each_order(4), each(Unit.week, :quarter))
}

test "a period that only one part has keeps its own times" {
  var times = long_log()
  for n, at in [0, 67_500, 67_501, 135_002, times.size - 1] {
    times[at] = DateTime(9999 - 2000 * n, 1, 1)
  }

  expect_totals_as_one_by_one(times, each(Unit.week, :day, :hour))
}

// A month's opening and closing price. The join keeps the earlier part's opening price, so it
// needs that part to have had one.
data Prices { open: Int? = none, close: Int? = none }

test "a month that starts late in a long list keeps its opening price" {
  times = long_log()
  months = total_by(
    times,
    :month,
    Prices {},
    (edit prices, at) => { prices = Prices { open: prices.open else at, close: at } },
    (edit prices, later) => { prices.close = later.close },
  )

  expect months.map(month => month.total.open)
    == months.map(month => times.find_where(time => time >= month.start))
}

// Each total spells out the calls that made it, so what's right here is right for any `empty`,
// `add` and `join`. There's a period for every set of parts that could have one.
test "a total is its parts' own totals, joined in order, whichever parts have its period" {
  (part_count, part_size, unit) = (each(2..=4), 1 << 16, each(Unit.week, :quarter, :hour))
  filler = DateTime(2040, 1, 2)
  var times = List.filled(part_count * part_size, filler), expected = List<Text>()
  for set in 1..1 << part_count {
    var total = ""
    for part in 0..part_count {
      if (set >> part) & 1 == 0 { continue }
      (first, last) = (part * part_size + set, (part + 1) * part_size - set)
      for at in [first, last] { times[at] = DateTime(2020 + set, 6, 15) }
      own = "add(add(empty, {first}), {last})"
      total = if total.is_empty() { own } else { "join({total}, {own})" }
    }

    expected.push(total)
  }

  groups = total_by(
    times,
    unit,
    Text("empty"),
    (edit total, at) => {
      if times[at] != filler { total = "add({total}, {at})" }
    },
    (edit total, later) => { total = "join({total}, {later})" },
  )

  expect groups[..groups.size - 1].map(group => group.total) == expected
}
