import dateword { DateTime, Group, Groups, Kind }
import random
import sim
import ./kind_model { Choice, all_choices, first_time, last_time }
import ./model { Sample }

fn at(text: Str) -> DateTime { DateTime.parse(text) }

fn sales_of_one_week() -> Groups<Int> {
  var sales = Groups.new(:week, 0)
  sales.total(at("2027-01-07")) += 40
  sales
}

test "looking up last week doesn't add it" {
  sales = sales_of_one_week()
  for text in ["2027-01-04", "2027-01-10T23:59:59.999999"] { expect sales.get(at(text)) == 40 }
  for text in ["2026-12-31", "2027-01-11"] { expect sales.get(at(text)) is none }
  expect sales.in_order() == [Group { start: at("2027-01-04"), total: 40 }]
}

test "a total of zero isn't none, and asking for a total to change still adds its period" {
  var sales = sales_of_one_week()
  sales.total(at("2027-01-08")) += -40
  expect sales.get(at("2027-01-07")) == 0

  _ = sales.total(at("2026-12-31"))
  expect sales.get(at("2026-12-31")) == 0
  expect sales.in_order()
    == [Group { start: at("2026-12-28"), total: 0 }, Group { start: at("2027-01-04"), total: 0 }]
}

test "a period that isn't listed gives none, and not the empty total" {
  var sales = Groups.new(:week, 100)
  expect sales.get(at("2027-01-07")) is none

  sales.total(at("2027-01-07")) += 40
  expect sales.get(at("2027-01-07")) == 140
  expect sales.get(at("2026-12-31")) is none
}

test "a copy of what was looked up doesn't change with the total" {
  var names = Groups.new(:day, List<Text>())
  names.total(at("2027-01-07")).push("Ann")
  kept = copy names.get(at("2027-01-07"))
  names.total(at("2027-01-07")).push("Bo")
  expect kept is some(["Ann"])
  expect names.get(at("2027-01-07")) is some(["Ann", "Bo"])
}

test "a fiscal quarter is found from months that had nothing added" {
  var sales = Groups.by_kind(Kind.fiscal_quarters(2), 0)
  sales.total(at("2027-01-07")) += 25
  expect sales.get(at(each("2026-11-01", "2026-12-15"))) == 25
  expect sales.get(at(each("2026-10-31T23:59:59.999999", "2027-02-01"))) is none
}

test "a slot's list of names is looked up" {
  var names = Groups.by_kind(Kind.slots(90), List<Text>())
  names.total(at("2027-01-07T22:45")).push("Ann")
  expect names.get(at(each("2027-01-07T22:30", "2027-01-07T23:59:59"))) is some(["Ann"])
  expect names.get(at(each("2027-01-07T22:29:59", "2027-01-08T22:45"))) is none
}

test "the first and last weeks, which are cut short, are looked up" {
  var counts = Groups.by_kind(Kind.weeks(7), 0)
  expect counts.get(first_time) is none and counts.get(last_time) is none
  expect counts.in_order().is_empty()

  counts.total(at("0001-01-06")) += 1
  counts.total(at("9999-12-26")) += 2
  expect counts.get(first_time) == 1 and counts.get(last_time) == 2
  expect counts.get(at(each("0001-01-07", "9999-12-25"))) is none
}

test "a total that's been looked up can be added to another period" {
  var sales = sales_of_one_week()
  last_week = sales.get(at("2027-01-07")) else 0
  sales.total(at("2027-01-14")) += last_week + 1
  expect sales.in_order().map(week => week.total) == [40, 41] and last_week == 40
}

test "looking up doesn't copy a total" {
  var names = Groups.new(:day, List<Text>())
  names.total(first_time).push("Ann")
  var found = 0
  bytes = sim.bytes_allocated(() => {
    for time in [first_time, last_time] {
      if names.get(time) is some(list) { found += list.size }
    }
  })

  expect found == 1 and bytes == 0
}

// Each total lists its times' positions, so no two periods have the same.
fn expect_what_is_listed(added: [DateTime], others: [DateTime], choice: Choice) {
  var groups = Groups.by_kind(choice.kind(), List<Int>())
  for position, time in added { groups.total(time).push(position) }

  listed = groups.in_order()
  totals = Map.of(listed, group => (group.start, group.total))
  for time in added + others {
    period = choice.kind().period(time)
    for asked in [time, period.first(), period.last()] {
      expect groups.get(asked) == totals.get(choice.first(time))
    }
  }

  expect groups.in_order() == listed
}

test "a look-up gives what's listed for the plain calendar's period" (
  added: List<Sample>,
  others: List<Sample>,
  choice: Choice,
) {
  expect_what_is_listed(added.map(one => one.packed()), others.map(one => one.packed()), choice)
}

// The close ones are in the index's window, and the strays in its pages or its Map.
test "every kind looks up times that are close together, and strays" {
  (choice, span) = (each(all_choices()), each(10h, 400 * 24h))
  var rng = random.new(1)
  times = List.filled_by(200, _ => DateTime(2023, 12, 31, 20).plus(rng.below(span.micros()) * 1us))
  added = [last_time] + times[..100] + [first_time, DateTime(1970, 1, 1)]
  expect_what_is_listed(added, times[100..] + [DateTime(1971, 6, 1)], choice)
}
