// Grouping may allocate for a period, but not for a value. So these repeat a list of times, and
// expect more repeats to take not one more byte.
import dateword { DateTime, Groups, Kind, Unit, count_by, count_by_kind, count_report }
import sim
import dateword/totals { total_by, total_by_kind, total_report }
import ./helpers { add_one, join_sums, own_kinds }
import ./kind_model { all_choices, slot_lengths }
import ./model { Sample }

// These reach the window alone, the window and a few strays, and the pages or the Map alone.
type Spread = dense | strays | sparse

// 64 times, out of order.
fn times_of(spread: Spread) -> List<DateTime> {
  List.filled_by(64, at => {
    n = at * 37 % 64
    match spread {
      :dense => DateTime(2023, 12, 1).plus(n * 17h)
      :strays => DateTime(if at % 16 == 0 { 1 + 150 * n } else { 2024 }, 1, 1).plus(n * 17h)
      :sparse => DateTime(1 + 312 * (n / 2), 6, 15).plus_days(n % 2)
    }
  })
}

fn bytes_to_count(times: [DateTime], unit: Unit) -> Int {
  sim.bytes_allocated(() => { _ = count_by(times, unit) })
}

fn bytes_to_total(times: [DateTime], unit: Unit) -> Int {
  sim.bytes_allocated(() => { _ = total_by(times, unit, 0, add_one, join_sums) })
}

// A period that's shorter than a day can move from the Map to the window when it's seen again,
// which may widen that. Each moves only once, so with a pass for each period they've all settled.
fn passes_to_settle(times: [DateTime], unit: Unit) -> Int {
  if unit is :hour | :minute | :second { times.size } else { 1 }
}

test "Groups allocates nothing for other times in the seconds that it has seen" {
  (times, unit) = (times_of(each(Spread.all)), each(Unit.all))
  var counts = Groups.new(unit, 0)
  for time in times.repeat(passes_to_settle(times, unit)) { counts.total(time) += 1 }

  expect sim.bytes_allocated(() => {
    for n in 0..20 {
      for time in times { counts.total(time.plus(n * 1ms)) += 1 }
    }
  }) == 0
}

// Each time is a step from one of a few dates, so there are clusters, and strays, in any order.
test "Groups allocates nothing for times that it has seen, however they're spread" (
  dates: [Sample; 3],
  steps: List<(u8, u16)>,
  unit: Unit,
) {
  times = steps.filter_map(((which, hours)) => {
    dates[which % 3].packed().plus(hours * 1h) catch _ { return none }
  })

  var counts = Groups.new(unit, 0)
  for time in times.repeat(passes_to_settle(times, unit)) { counts.total(time) += 1 }

  expect sim.bytes_allocated(() => {
    for time in times { counts.total(time) += 1 }
  }) == 0
}

test "a short list takes no more memory for more values" {
  (times, unit) = (times_of(each(Spread.all)), each(Unit.all))
  settled = times.repeat(passes_to_settle(times, unit))
  expect bytes_to_count(settled.repeat(3), unit) == bytes_to_count(settled, unit) > 0
  expect bytes_to_total(settled.repeat(20), unit) == bytes_to_total(settled, unit) > 0
}

// A longer list gets more parts and may have a wider tally, but neither grows past this size.
const full_repeats = (1 << 18) / 64

test "counting a long list takes no more memory for more values" {
  (times, unit) = (times_of(each(Spread.all)), each(Unit.quarter, :week, :day, :hour))
  expect bytes_to_count(times.repeat(2 * full_repeats), unit)
    == bytes_to_count(times.repeat(full_repeats), unit)
    > 0
}

test "totaling a long list takes no more memory for more values" {
  (times, unit) = (times_of(each(Spread.all)), each(Unit.quarter, :week, :day, :hour))
  expect bytes_to_total(times.repeat(2 * full_repeats), unit)
    == bytes_to_total(times.repeat(full_repeats), unit)
    > 0
}

test "Groups of any kind allocates nothing for times that it has seen" {
  times = times_of(each(Spread.all))
  for choice in all_choices() {
    var counts = Groups.by_kind(choice.kind(), 0)
    for time in times.repeat(times.size) { counts.total(time) += 1 }
    expect sim.bytes_allocated(() => {
      for time in times { counts.total(time.plus(5ms)) += 1 }
    }) == 0
  }
}

test "Groups allocates nothing for the other minutes of a slot that it has seen" {
  (times, minutes) = (times_of(each(Spread.all))[..16], each(slot_lengths))
  kind = Kind.slots(minutes)
  var counts = Groups.by_kind(kind, 0)
  for time in times.repeat(times.size) { counts.total(time) += 1 }

  expect sim.bytes_allocated(() => {
    for time in times {
      for n in 0..minutes { counts.total(kind.truncate(time).plus(n * 1m)) += 1 }
    }
  }) == 0
}

test "a long list takes no more memory for more values by a business's own periods" {
  (times, kind) = (times_of(each(Spread.all)), each(own_kinds()))
  [fewer, more] = [full_repeats, 2 * full_repeats].map(repeats => {
    all = times.repeat(repeats)
    sim.bytes_allocated(() => {
      _ = count_by_kind(all, kind)
      _ = total_by_kind(all, kind, 0, add_one, join_sums)
    })
  }) else panic("two sizes")

  expect more == fewer > 0
}

// Every time is in its own second, and the range has none of them, some or all.
test "a report takes no more memory for more values, inside its range or outside" {
  kind = each(own_kinds())
  (start, end) = (DateTime(2024, 1, each(1, 20, 31)), DateTime(2024, 2, 1))
  bytes = [1, 2].map(step => {
    times = List.filled_by(step << 18, n => DateTime(2024, 1, 1).plus(n * 8s / step))
    sim.bytes_allocated(() => {
      _ = count_report(times, kind, start, end)
      _ = total_report(times, kind, start, end, 0, add_one, join_sums)
    })
  })

  expect bytes[1] == bytes[0] > 0
}
