// Times the package on ten million timestamps, spread at random over ten years. printing.stet times
// printing them.
import dateword { DateTime, Groups, Unit, count_by, sort_times }
import random
import ./timing { print_time, size }

fn random_times(first: DateTime, end: DateTime) -> List<DateTime> {
  var rng = random.new(1)
  span = end.since(first).micros()
  List.filled_by(size, _ => first.plus(rng.below(span) * 1us))
}

// The checksum is the number of periods. It panics if a time wasn't counted.
fn time_counting(order: Str, times: [DateTime], units: [Unit]) {
  for unit in units {
    print_time("count by {unit}, {order}", _ => {
      groups = count_by(times, unit)
      if groups.sum(group => group.total) != times.size { panic("the counts don't add up") }
      groups.size
    })

    print_time("Groups by {unit}, {order}", _ => {
      var counts = Groups.new(unit, 0)
      for t in times { counts.total(t) += 1 }
      counts.in_order().size
    })
  }
}

fn time_each<E>(name: Str, times: [DateTime], work: fn(DateTime) -> Int fails E) fails E {
  print_time(name, run => {
    var checksum = run
    for t in times { checksum ^= work(t) }
    checksum
  })
}

fn time_parsing(times: [DateTime]) {
  var text = ""
  for t in times { text.add(t.ascii().as_str()) }

  print_time("parse", run => {
    var checksum = run
    for line in text.bytes.chunks(26) { checksum ^= DateTime.parse(line).word() }
    checksum
  })
}

// The time includes copying the list.
fn sorted_word(times: [DateTime], at: Int, sort: fn(edit [DateTime])) -> Int {
  var all = copy times
  sort(edit all)
  all[at].word()
}

fn main() {
  first = DateTime(2017, 1, 1)
  var times = random_times(first, DateTime(2027, 1, 1))
  time_counting("shuffled", times, [:hour, :day, :week, :quarter])

  time_each("truncate to a quarter", times, t => t.truncate(:quarter).word())
  time_each("truncate to a week", times, t => t.truncate(:week).word())
  time_each("plus 90 minutes", times, t => t.plus(90m).word())
  time_each("minus 90 minutes", times, t => t.minus(90m).word())
  time_each("plus 1000 hours", times, t => t.plus(1000h).word())
  time_each("plus a month", times, t => t.plus_months(1).word())
  time_each("since", times, t => t.since(first).micros())
  time_each(
    "plus 90 minutes, by a Moment",
    times,
    t => DateTime.from_moment(t.moment() + 90m).word(),
  )
  time_parsing(times)

  print_time(
    "sort by sort_by_int",
    run => sorted_word(times, run, (edit all) => all.sort_by_int(t => t.word())),
  )
  print_time(
    "sort by sort_times",
    run => sorted_word(times, run, (edit all) => sort_times(edit all)),
  )

  sort_times(edit times)
  time_counting("sorted", times, [:day, :week, :quarter])

  // The worst case: there are 3.65 million days, and nearly every one is a group.
  time_counting("all years", random_times(DateTime(1, 1, 1), DateTime(9999, 12, 31)), [
    :day,
    :week,
    :quarter,
  ])
}
