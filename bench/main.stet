// Times the package on ten million timestamps, spread at random over ten years.
import dateword { DateTime, Groups, Unit, count_by, sort_times }
import random

const size = 10_000_000

// Prints the best of three runs. `work` is given the run's number and returns a checksum, so that
// the compiler can neither drop it nor do it just once.
fn time<E>(name: Str, work: fn(Int) -> Int fails E) fails E {
  var best = 1h, checksum = 0
  for run in 0..3 {
    start = Clock.monotonic()
    checksum = work(run)
    best = min(best, Clock.monotonic() - start)
  }

  each_ns = (F64(best.micros()) * 1000.0 / F64(size)).to_fixed(1)
  Console.print(
    "{name.pad_end(32)}{"{best.ms()}".pad_start(6)} ms{each_ns.pad_start(7)} ns each   {checksum}"
  )
}

fn random_times(first: DateTime, end: DateTime) -> List<DateTime> {
  var rng = random.new(1)
  span = end.since(first).micros()
  List.filled_by(size, _ => first.plus(rng.below(span) * 1us))
}

// The checksum is the number of periods. It panics if a time wasn't counted.
fn time_counting(order: Str, times: [DateTime], units: [Unit]) {
  for unit in units {
    time("count by {unit}, {order}", _ => {
      groups = count_by(times, unit)
      if groups.sum(group => group.total) != times.size { panic("the counts don't add up") }
      groups.size
    })

    time("Groups by {unit}, {order}", _ => {
      var counts = Groups.new(unit, 0)
      for t in times { counts.total(t) += 1 }
      counts.in_order().size
    })
  }
}

fn time_each<E>(name: Str, times: [DateTime], work: fn(DateTime) -> Int fails E) fails E {
  time(name, run => {
    var checksum = run
    for t in times { checksum ^= work(t) }
    checksum
  })
}

fn time_text(times: [DateTime]) {
  var text = ""
  time("print by interpolating", _ => {
    text.clear()
    for t in times { text.add("{t}") }
    text.size
  })

  time("print by add_to", _ => {
    text.clear()
    for t in times { t.add_to(edit text) }
    text.size
  })

  time("print by ascii", _ => {
    text.clear()
    for t in times { text.add(t.ascii().as_str()) }
    text.size
  })

  time("parse", run => {
    var checksum = run
    for line in text.bytes.chunks(26) { checksum ^= DateTime.parse(line).word() }
    checksum
  })
}

// The time includes copying the list.
fn sorted_word(times: [DateTime], at: Int, sort: fn(edit [DateTime])) -> Int {
  var all = copy times
  sort(edit all)
  all[at].word()
}

fn main() {
  first = DateTime(2017, 1, 1)
  var times = random_times(first, DateTime(2027, 1, 1))
  time_counting("shuffled", times, [:hour, :day, :week, :quarter])

  time_each("truncate to a quarter", times, t => t.truncate(:quarter).word())
  time_each("truncate to a week", times, t => t.truncate(:week).word())
  time_each("plus 90 minutes", times, t => t.plus(90m).word())
  time_each("minus 90 minutes", times, t => t.minus(90m).word())
  time_each("plus 1000 hours", times, t => t.plus(1000h).word())
  time_each("plus a month", times, t => t.plus_months(1).word())
  time_each("since", times, t => t.since(first).micros())
  time_each(
    "plus 90 minutes, by a Moment",
    times,
    t => DateTime.from_moment(t.moment() + 90m).word(),
  )
  time_text(times)

  time(
    "sort by sort_by_int",
    run => sorted_word(times, run, (edit all) => all.sort_by_int(t => t.word())),
  )
  time("sort by sort_times", run => sorted_word(times, run, (edit all) => sort_times(edit all)))

  sort_times(edit times)
  time_counting("sorted", times, [:day, :week, :quarter])

  // The worst case: there are 3.65 million days, and nearly every one is a group.
  time_counting("all years", random_times(DateTime(1, 1, 1), DateTime(9999, 12, 31)), [
    :day,
    :week,
    :quarter,
  ])
}
