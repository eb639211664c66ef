// Groups ten million times in a built program, on every core, and checks every count against std's
// calendar. Then it sorts them, from any order and from nearly the right one, looks up their totals
// and prints them.
import dateword { DateTime, Groups, Unit, count_by, sort_times }
import time
import dateword/totals { total_by }

const day_count = 4000
const per_day = 2500

fn start_of(date: time.Date, unit: Unit) -> time.Date {
  match unit {
    :week => date.monday()
    :quarter => time.Date { ..date, month: (date.month - 1) / 3 * 3 + 1, day: 1 }
    else => date
  }
}

fn main() {
  // 7,919 is prime, so stepping by it visits every time once, out of order.
  size = day_count * per_day
  first = DateTime(2016, 1, 1)
  var times = List.filled_by(size, n => first.plus(24h / per_day * (n * 7919 % size)))

  for unit in [Unit.day, :week, :quarter] {
    var expected = Map<Text, Int>()
    for n in 0..day_count {
      date = time.date(first.moment() + n * 24h)
      expected.get_or_insert("{start_of(date, unit)}T00:00:00", 0) += per_day
    }

    found = count_by(times, unit).map(group => ("{group.start}", group.total))
    if found != expected.map((start, count) => (start, count)) {
      panic("the counts by {unit} are wrong")
    }

    totals =
      total_by(times, unit, 0, (edit sum, _) => { sum += 1 }, (edit sum, more) => { sum += more })
    if totals != count_by(times, unit) { panic("the totals by {unit} are wrong") }
  }

  in_order = List.filled_by(size, n => first.plus(24h / per_day * n))
  sort_times(edit times)
  if times != in_order { panic("the shuffled times weren't sorted") }

  for at in 0..size - 7 by 7 { times[at..at + 7].reverse() }
  sort_times(edit times)
  if times != in_order { panic("the logged times weren't sorted") }

  // Each time is in a second of its own, and a look-up that searched those would take hours.
  var positions = Groups.new(:second, 0)
  for at in 0..size by 2 { positions.total(times[at]) = at }
  for at, t in times {
    if positions.get(t) != if at % 2 == 0 { at } else { none } { panic("{t} has the wrong total") }
  }

  var text = ""
  for t in times {
    text.clear()
    t.add_to(edit text)
    if DateTime.parse(text) != t { panic("{text} doesn't read back") }

    // These times are 34.56 s apart, so all are whole milliseconds.
    if text.size != if t.microsecond() == 0 { 19 } else { 23 } {
      panic("{text} has the wrong places")
    }
  }
}
