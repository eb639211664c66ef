// Groups ten million times in a built program, and checks every count against std's calendar.
import dateword { DateTime, Unit, count_by }
import time

const day_count = 4000
const per_day = 2500

fn start_of(date: time.Date, unit: Unit) -> time.Date {
  match unit {
    :week => date.monday()
    :quarter => time.Date { ..date, month: (date.month - 1) / 3 * 3 + 1, day: 1 }
    else => date
  }
}

fn main() {
  // 7,919 is prime, so stepping by it visits every time once, out of order.
  size = day_count * per_day
  first = DateTime(2016, 1, 1)
  times = List.filled_by(size, n => first.plus(24h / per_day * (n * 7919 % size)))

  for unit in [Unit.day, :week, :quarter] {
    var expected = Map<Text, Int>()
    for n in 0..day_count {
      date = time.date(first.moment() + n * 24h)
      expected.get_or_insert("{start_of(date, unit)}T00:00:00", 0) += per_day
    }

    found = count_by(times, unit).map(group => ("{group.start}", group.total))
    if found != expected.map((start, count) => (start, count)) {
      panic("the counts by {unit} are wrong")
    }
  }
}
