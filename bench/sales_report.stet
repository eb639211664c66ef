// A sales report over ten million orders placed across ten years, written as any caller would.
// It's run several times on a shuffled log, and then on one that's nearly in time order.
//
// Checksums go to standard output, so that two builds can be compared, and each part's best time
// goes to standard error. An argument sets another number of orders.
import dateword { DateTime, Unit, count_by, sort_times }
import random
import dateword/totals { total_by }
import ./timing { Timer, runs, time_line }

const units = [Unit.day, :week, :quarter, :month, :hour]

data Sales { orders: Int = 0, cents: Int = 0 }

fn Sales.add(edit self, more: Sales) {
  @orders += more.orders
  @cents += more.cents
}

// Each line is one timestamp, in whole seconds or with three or six decimal places.
fn make_log(size: Size, is_shuffled: Bool) -> Text {
  var rng = random.new(1), log = ""
  first = DateTime(2017, 1, 1)
  span = DateTime(2027, 1, 1).since(first).micros()
  for n in 0..size {
    // A log's lines are written up to two minutes late.
    micros = if is_shuffled { rng.below(span) } else { span / size * n + rng.below(120_000_000) }
    log.add(first.plus(micros * 1us).ascii().as_str()[..[19, 23, 26][rng.below(3)]])
    log.push('\n')
  }

  log
}

fn parse_log(log: Str) -> List<DateTime> {
  var times = List<DateTime>()
  for line in log.split('\n') {
    if not line.is_empty() { times.push(DateTime.parse(line)) }
  }

  times
}

fn mixed(checksum: Int, n: Int) -> Int { checksum.rotate_left(1) ^ n }

fn count_orders(times: [DateTime], unit: Unit) -> Int {
  var checksum = 0
  for group in count_by(times, unit) {
    checksum = mixed(checksum, group.start.word() + group.total)
  }

  checksum
}

fn total_sales(times: [DateTime], cents: [u32], unit: Unit) -> Int {
  groups = total_by(
    times,
    unit,
    Sales {},
    (edit sales, at) => sales.add(Sales { orders: 1, cents: cents[at] }),
    (edit sales, more) => sales.add(more),
  )

  var checksum = 0
  for group in groups {
    checksum = mixed(mixed(checksum, group.start.word() + group.total.orders), group.total.cents)
  }

  checksum
}

fn work_out_dates(times: [DateTime]) -> Int {
  first = times.min() else return 0
  var checksum = 0
  for time in times {
    checksum = mixed(checksum, time.truncate(:week).word())
    checksum = mixed(checksum, time.plus(90m).word())
    checksum = mixed(checksum, time.plus_days(30).word())
    checksum = mixed(checksum, time.plus_months(1).word())
    checksum = mixed(checksum, time.since(first).micros())
  }

  checksum
}

fn sort_orders(edit times: [DateTime]) -> Int {
  sort_times(edit times)
  times.get(times.size / 2)?.word() else 0
}

// The text is summed a buffer at a time, in place of being written to a file.
fn print_times(times: [DateTime]) -> Int {
  var buffer = "", checksum = 0
  for batch in times.chunks(2000) {
    buffer.clear()
    for time in batch {
      time.add_to(edit buffer)
      buffer.push('\n')
    }

    for at in 0..buffer.size - 7 by 8 {
      checksum = mixed(checksum, Int.wrap(buffer.bytes.load_le64(at)))
    }
  }

  checksum
}

// Each part of the report has a timer, since they have to run in turn.
type Timers = Map<Text, Timer>

fn time_part<E>(edit timers: Timers, name: Str, work: fn() -> Int fails E) fails E {
  timers.get_or_insert(name, Timer {}).run(work)
}

fn report(log: Str, cents: [u32], edit timers: Timers) {
  var times = List<DateTime>()
  time_part(edit timers, "parse", () => {
    times = parse_log(log)
    times.size
  })

  for unit in units {
    time_part(edit timers, "count by {unit}", () => count_orders(times, unit))
    time_part(edit timers, "total by {unit}", () => total_sales(times, cents, unit))
  }

  time_part(edit timers, "five dates", () => work_out_dates(times))
  time_part(edit timers, "sort", () => sort_orders(edit times))
  time_part(edit timers, "print", () => print_times(times))
}

fn main() {
  size = Size.of(Env.args().first()?.to_int() else timing.size) else panic("not a number of orders")
  var rng = random.new(2)
  cents = List.filled_by(size, _ => u32(rng.below(50_000)))

  for (order, is_shuffled) in [("shuffled", true), ("logged", false)] {
    log = make_log(size, is_shuffled)
    var timers = Timers(), all = 0s
    for _ in 0..runs { report(log, cents, edit timers) }

    for name, timer in timers {
      Console.print("{order} {name}: {timer.checksum}")
      _ = Stderr.write("{time_line("{order} {name}", timer.best)}\n")
      all += timer.best
    }

    _ = Stderr.write("{time_line("{order}, one whole report", all)}\n")
  }
}
