// The timer that all the benchmarks share.

// How many times a benchmark works on, and how often it repeats each job.
pub const size = 10_000_000
pub const runs = 7

// The best of one job's runs so far.
pub data Timer { best: Duration = 1h, checksum: Int = 0 }

// `work` returns a checksum, so that the compiler can't drop it.
pub fn Timer.run<E>(edit self, work: fn() -> Int fails E) fails E {
  start = Clock.monotonic()
  @checksum = work()
  @best = min(@best, Clock.monotonic() - start)
}

// `work` is given the run's number, to use if the compiler could otherwise do it just once.
pub fn time_runs<E>(work: fn(Int) -> Int fails E) -> Timer fails E {
  var timer = Timer {}
  for run in 0..runs { timer.run(() => work(run)) }
  timer
}

// Prints a line with a job's name, its best time and its checksum.
pub fn print_time<E>(name: Str, work: fn(Int) -> Int fails E) fails E {
  timer = time_runs(work)
  Console.print("{time_line(name, timer.best)}   {timer.checksum}")
}

pub fn time_line(name: Str, took: Duration) -> Text { "{name.pad_end(40)}{ms_column(took)} ms" }

pub fn ms_column(took: Duration) -> Text {
  (took.float_seconds() * 1000.0).to_fixed(1).pad_start(9)
}
