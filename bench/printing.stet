// Times printing ten million times that are stamped in seconds, milliseconds, microseconds or a
// mix.
import dateword { DateTime }
import json
import random

const size = 10_000_000

// Each time is cut to one of `steps`, chosen at random.
fn stamped_times(steps: [Duration]) -> List<DateTime> {
  var rng = random.new(1)
  first = DateTime(2017, 1, 1)
  span = DateTime(2027, 1, 1).since(first).micros()
  List.filled_by(size, _ => {
    step = steps[rng.below(steps.size)]
    first.plus(rng.below(span / step.micros()) * step)
  })
}

// Prints the best of five runs. The text is a buffer that's reused, as it is in writing a file.
fn time(name: Str, times: [DateTime], print: fn(DateTime, edit Text)) {
  var best = 1h, buffer = "", bytes = 0
  for _ in 0..5 {
    start = Clock.monotonic()
    bytes = 0
    for batch in times.chunks(2000) {
      buffer.clear()
      for t in batch { print(t, edit buffer) }
      bytes += buffer.size
    }

    best = min(best, Clock.monotonic() - start)
  }

  Console.print(
    "{name.pad_end(32)}{(best.float_seconds() * 1000.0).to_fixed(1).pad_start(8)} ms   {bytes} bytes"
  )
}

fn time_printing(stamp: Str, steps: [Duration]) {
  times = stamped_times(steps)
  time("{stamp} by add_to", times, (t, edit text) => t.add_to(edit text))
  time("{stamp} by interpolating", times, (t, edit text) => text.add("{t}"))
  time("{stamp} by JSON", times, (t, edit text) => text.add(json.encode(t)))
}

fn main() {
  time_printing("seconds", [1s])
  time_printing("milliseconds", [1ms])
  time_printing("microseconds", [1us])
  time_printing("a mix", [1s, 1ms, 1us])
}
