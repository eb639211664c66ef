// Times printing ten million times that are stamped in seconds, milliseconds, microseconds or a
// mix, a buffer at a time. Then it times printing them all into one text.
import dateword { DateTime }
import json
import random
import ./timing { print_time, size }

// Each time is cut to one of `steps`, chosen at random.
fn stamped_times(steps: [Duration]) -> List<DateTime> {
  var rng = random.new(1)
  first = DateTime(2017, 1, 1)
  span = DateTime(2027, 1, 1).since(first).micros()
  List.filled_by(size, _ => {
    step = steps[rng.below(steps.size)]
    first.plus(rng.below(span / step.micros()) * step)
  })
}

// The text is cleared after each batch. The checksum is the number of bytes.
fn time_way(name: Str, times: [DateTime], batch_size: Size, print: fn(DateTime, edit Text)) {
  var text = ""
  print_time(name, _ => {
    var bytes = 0
    for batch in times.chunks(batch_size) {
      text.clear()
      for t in batch { print(t, edit text) }
      bytes += text.size
    }

    bytes
  })
}

fn time_printing(stamp: Str, steps: [Duration], batch_size: Size) {
  times = stamped_times(steps)
  time_way("{stamp} by add_to", times, batch_size, (t, edit text) => t.add_to(edit text))
  time_way("{stamp} by interpolating", times, batch_size, (t, edit text) => text.add("{t}"))
  time_way("{stamp} by ascii", times, batch_size, (t, edit text) => text.add(t.ascii().as_str()))
  time_way("{stamp} by JSON", times, batch_size, (t, edit text) => text.add(json.encode(t)))
}

// A small buffer is reused, as it is in writing a file.
const buffered = 2000

fn main() {
  time_printing("seconds", [1s], buffered)
  time_printing("milliseconds", [1ms], buffered)
  time_printing("microseconds", [1us], buffered)
  time_printing("a mix", [1s, 1ms, 1us], buffered)
  time_printing("all in one text", [1us], size)
}
