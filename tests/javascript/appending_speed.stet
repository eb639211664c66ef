// Appending a time should cost about the same whatever the text already holds, and at most twice
// what it costs to put the time into a text of its own first.
import dateword { DateTime }
import random

// A batch is far shorter than a turn on a shared core, so most run without a break.
const batch_size = 200
const rounds = 150

// Each time is a random number of one of `steps` after the earliest.
fn stamped_times(steps: [Duration]) -> List<DateTime> {
  var rng = random.new(1)
  span = DateTime(9999, 12, 31).since(DateTime(1, 1, 1)).micros()
  List.filled_by(batch_size, _ => {
    step = steps[rng.below(steps.size)]
    DateTime(1, 1, 1).plus(rng.below(span / step.micros()) * step)
  })
}

fn time_batch(times: [DateTime], edit text: Text, print: fn(DateTime, edit Text)) -> Duration {
  start = Clock.monotonic()
  for t in times {
    print(t, edit text)
    text.add("\n")
  }

  Clock.monotonic() - start
}

// The ways take turns and the best round of each counts, so a busy machine doesn't fail this.
fn check(times: [DateTime], before: Str) {
  var appended: Text = before, interpolated: Text = before
  var appending = 1h, interpolating = 1h, from_empty = 1h
  for _ in 0..rounds {
    var empty = ""
    appending = min(appending, time_batch(times, edit appended, (t, edit to) => t.add_to(edit to)))
    interpolating =
      min(interpolating, time_batch(times, edit interpolated, (t, edit to) => to.add("{t}")))
    from_empty = min(from_empty, time_batch(times, edit empty, (t, edit to) => to.add("{t}")))
  }

  Console.print("after {before.size} bytes: {appending}, against {interpolating} and {from_empty}")
  if appended != interpolated { panic("the texts differ") }
  if appending > 2 * interpolating { panic("add_to is over twice as slow as interpolating") }
  if appending > 2 * from_empty { panic("both ways slow down as the text grows") }
}

fn main() {
  stamps: List<List<Duration>> = [[1s], [1ms], [1us], [1s, 1ms, 1us]]
  for repeats in [0, 10_000, 1_000_000] {
    for filler in ["an earlier row", "Zoë € 🕰"] {
      for steps in stamps { check(stamped_times(steps), filler.repeat(repeats)) }
    }
  }
}
