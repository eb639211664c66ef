// Inputs and totals that several files of tests use. The slow models are in model.tests and
// kind_model.tests.
import dateword { DateTime, Kind }
import random

// It's long enough for every core to get a part, and the parts are of different sizes.
pub fn long_log() -> List<DateTime> {
  List.filled_by(270_001, n => DateTime(2023, 12, 1).plus(n * 97s))
}

// The test that calls this runs twice, with the log in order and with it shuffled.
pub fn long_log_in_each_order(seed: Int) -> List<DateTime> {
  var times = long_log(), rng = random.new(seed)
  if each(true, false) { rng.shuffle(edit times) }
  times
}

// One of each sort of period that a business can choose.
pub fn own_kinds() -> List<Kind> {
  [Kind.fiscal_years(4), Kind.fiscal_quarters(2), Kind.weeks(7), Kind.slots(90)]
}

// An `add` that only counts.
pub fn add_one(edit count: Int, _at: Size) { count += 1 }

// An `add` that lists its times' positions, so it shows one that's lost, repeated or out of order.
pub fn add_position(edit positions: List<Int>, at: Size) { positions.push(at) }

pub fn join_sums(edit sum: Int, more: Int) { sum += more }
pub fn join_lists(edit list: List<Int>, later: List<Int>) { list.extend(later) }
