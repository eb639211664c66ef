// Arithmetic in exact lengths of time. Every day has 24 hours.

part of dateword

// The time that's `duration` later, or earlier if that's negative.
pub inline fn DateTime.plus(self, duration: Duration) -> DateTime fails Problem {
  claim succeeds == is_in_range(elapsed(self) + duration.micros())
  claim if succeeds { elapsed(result) == elapsed(self) + duration.micros() }
  claim never allocates

  micros = duration.micros()
  whole_days = micros.abs() / micros_per_day
  time = pack_micros(micros.abs() % micros_per_day)
  if whole_days <= carries.max_step_days {
    return @ripple(time + (whole_days << layout.day_shift), micros < 0)
  }

  moved = @plus_days(if micros < 0 { -whole_days } else { whole_days })
  if time == 0 { moved } else { moved.ripple(time, micros < 0) }
}

pub inline fn DateTime.minus(self, duration: Duration) -> DateTime fails Problem {
  claim succeeds == is_in_range(elapsed(self) - duration.micros())
  claim if succeeds { elapsed(result) == elapsed(self) - duration.micros() }
  claim never allocates

  @plus(-duration)
}

// The same time of day, `count` days later, or earlier if that's negative.
pub inline fn DateTime.plus_days(self, count: Int) -> DateTime fails Problem {
  claim succeeds == is_in_range(elapsed(self) + count * 86_400_000_000)
  claim if succeeds { elapsed(result) == elapsed(self) + count * 86_400_000_000 }
  claim never allocates

  if 0 <= count <= almanac.max_days_later {
    date = almanac.days_later(@word, count)
    if not layout.has_valid_year(date) { fail :year_out_of_range }
    return @on_date(date)
  }

  number = @day_number()
  if count < -number or count > calendar.last_day_number - number { fail :year_out_of_range }
  @on_day(number + count)
}

inline fn DateTime.ripple(self, step: Word, is_backward: Bool) -> DateTime fails Problem {
  proved require layout.has_valid_time(step), step >> layout.day_shift <= carries.max_step_days

  spec target = elapsed(self) + if is_backward { -step_micros(step) } else { step_micros(step) }

  claim succeeds == is_in_range(target)
  claim if succeeds { elapsed(result) == target }

  word = if is_backward {
    carries.subtract(@word, step, almanac.previous_month_length(@word))
  } else {
    carries.add(@word, step, almanac.month_length(@word))
  }

  if not layout.has_valid_year(word) { fail :year_out_of_range }

  spec earlier = if is_backward { word } else { @word }
  proof calendar.months_follow_on(layout.year(earlier), layout.month(earlier))
  DateTime { word }
}

spec fn step_micros(step: Word) -> Int {
  hours = (step >> layout.day_shift) * 24 + layout.hour(step)
  ((hours * 60 + layout.minute(step)) * 60 + layout.second(step)) * 1_000_000
    + layout.microsecond(step)
}
