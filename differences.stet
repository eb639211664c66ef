// How far apart two times are.

part of dateword

const micros_per_second = 1_000_000
const micros_per_day = 86_400 * micros_per_second

// The microseconds from 0001-01-01 to 1970-01-01.
const unix_epoch = 719_162 * micros_per_day

// The exact time from `start` to this one, which is negative if this one is earlier.
pub inline fn DateTime.since(self, start: DateTime) -> Duration {
  claim result.micros() == elapsed(self) - elapsed(start)
  claim never allocates

  (@micros() - start.micros()) * 1us
}

// How many periods later this time's is than `start`'s. So from 23:59 to 00:01 is one day. It
// numbers periods without gaps, which suits an index into an array of totals.
pub inline fn DateTime.periods_since(self, start: DateTime, unit: Unit) -> Int {
  claim result == units_before(self, unit) - units_before(start, unit)
  claim never allocates

  @unit_number(unit) - start.unit_number(unit)
}

// Goes up by one at the start of each unit. It needn't begin at 0, so only a difference is of use.
inline fn DateTime.unit_number(self, unit: Unit) -> Size {
  match unit {
    :year => @year()
    :quarter => @word >> layout.quarter_shift
    :month => @year() * 12 + @month() - 1
    :week => @day_number() / 7
    :day => @day_number()
    :hour => @day_number() * 24 + @hour()
    :minute => @minute_number()
    :second => @minute_number() * 60 + @second()
  }
}

inline fn DateTime.minute_number(self) -> Int { (@day_number() * 24 + @hour()) * 60 + @minute() }

// The microseconds since 0001-01-01T00:00:00.
inline fn DateTime.micros(self) -> Int {
  claim result == elapsed(self)

  // The clock's bits count a minute as 64 seconds and an hour as 64 minutes, so the extra comes
  // off.
  clock = layout.time_bits(@word) >> layout.second_shift
  seconds = clock - 4 * (clock >> 6) - 240 * (clock >> 12)
  @day_number() * micros_per_day + seconds * micros_per_second + @microsecond()
}

// The Moment at which a clock in UTC shows this time. Its `micros()` and `seconds()` are Unix time.
pub inline fn DateTime.moment(self) -> Moment {
  claim result.micros() == elapsed(self) - 62_135_596_800_000_000

  Moment.epoch() + (@micros() - unix_epoch) * 1us
}

// What a clock in UTC shows at a Moment, such as `Clock.now()` or `Moment.from_seconds(n)`.
pub inline fn DateTime.from_moment(moment: Moment) -> DateTime fails Problem {
  claim succeeds == is_in_range(moment.micros() + 62_135_596_800_000_000)
  claim if succeeds { result.moment() == moment }
  claim never allocates

  micros = moment.micros() + unix_epoch
  number = DayNumber.of(micros.floor_div(micros_per_day)) else fail :year_out_of_range
  DateTime { word: almanac.date_of(number) + pack_micros(micros % micros_per_day) }
}

// The bits below the day, for a count of microseconds since midnight.
inline fn pack_micros(micros: Int) -> Word {
  require 0 <= micros < micros_per_day

  seconds = micros / micros_per_second
  minutes = seconds / 60
  layout.pack_time(minutes / 60, minutes % 60, seconds % 60, micros % micros_per_second)
}

// The microseconds since 0001-01-01T00:00:00, for claims.
spec fn elapsed(t: DateTime) -> Int { days(t) * 86_400_000_000 + since_midnight(t) }

// How many whole years, days or other units have passed since 0001-01-01T00:00:00, which starts one
// of each.
spec fn units_before(t: DateTime, unit: Unit) -> Int {
  months = (t.year() - 1) * 12 + t.month() - 1
  match unit {
    :year => months / 12
    :quarter => months / 3
    :month => months
    :week => elapsed(t) / 604_800_000_000
    :day => elapsed(t) / 86_400_000_000
    :hour => elapsed(t) / 3_600_000_000
    :minute => elapsed(t) / 60_000_000
    :second => elapsed(t) / 1_000_000
  }
}

// Whether a time that's this many microseconds after 0001-01-01T00:00:00 is in the years 1 to 9999.
spec fn is_in_range(micros: Int) -> Bool {
  0 <= micros < calendar.days_before(10_000, 1) * 86_400_000_000
}

pub proof fn a_smaller_word_is_an_earlier_time(a: DateTime, b: DateTime) {
  claim (a.word() < b.word()) == (elapsed(a) < elapsed(b))

  // Time order is the fields' order, which is integer order.
  integer_order_is_time_order(a, b)
  earlier_fields_are_an_earlier_time(a, b)
  earlier_fields_are_an_earlier_time(b, a)
}

proof fn earlier_fields_are_an_earlier_time(a: DateTime, b: DateTime) {
  claim if fields(a) < fields(b) { elapsed(a) < elapsed(b) }

  calendar.dates_follow_on(a.year(), a.month(), a.day(), b.year(), b.month())
}
