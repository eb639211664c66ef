// A report over a range of time, which has a row for every period, even one with no times.

part of dateword

// A row is partial if some of its period lies outside the range.
pub data Row<Total> { period: Period, is_partial: Bool, total: Total }

// The rows are earliest first. `left_out` is how many of the times were outside the range.
pub data Report<Total> { rows: List<Row<Total>>, left_out: Int }

const max_rows = 10_000_000

pub type RangeProblem = end_before_start | too_many_rows

RangeProblem is Shown {
  fn text(self) -> Text {
    match self {
      :end_before_start => "the range ends before it starts"
      :too_many_rows => "the range has more than {max_rows.with_commas()} periods"
    }
  }
}

// A range from `start` up to but not including `end`, and the periods that overlap it.
internal type Span {
  kind: Kind,
  start: DateTime,
  end: DateTime,
  first: Size,  // The number of the first row's period.
  size: Size where it <= max_rows,
}

internal fn Span.new(kind: Kind, start: DateTime, end: DateTime) -> Span fails RangeProblem {
  if end < start { fail :end_before_start }

  first = kind.number_of(start)
  size = if start == end { 0 } else { kind.number_of(end) - first + Int(kind.truncate(end) < end) }
  if size > max_rows { fail :too_many_rows }
  Span { kind, start, end, first, size }
}

// One comparison does for both ends, since the difference wraps for a time before the start.
internal inline fn Span.has(self, time: DateTime) -> Bool {
  u64.wrap(time.word - @start.word) < u64(@end.word - @start.word)
}

// A time's row, or one past the last if it's outside the range.
inline fn Span.row_of(self, time: DateTime) -> Size {
  if @has(time) { @kind.number_of(time) - @first } else { @size }
}

internal fn Span.rows<Total: Owned + Copy>(self, total_of: fn(Size) -> Total) -> List<Row<Total>> {
  List.filled_by(@size, at => {
    period = @period(at)
    Row { period, is_partial: @is_partial(period), total: total_of(at) }
  })
}

fn Span.period(self, row: Size) -> Period { Period { kind: @kind, number: @first + row } }

// Only the first row and the last can reach outside, so the others' ends aren't worked out.
fn Span.is_partial(self, period: Period) -> Bool {
  (period.number == @first and period.first() < @start)
    or (period.number == @first + @size - 1 and period.last() >= @end)
}
