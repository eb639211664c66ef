// A report over a range of time, which has a row for every period, even one with no times.

part of dateword

// A row is partial if some of its period lies outside the range.
pub data Row<Total> { period: Period, is_partial: Bool, total: Total }

// The rows are earliest first. `left_out` is how many of the times were outside the range.
pub data Report<Total> { rows: List<Row<Total>>, left_out: Int }

const max_rows = 10_000_000

pub type RangeProblem = end_before_start | too_many_rows

RangeProblem is Shown {
  fn text(self) -> Text {
    match self {
      :end_before_start => "the range ends before it starts"
      :too_many_rows => "the range has more than {max_rows.with_commas()} periods"
    }
  }
}

// A range from `start` up to but not including `end`, and the periods that overlap it.
internal type Span {
  internal readonly kind: Kind,
  start: DateTime,
  end: DateTime,
  first: Size,  // The number of the first row's period.
  internal readonly size: Size where it <= max_rows,
}

internal fn Span.new(kind: Kind, start: DateTime, end: DateTime) -> Span fails RangeProblem {
  if end < start { fail :end_before_start }

  first = kind.number_of(start)
  size = if start == end { 0 } else { kind.number_of(end) - first + Int(kind.truncate(end) < end) }
  if size > max_rows { fail :too_many_rows }
  Span { kind, start, end, first, size }
}

// One comparison does for both ends, since the difference wraps for a time before the start.
inline fn Span.has(self, time: DateTime) -> Bool {
  u64.wrap(time.word - @start.word) < u64(@end.word - @start.word)
}

// A time's row, or one past the last if it's outside the range.
inline fn Span.row_of(self, time: DateTime) -> Size {
  if @has(time) { @kind.number_of(time) - @first } else { @size }
}

// For each row, where its period's start is in `starts`, or `vacant` if it isn't there.
internal fn Span.positions_in(self, starts: [DateTime]) -> List<Size> {
  var positions = List.filled(@size, vacant)
  for at, start in starts { positions[@kind.number_of(start) - @first] = at }
  positions
}

internal const block_size = 256

// Lists the positions of the times that are in the range, and returns how many there are. That
// takes no branch, since a processor can't predict which times of a shuffled list are inside.
internal fn Span.find_inside(self, block: [DateTime], edit inside: [u8; block_size]) -> Size {
  require block.size <= block_size

  claim result <= block.size, every n in 0..result { inside[n] < block.size }

  var count = 0
  for at, time in block {
    inside[count] = u8(at)
    count += Int(@has(time))
  }

  count
}

// A row's period, and whether it's partial.
internal fn Span.heading(self, row: Size) -> (Period, Bool) {
  proved require row < @size

  // Only the first row and the last can reach outside, so the others' ends aren't worked out.
  period = Period { kind: @kind, number: @first + row }
  (period, (row == 0 and period.first() < @start) or (row == @size - 1 and period.last() >= @end))
}
