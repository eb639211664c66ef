// A report over a range of time, which has a row for every period, even one with no times.

part of dateword

// A row is partial if some of its period lies outside the range.
pub data Row<Total> { period: Period, is_partial: Bool, total: Total }

// The rows are earliest first. `left_out` is how many of the times were outside the range.
pub data Report<Total> { rows: List<Row<Total>>, left_out: Int }

const max_rows = 10_000_000

pub type RangeProblem = end_before_start | too_many_rows

RangeProblem is Shown {
  fn text(self) -> Text {
    match self {
      :end_before_start => "the range ends before it starts"
      :too_many_rows => "the range has more than {max_rows.with_commas()} periods"
    }
  }
}

// A range from `start` up to but not including `end`, and the periods that overlap it.
internal type Span {
  internal readonly kind: Kind,
  internal readonly start: DateTime,
  internal readonly end: DateTime,
  first: Size,  // The number of the first row's period.
  internal readonly size: Size where it <= max_rows,
} where start.word <= end.word
  claim @first == kind_periods_before(@start, @kind), @size == row_count(@kind, @start, @end)

internal fn Span.new(kind: Kind, start: DateTime, end: DateTime) -> Span fails RangeProblem {
  claim succeeds == can_report(kind, start, end)
  claim if succeeds {
    result.kind == kind and result.start == start and result.end == end
  }

  if end < start { fail :end_before_start }

  proof numbers_keep_order(start, end, kind)
  proof truncating_gives_the_latest_start(end, end, kind)
  first = kind.period_number(start)
  size = if start == end {
    0
  } else {
    kind.period_number(end) - first + Int(kind.truncate(end) < end)
  }

  if size > max_rows { fail :too_many_rows }
  Span { kind, start, end, first, size }
}

// One comparison does for both ends, since the difference wraps for a time before the start.
internal inline fn Span.has(self, time: DateTime) -> Bool {
  claim result == (@start <= time < @end)

  u64.wrap(time.word - @start.word) < u64(@end.word - @start.word)
}

// A time's row, or one past the last if it's outside the range.
inline fn Span.row_of(self, time: DateTime) -> Size {
  claim result <= @size, (result < @size) == @has(time)
  claim if @has(time) { result == kind_periods_before(time, @kind) - @first }

  proof a_time_in_range_has_a_row(self, time)
  if @has(time) { @kind.period_number(time) - @first } else { @size }
}

// For each row, where its period's start is in `starts`, or `vacant` if it isn't there.
internal fn Span.positions_in(self, starts: [DateTime]) -> List<Size> {
  proved require every start in starts { @has_row_for(start) }

  claim result.size == @size
  claim every row, at in result {
    if at < starts.size {
      kind_periods_before(starts[at], @kind) == @first + row
    } else {
      every start in starts { kind_periods_before(start, @kind) != @first + row }
    }
  }

  var positions = List.filled(@size, vacant)
  for at, start in starts { positions[@kind.period_number(start) - @first] = at }

  positions
}

internal const block_size = 256

// Lists the positions of the times that are in the range, and returns how many there are. That
// takes no branch, since a processor can't predict which times of a shuffled list are inside.
internal fn Span.find_inside(self, block: [DateTime], edit inside: [u8; block_size]) -> Size {
  require block.size <= block_size

  claim result <= block.size, every n in 0..result { inside[n] < block.size }
  claim result == block.size - outside_count(block, @start, @end)
  claim every n in 0..result { @has(block[inside[n]]) }

  var count = 0
  for at, time in block {
    invariant count == at - outside_count(block[..at], @start, @end)

    inside[count] = u8(at)
    count += Int(@has(time))
  }

  count
}

// A row's period, and whether it's partial.
internal fn Span.heading(self, row: Size) -> (Period, Bool) {
  proved require row < @size

  claim is_heading(result.0, result.1, row, @kind, @start, @end)

  proof numbers_keep_order(@end, latest, @kind)
  period = Period { kind: @kind, number: @first + row }

  // Only the first row and the last can reach outside, so the others' ends aren't worked out.
  proof a_start_comes_first(period.first(), @start, @kind)
  (period, (row == 0 and period.first() < @start) or (row == @size - 1 and period.last() >= @end))
}

internal spec fn Span.has_row_for(self, time: DateTime) -> Bool {
  0 <= kind_periods_before(time, @kind) - @first < @size
}

// The lemma below shows that this is how many periods overlap the range.
spec fn row_count(kind: Kind, start: DateTime, end: DateTime) -> Int {
  if start == end { return 0 }
  kind_periods_before(end, kind)
    - kind_periods_before(start, kind)
    + Int(not starts_a_period(end, kind))
}

internal spec fn can_report(kind: Kind, start: DateTime, end: DateTime) -> Bool {
  start <= end and row_count(kind, start, end) <= 10_000_000
}

// Whether there's a row for each period of the range, in order, which says if it's partial.
internal spec fn are_rows_of<Total: Owned + Copy>(
  rows: [Row<Total>],
  kind: Kind,
  start: DateTime,
  end: DateTime,
) -> Bool {
  rows.size == row_count(kind, start, end)
    and every at, row in rows { is_heading(row.period, row.is_partial, at, kind, start, end) }
}

spec fn is_heading(
  period: Period,
  is_partial: Bool,
  row: Int,
  kind: Kind,
  start: DateTime,
  end: DateTime,
) -> Bool {
  period.kind == kind
    and period.number == kind_periods_before(start, kind) + row
    and is_partial == (period.first() < start or end <= period.last())
}

internal spec fn outside_count(times: [DateTime], start: DateTime, end: DateTime) -> Int {
  times.count(time => time < start or end <= time)
}

pub proof fn a_period_has_a_row_if_it_overlaps(period: Period, start: DateTime, end: DateTime) {
  require start <= end

  spec row = period.number - kind_periods_before(start, period.kind)

  claim (0 <= row < row_count(period.kind, start, end))
    == (start < end and period.first() < end and start <= period.last())

  a_start_comes_first(period.first(), end, period.kind)
}
