// Why a report's rows have their own times.

part of dateword

internal proof fn a_time_in_range_has_a_row(span: Span, time: DateTime) {
  claim if span.has(time) {
    span.has_row_for(time) and span.has_row_for(period_start(time, span.kind))
  }

  truncating_gives_its_start(time, span.kind)
  numbers_keep_order(span.start, time, span.kind)
  if starts_a_period(span.end, span.kind) { a_start_comes_first(span.end, time, span.kind) }
}

spec fn times_in_row(times: [DateTime], span: Span, row: Int) -> Int {
  times.count(time => span.row_of(time) == row)
}

spec fn are_row_counts(counts: [Int], times: [DateTime], span: Span) -> Bool {
  counts.size == span.size + 1
    and every row, count in counts { count == times_in_row(times, span, row) }
}

spec fn are_row_turns(counts: [[Int; 4]], times: [DateTime], span: Span) -> Bool {
  counts.size == span.size + 1 and every row, turns in counts {
    turns[0] >= 0
      and turns[1] >= 0
      and turns[2] >= 0
      and turns[3] >= 0
      and turns[0] + turns[1] + turns[2] + turns[3] == times_in_row(times, span, row)
  }
}

spec fn are_key_rows(rows: [u32], span: Span) -> Bool {
  rows.size == span.key_count() + 1
    and (every row in rows { row <= span.size })
    and every time: DateTime {
      rows.get(span.key_place(time, span.kind.shift())) is some(row) and row == span.row_of(time)
    }
}

proof fn a_place_has_one_row(span: Span, time: DateTime) {
  spec (shift, place) = (span.kind.shift(), span.key_place(time, span.kind.shift()))

  claim 0 <= place <= span.key_count(), span.row_at(place) == span.row_of(time)

  if span.has(time) {
    prove span.start.word >> shift <= time.word >> shift <= span.end.word >> shift
    prove place == (time.word >> shift) - (span.start.word >> shift) + 1
    a_key_begins_with_a_time(time, shift)
    if time_of(time.word >> shift, shift) is some(first) {
      a_key_has_one_number(max(first, span.start), time, span.kind)
    }
  }
}

proof fn a_key_begins_with_a_time(time: DateTime, shift: Shift) {
  claim time_of(time.word >> shift, shift) is some(first) and first.word <= time.word

  spec word = (time.word >> shift) * (1 << shift)
  prove layout.has_valid_year(word) and word <= time.word
  prove layout.has_valid_day(word) and layout.has_valid_time(word)
}

proof fn row_counts_add_up(
  parts: [List<Int>],
  times: [DateTime],
  bounds: [Int],
  span: Span,
  row: Int,
) {
  require are_part_bounds(bounds, times.size), parts.size < bounds.size, 0 <= row <= span.size
  require every n, counts in parts {
    are_row_counts(counts, times[bounds[n]..bounds[n + 1]], span)
  }

  decreases parts.size

  claim parts.sum(counts => counts[row]) == times_in_row(times[..bounds[parts.size]], span, row)

  if parts.size > 0 {
    spec n = parts.size - 1
    row_counts_add_up(parts[..n], times, bounds, span, row)
  }
}

proof fn counts_are_the_reports(counts: [Int], rows: [Row<Int>], times: [DateTime], span: Span) {
  require are_row_counts(counts, times, span), are_rows_of(rows, span.kind, span.start, span.end)
  require every at, row in rows { row.total == counts[at] }

  claim counts[span.size] == outside_count(times, span.start, span.end)
  claim every row in rows {
    row.total == inside_count(times, row.period, span.start, span.end)
  }

  claim rows.sum(row => row.total) + counts[span.size] == times.size

  first_rows_add_up(rows, times, span)
}

proof fn first_rows_add_up(rows: [Row<Int>], times: [DateTime], span: Span) {
  require every at, row in rows { row.total == times_in_row(times, span, at) }
  decreases rows.size

  claim rows.sum(row => row.total) == times.count(time => span.row_of(time) < rows.size)

  if rows.size > 0 { first_rows_add_up(rows[..rows.size - 1], times, span) }
}
