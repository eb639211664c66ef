// Counts a list of times into a report's rows. A long list is split among several cores.

part of dateword

// How many of the times are in each period, from `start` up to but not including `end`.
pub fn count_report(times: [DateTime], kind: Kind, start: DateTime, end: DateTime) -> Report<Int>
    fails RangeProblem {
  claim succeeds == can_report(kind, start, end)
  claim if succeeds {
    are_rows_of(result.rows, kind, start, end)
      and result.left_out == outside_count(times, start, end)
      and every row in result.rows { row.total == inside_count(times, row.period, start, end) }
  }

  claim if succeeds {
    result.rows.sum(row => row.total) + result.left_out == times.size
  }

  span = Span(kind, start, end)
  counts = count_rows(times, span)
  rows = List.filled_by(span.size, at => {
    (period, is_partial) = span.heading(at)
    Row { period, is_partial, total: counts[at] }
  })

  proof counts_are_the_reports(counts, rows, times, span)
  Report { rows, left_out: counts[span.size] }
}

spec fn inside_count(times: [DateTime], period: Period, start: DateTime, end: DateTime) -> Int {
  times.count(time => start <= time < end and period.kind.period(time) == period)
}

// Each part has a count for every row, which takes too much memory if there are millions.
const max_rows_to_split = 1 << 20

// A count for each row, and then one for the times that are left out.
fn count_rows(times: [DateTime], span: Span) -> List<Int> {
  claim are_row_counts(result, times, span)

  key_rows = span.key_rows(min(times.size, max_key_rows))

  bounds: List<Int> = if span.size > max_rows_to_split {
    [0, times.size]
  } else {
    part_bounds(times.size)
  }

  found = parallel.filled_by(bounds.size - 1, n => {
    count_part(times[bounds[n]..bounds[n + 1]], span, key_rows)
  })

  prove every row in 0..=span.size {
    found.sum(counts => counts[row]) == times_in_row(times, span, row)
  } by {
    row_counts_add_up(found, times, bounds, span, row)
  }

  List.filled_by(span.size + 1, row => found.sum(counts => counts[row]))
}

fn count_part(times: [DateTime], span: Span, key_rows: List<u32>?) -> List<Int> {
  proved require if key_rows is some(rows) { are_key_rows(rows, span) }

  claim are_row_counts(result, times, span)

  done = if key_rows is none { 0 } else { times.size / 4 * 4 }
  var counts = if key_rows is some(rows) {
    count_by_key(times[..done], span, rows)
  } else {
    List.filled(span.size + 1, 0)
  }

  for at in done..times.size {
    invariant are_row_counts(counts, times[..at], span)

    counts[span.row_of(times[at])] += 1
  }

  counts
}

// In a log, each time adds to the count that the one before did, and has to wait for it. So a row
// has four counts, which take turns.
// allow(slow-guard): testing the table once takes the bounds checks out of the loop.
fn count_by_key(times: [DateTime], span: Span, key_rows: [u32]) -> List<Int> {
  require key_rows.size == span.key_count() + 1, every row in key_rows { row <= span.size }
  proved require are_key_rows(key_rows, span), times.size % 4 == 0

  claim are_row_counts(result, times, span)

  shift = span.kind.shift()
  var counts = List.filled(span.size + 1, [0; 4])
  for four in 0..times.size / 4 {
    invariant are_row_turns(counts, times[..4 * four], span)

    // This and the one like it take the overflow checks out.
    invariant every row in 0..counts.size {
      every n in 0..4 { counts[row][n] <= four }
    }

    for turn in 0..4 {
      invariant are_row_turns(counts, times[..4 * four + turn], span)

      // The counts before this turn's have had one more.
      invariant every row in 0..counts.size {
        every n in 0..4 { counts[row][n] <= four + Int(n < turn) }
      }

      counts[key_rows[span.key_place(times[4 * four + turn], shift)]][turn] += 1
    }
  }

  counts.map(turns => turns[0] + turns[1] + turns[2] + turns[3])
}

// This is enough for all the years' months, or 500 years of days.
const max_key_rows = 1 << 18

// A table of `row_of` by `key_place`, which is several times quicker than working a row out. It's
// none if the range has more than `max_keys`.
fn Span.key_rows(self, max_keys: Size) -> List<u32>? {
  claim if result is some(rows) { are_key_rows(rows, self) }

  if @key_count() > max_keys { return none }

  rows = List.filled_by(@key_count() + 1, place => u32(@row_at(place)))
  prove every time: DateTime { rows[@key_place(time, @kind.shift())] == @row_of(time) } by {
    a_place_has_one_row(self, time)
  }

  rows
}

fn Span.row_at(self, place: Size) -> Size {
  claim result <= @size

  if place == 0 { return @size }

  // Some keys aren't a time at all, and the start's may begin before the start.
  first = time_of((@start.word >> @kind.shift()) + place - 1, @kind.shift()) else return @size
  @row_of(max(first, @start))
}

// How many keys the range touches.
inline fn Span.key_count(self) -> Size {
  (@end.word >> @kind.shift()) - (@start.word >> @kind.shift()) + 1
}

// Counts the range's keys from 1, and is 0 for a time outside it. That takes no branch, since a
// processor can't predict which times of a shuffled list are inside.
inline fn Span.key_place(self, time: DateTime, shift: Shift) -> Int {
  ((time.word >> shift) - ((@start.word >> shift) - 1)) & -Int(@has(time))
}
