// Counts a list of times into a report's rows. A long list is split among several cores.

part of dateword

// How many of the times are in each period, from `start` up to but not including `end`.
pub fn count_report(times: [DateTime], kind: Kind, start: DateTime, end: DateTime) -> Report<Int>
    fails RangeProblem {
  span = Span(kind, start, end)
  counts = count_rows(times, span)
  Report { rows: span.rows(at => counts[at]), left_out: counts[span.size] }
}

// A count for each row, and then one for the times that are left out.
fn count_rows(times: [DateTime], span: Span) -> List<Int> {
  // Each part has a count for every row, which takes too much memory if there are millions.
  parts = if span.size > max_tally_slots { 1 } else { part_count(times.size) }
  part_size = times.size / parts + 1
  found = parallel.filled_by(parts, n => count_part(times.chunk_up_to(n, part_size), span))
  List.filled_by(span.size + 1, row => found.sum(counts => counts[row]))
}

fn count_part(times: [DateTime], span: Span) -> List<Int> {
  var counts = List.filled(span.size + 1, 0)
  for time in times { counts[span.row_of(time)] += 1 }
  counts
}
