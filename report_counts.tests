// A wrong count can't get past the claims, but a report that had no table would only be slow.
test "a range of many years has a table of its keys' rows" {
  (start, end) = (DateTime(1900, 1, 1), DateTime(2100, 1, 1))
  expect Span(Kind.weeks(7), start, end).key_rows(max_key_rows) is not none
  expect Span(Kind.fiscal_quarters(2), earliest, latest).key_rows(max_key_rows) is not none
}
