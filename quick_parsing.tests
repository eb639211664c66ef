// A wrong answer shows in tests/text.tests, but a text that's passed on needlessly would only be
// slow.
test "the usual timestamps need no closer look" {
  (date, clock) = (each("0001-01-01", "2024-02-28", "9999-12-31"), each("00:00:00", "23:59:59"))
  text = "{date}{each("T", " ")}{clock}{each("", ".9", ".999", ".999999")}"
  expect layout.has_valid_year(read(text))
}
