// What each problem prints.
import dateword { KindProblem, Problem, RangeProblem }

test "a problem with a time says what's wrong" {
  expect Problem.all.map(problem => "{problem}") == [
    "the year is outside 1 to 9999",
    "there is no such date",
    "there is no such time of day",
    "expected YYYY-MM-DD or YYYY-MM-DDTHH:MM[:SS[.ffffff]], with no time zone",
    "the time is finer than a microsecond",
  ]
}

test "a problem with a kind says what's allowed" {
  expect KindProblem.all.map(problem => "{problem}") == [
    "a year begins in a month from 1 to 12",
    "a week begins on a day from 1 for Monday to 7 for Sunday",
    "a slot is a positive number of minutes that divides 1440",
  ]
}

test "a problem with a range says what's wrong" {
  expect "{RangeProblem.end_before_start}" == "the range ends before it starts"
  expect "{RangeProblem.too_many_rows}" == "the range has more than 10,000,000 periods"
}
