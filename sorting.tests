import random

fn time_at(seconds: Int) -> DateTime { DateTime(2024, 12, 31).plus(seconds * 1s) }

fn expect_sorts(times: [DateTime], piece_size: Size) {
  var found = copy times
  sort_in_pieces(edit found, piece_size)
  expect found == times.sorted()
}

test "any times are sorted" (seconds: List<i16>, repeats: u8) {
  expect_sorts(seconds.map(n => time_at(n)).repeat(repeats % 8), 16)
}

test "times in a log are sorted, however late its lines are" {
  var rng = random.new(1)
  (size, lateness) = (each(1025, 5000), each(1, 3, 10, 64, 200, 100_000))
  expect_sorts(List.filled_by(size, n => time_at(n + rng.below(lateness))), 1024)
}

test "one line that's far out of place is sorted" {
  var times = List.filled_by(5000, n => time_at(n))
  times[each(0, 63, 64, 2500, 4999)] = time_at(each(-1, 2400, 9999))
  expect_sorts(times, 1024)
}

test "a few times that repeat are sorted, and so are times that run backward" {
  distinct = each(1, 2, 3, 5000)
  expect_sorts(List.filled_by(5000, n => time_at(-n % distinct)), 64)
  expect_sorts(List.filled_by(5000, n => time_at(Int(n % 100 == 0) * distinct)), 64)
}

test "a log that's nearly in order takes the short way" {
  var times = List.filled_by(5000, n => time_at(n + n % 3))
  expect try_to_sort_log(edit times, 256) and times.is_sorted()
}

test "the first and last times are sorted" {
  (first, last) = (DateTime(1, 1, 1), DateTime(9999, 12, 31, 23, 59, 59, 999_999))
  var times = [last, first].repeat(each(0, 1, 100))
  sort_times(edit times)
  expect times.is_sorted() and times.count(time => time == first) == times.size / 2
}
