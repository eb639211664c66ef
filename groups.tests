test "once its periods are cached, more values change nothing but the totals" {
  days = List.filled_by(1000, n => DateTime(2020, 1, 1).plus_days(n))
  var counts = Groups.new(each(Unit.day, :week, :quarter), 0)
  for day in days.repeat(10) { counts.total(day) += 1 }

  before = (counts.groups.size, counts.cache.size, counts.misses)
  for day in days.repeat(10) { counts.total(day.plus(5h)) += 1 }
  expect (counts.groups.size, counts.cache.size, counts.misses) == before
}

// These keys differ only in their years, so they share a slot in a cache of any size.
test "periods that always evict each other are counted, and the cache stops growing" {
  (a, b) = (DateTime(2023, 1, 1), DateTime(2024, 1, 1))
  var counts = Groups.new(:second, 0)
  for time in [a, b].repeat(2 * max_cache_size) { counts.total(time) += 1 }

  expect counts.cache.size == max_cache_size
  expect counts.in_order().map(group => group.total) == [2 * max_cache_size; 2]
}
