import dateword { DateTime, Unit }
import ./model { Plain, Sample }

test "truncating gives the start of each unit" {
  (unit, start) = each(
    (Unit.year, "2024-01-01T00:00:00"),
    (Unit.quarter, "2024-07-01T00:00:00"),
    (Unit.month, "2024-08-01T00:00:00"),
    (Unit.week, "2024-08-12T00:00:00"),
    (Unit.day, "2024-08-15T00:00:00"),
    (Unit.hour, "2024-08-15T13:00:00"),
    (Unit.minute, "2024-08-15T13:45:00"),
    (Unit.second, "2024-08-15T13:45:59"),
  )

  expect "{DateTime(2024, 8, 15, 13, 45, 59, 7).truncate(unit)}" == start
}

test "a week can start in the year before" {
  sunday = DateTime(2027, 1, 3, 23, 59)
  expect sunday.weekday() == 7
  expect sunday.truncate(:week) == DateTime(2026, 12, 28)
}

test "the first microsecond starts a period of every unit" {
  expect DateTime(1, 1, 1).truncate(each(Unit.all)) == DateTime(1, 1, 1)
}

test "truncating agrees with the plain calendar" (sample: Sample, unit: Unit) {
  t = sample.packed()
  expect t.truncate(unit) == Plain.of(t).start_of(unit).packed()
}

test "every day has the right weekday and Monday" {
  var monday = DateTime(1, 1, 1)
  model.each_day((number, date) => {
    t = date.packed()
    if number % 7 == 0 { monday = t }
    expect t.weekday() == number % 7 + 1 and t.truncate(:week) == monday
  })
}
