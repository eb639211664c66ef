import dateword { DateTime, Kind, Unit }
import ./kind_model { Choice, all_choices, first_time, last_time }
import ./model { Plain, Sample }

fn label(kind: Kind, time: Str) -> Text { kind.period(DateTime.parse(time)).label() }

test "each plain unit has its form of label" {
  time = DateTime(2027, 1, 7, 9, 15, 30, 5)
  expect Unit.all.map(unit => "{Kind.of(unit).period(time)}") == [
    "2027",
    "2027-Q1",
    "2027-01",
    "2027-W01",
    "2027-01-07",
    "2027-01-07T09:00",
    "2027-01-07T09:15",
    "2027-01-07T09:15:30",
  ]
}

test "a fiscal year is named for the year in which it ends" {
  expect label(Kind.fiscal_years(each(4, 1)), "2027-01-07T09:20") == "FY2027"
  april = Kind.fiscal_quarters(4).period(DateTime(2027, 1, 7, 9, 20))
  expect april.label() == "FY2027-Q4" and april.plus(1).label() == "FY2028-Q1"
  february = Kind.fiscal_quarters(2).period(DateTime(2027, 1, 7))
  expect february.label() == "FY2027-Q4" and february.plus(-4).label() == "FY2026-Q4"
}

test "a Monday week has its ISO number, and another its first date" {
  week = Kind.of(:week).period(DateTime(2027, 1, 3))
  expect week.label() == "2026-W53" and week.plus(1).label() == "2027-W01"
  expect label(Kind.weeks(7), "2027-01-03") == "2027-01-03"
  expect label(Kind.weeks(1), "2024-12-30") == "2025-W01"
}

test "a slot is named for its start" {
  slot = Kind.slots(90).period(DateTime(2027, 1, 7, 23, 59))
  expect slot.label() == "2027-01-07T22:30" and slot.plus(1).label() == "2027-01-08T00:00"
  expect label(Kind.slots(1440), "2027-01-07T09:20") == "2027-01-07T00:00"
}

test "periods that are cut short have labels" {
  week = Kind.weeks(7).period(DateTime(1, 1, 3))
  expect week.label() == "0001-01-01" and week.plus(1).label() == "0001-01-07"
  expect week.plus(1).plus(-1).label() == "0001-01-01"
  expect label(Kind.fiscal_years(4), "9999-12-31") == "FY10000"
  expect label(Kind.fiscal_quarters(2), "0001-01-01") == "FY0001-Q4"
  expect label(Kind.of(:week), "9999-12-31") == "9999-W52"
}

fn plain_label(choice: Choice, time: DateTime) -> Text {
  (start, text) = (choice.whole_start(time), "{choice.first(time)}")
  match choice {
    :unit(:year) => text[..4]
    :unit(:quarter) => "{text[..4]}-Q{(start.month + 2) / 3}"
    :unit(:month) => text[..7]
    :unit(:week) | :weeks(1) => plain_iso_week(start)
    :unit(:day) | :weeks(_) => text[..10]
    :unit(:hour) | :unit(:minute) | :slots(_) => text[..16]
    :unit(:second) => text
    :fiscal_years(_) => "FY{start.plus_months(11).year.zero_pad(4)}"
    :fiscal_quarters(month) => {
      quarter = (start.month - month + 12) % 12 / 3 + 1
      "{plain_label(:fiscal_years(month), time)}-Q{quarter}"
    }
  }
}

// Week 1 is the one with January 4 in it.
fn plain_iso_week(monday: Plain) -> Text {
  var year = monday.year + 1
  while first_monday(year) > monday.days() { year -= 1 }
  "{year.zero_pad(4)}-W{((monday.days() - first_monday(year)) / 7 + 1).zero_pad(2)}"
}

fn first_monday(year: Int) -> Int {
  Plain { year, month: 1, day: 4, micros: 0 }.days().round_down(7)
}

test "a label agrees with the plain calendar" (sample: Sample, choice: Choice) {
  expect choice.kind().period(sample.packed()).label() == plain_label(choice, sample.packed())
}

test "the weeks around each new year have their ISO numbers" {
  for year in 1..=9999 {
    for time in [DateTime(year, 1, 1), DateTime(year, 12, 31)] {
      expect Kind.of(:week).period(time).label() == plain_label(:unit(:week), time)
    }
  }
}

// Labels that keep rising can't repeat. Only the year 10000 makes one longer.
test "each period's label sorts after the one before" {
  choice = each(all_choices())
  (kind, count) = (choice.kind(), 1500)
  late = kind.period(last_time).plus(-count).first()
  var period = kind.period([first_time, DateTime(1999, 12, 31, 23, 50), late][each(0..3)])
  for _ in 0..count {
    (before, after) = (period.label(), period.plus(1).label())
    expect (before.size, before) < (after.size, after)
    period = period.plus(1)
  }
}
