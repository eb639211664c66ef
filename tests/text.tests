import dateword { DateTime, Kind, Problem }
import json { Json }
import ./model { Sample }

test "each form of text is read" {
  expect DateTime.parse("2024-02-29") == DateTime(2024, 2, 29)
  expect DateTime.parse("2024-02-29T13:45") == DateTime(2024, 2, 29, 13, 45)
  expect DateTime.parse("2024-02-29{each("T", "t", " ")}13:45:59")
    == DateTime(2024, 2, 29, 13, 45, 59)
}

test "a fraction may have any number of places" {
  (fraction, microsecond) = each(
    (".1", 100_000),
    (",123", 123_000),
    (".00001", 10),
    (".123456", 123_456),
    (".123456000", 123_456),
  )

  expect DateTime.parse("2024-02-29T13:45:59{fraction}").microsecond() == microsecond
}

test "a time is the same key of a Set, whichever form it was read from" {
  texts = [
    "2027-01-07",
    "2027-01-07T00:00",
    "2027-01-07 00:00:00.000",
    "2027-01-07T00:00:00.000001",
  ]

  expect Set.of(texts.map(text => DateTime.parse(text))).size == 2
}

test "nothing is silently dropped" {
  expect DateTime.parse("2024-02-29T13:45:59.1234567") fails :too_precise
  time = each("13:45", "13:45:59", "13:45:59.123", "13:45:59.123456")
  expect DateTime.parse("2024-02-29T{time}{each("Z", "+01:00", "-05", " ")}") fails :malformed
}

test "a text that's well formed but impossible is reported as that" {
  expect DateTime.parse(each("2023-02-29", "2024-13-01", "2024-01-00")) fails :impossible_date
  expect DateTime.parse("2016-12-31T{each("24:00", "23:60", "23:59:60")}") fails :impossible_time
  expect DateTime.parse("0000-01-01") fails :year_out_of_range
}

test "a time is printed with a fraction only if it has one" {
  expect "{DateTime(1, 2, 3, 4, 5, 6)}" == "0001-02-03T04:05:06"
  expect "{DateTime(2024, 12, 31, 23, 59, 58, 70)}" == "2024-12-31T23:59:58.000070"
  expect DateTime(2024, 2, 29, 13).date_text() == "2024-02-29"
  expect DateTime(2024, 2, 29).ascii().as_str() == "2024-02-29T00:00:00.000000"
}

fn with_ms(milliseconds: Int) -> DateTime { DateTime(2027, 1, 7, 9, 15, 30, milliseconds * 1000) }

test "milliseconds are printed with three places" {
  expect "{with_ms(250)}" == "2027-01-07T09:15:30.250"
  expect "{with_ms(7)}" == "2027-01-07T09:15:30.007"
  expect "{with_ms(100)}" == "2027-01-07T09:15:30.100"
}

test "the places that are printed don't depend on those that were read" {
  (given, printed) = each(
    ("2027-01-07 09:15:30,5", "2027-01-07T09:15:30.500"),
    ("2027-01-07T09:15:30.500000", "2027-01-07T09:15:30.500"),
    ("2027-01-07T09:15:30.000", "2027-01-07T09:15:30"),
    ("2027-01-07", "2027-01-07T00:00:00"),
    ("0001-01-01T00:00:00.001000", "0001-01-01T00:00:00.001"),
    ("9999-12-31T23:59:59.999000", "9999-12-31T23:59:59.999"),
  )

  expect "{DateTime.parse(given)}" == printed
}

test "milliseconds are printed on either side of a new year" {
  late = DateTime.parse("2027-12-31T23:59:59.900")
  expect "{late.plus(99ms)}" == "2027-12-31T23:59:59.999"
  expect "{late.plus(100ms)}" == "2028-01-01T00:00:00"
  expect "{late.plus(125ms)}" == "2028-01-01T00:00:00.025"
}

test "milliseconds are appended and written as JSON with three places" {
  var text = "at "
  with_ms(250).add_to(edit text)
  text.push(',')
  DateTime.parse("2027-01-07T09:15:30.000").add_to(edit text)
  expect text == "at 2027-01-07T09:15:30.250,2027-01-07T09:15:30"
  expect json.encode(with_ms(250)) == `"2027-01-07T09:15:30.250"`
}

test "milliseconds don't shorten the fixed form, or show in a date or a label" {
  t = with_ms(250)
  expect t.ascii().as_str() == "2027-01-07T09:15:30.250000"
  expect t.date_text() == "2027-01-07"
  expect Kind.of(:second).period(t).label() == "2027-01-07T09:15:30"
}

test "a time that's finer than a millisecond keeps six places, and so reads back" {
  text = "9999-12-31T23:59:59.{each("000001", "000999", "250001", "250100", "999500", "999999")}"
  t = DateTime.parse(text)
  expect "{t}" == text
  expect json.try_decode<DateTime>(json.encode(t)) == t
}

test "an export that has milliseconds in six places still loads" {
  expect json.try_decode<DateTime>(`"2027-01-07T09:15:30.250000"`) == with_ms(250)
}

test "what's printed reads back" (sample: Sample) {
  t = sample.packed()
  expect DateTime.parse("{t}") == t
  expect DateTime.parse(t.ascii().as_str()) == t
  expect plain_parse("{t}") == t
}

fn plain_text(t: DateTime) -> Text {
  date = "{t.year().zero_pad(4)}-{t.month().zero_pad(2)}-{t.day().zero_pad(2)}"
  clock = "{t.hour().zero_pad(2)}:{t.minute().zero_pad(2)}:{t.second().zero_pad(2)}"
  "{date}T{clock}.{t.microsecond().zero_pad(6)}"
}

fn expect_plain_text(t: DateTime, before: Str) {
  whole = plain_text(t)
  expect t.ascii().as_str() == whole and t.date_text() == whole[..10]
  expect "{t}" == if whole.ends_with(".000000") { whole[..19] } else { whole.trim_suffix("000") }
  expect json.encode(t) == "\"{t}\""

  var text: Text = before
  t.add_to(edit text)
  expect text == "{before}{t}"
}

test "every way to print agrees with padding each field" (sample: Sample, before: Text) {
  expect_plain_text(sample.packed(), before)
}

test "every value of every field is printed" {
  for n in 0..9999 {
    date = DateTime(2024, 1, 1).plus_days(n % 366)
    day = min(date.day(), model.month_length(n + 1, date.month()))
    t = DateTime(n + 1, date.month(), day, n % 24, n % 60, n / 60 % 60, n % 1000 * 1000 + n / 10)
    expect_plain_text(t, "é")
  }
}

test "every millisecond is printed, and so are the microseconds beside it" {
  for n in 0..1000 {
    for offset in [-1us, 0us, 1us, 10us, 100us] { expect_plain_text(with_ms(n).plus(offset), "é") }
  }
}

test "every minute of a day is printed" {
  for n in 0..1440 { expect_plain_text(DateTime(2027, 1, 7, n / 60, n % 60), "") }
}

data Order is Json { placed: DateTime }

test "JSON has the text, and refuses an impossible date" {
  order = Order { placed: DateTime(2024, 2, 29, 13) }
  expect json.encode(order) == `{"placed":"2024-02-29T13:00:00"}`
  expect json.try_decode<Order>(json.encode(order)) == order
  expect json.try_decode<Order>(`{"placed":"2023-02-29"}`) is none
}

// Reads one byte at a time.
fn plain_parse(text: [u8]) -> DateTime {
  if not (text.size is 10 | 16 | 19 or text.size > 20) { fail Problem.malformed }
  for at, byte in text {
    fits = match at {
      4 | 7 => byte == '-'
      10 => byte is 'T' | 't' | ' '
      13 | 16 => byte == ':'
      19 => byte is '.' | ','
      else => byte.is_digit()
    }

    if not fits { fail Problem.malformed }
  }

  if text.size > 26 and text[26..].any(byte => byte != '0') { fail Problem.too_precise }
  (hour, minute, second) = (number(text, 11, 2), number(text, 14, 2), number(text, 17, 2))
  (year, month, day) = (number(text, 0, 4), number(text, 5, 2), number(text, 8, 2))
  DateTime(year, month, day, hour, minute, second, number(text, 20, 6))
}

fn number(text: [u8], from: Int, size: Int) -> Int {
  var total = 0
  for at in from..from + size { total = total * 10 + Int((text.get(at) else '0') - '0') }
  total
}

fn expect_plain_answer(text: [u8]) {
  expected = plain_parse(text) catch problem {
    _ = DateTime.parse(text) catch found {
      expect found == problem
      return
    }

    panic("{text.utf8_lossy()} was accepted")
  }

  expect DateTime.parse(text) == expected
}

test "every prefix of a text, with any byte changed to any other, is read as a plain parser does" {
  whole = each("2024-02-29T13:45:59.12345600", "0001-10-31 20:09:00.90000900")
  for size in 0..=whole.size {
    expect_plain_answer(whole[..size])
    for at in 0..size {
      var text = copy whole[..size].bytes
      for byte in 0..256 {
        text[at] = u8(byte)
        expect_plain_answer(text)
      }
    }
  }
}

test "every month and day, and every hour, minute and second, is read as a plain parser does" {
  year = each("0000", "1900", "2023", "2024", "9999")
  for a in 0..100 {
    for b in 0..100 {
      (first, second) = (a.zero_pad(2), b.zero_pad(2))
      expect_plain_answer("{year}-{first}-{second}T23:59:59")
      expect_plain_answer("{year}-12-31T{first}:{second}:{second}.{first}{second}{first}")
    }
  }
}

test "a time that's cut to any size is read as a plain parser does" (sample: Sample) {
  for size in 0..=26 {
    expect_plain_answer(sample.packed().ascii()[..size].as_str())
  }
}
