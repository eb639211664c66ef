// What an ISO 8601 text says, read a byte at a time. It's only for claims, and shares nothing with
// the code that parses and prints.
//
//   YYYY-MM-DDTHH:MM:SS.ffffff
//   0    5  8  11 14 17 20

// Whether a text has one of the forms that `parse` reads. Its numbers may still be impossible.
pub spec fn is_well_formed(text: [u8]) -> Bool {
  has_date(text)
    and (text.size == 10 or has_minutes(text))
    and (text.size <= 16 or has_seconds(text))
    and (text.size <= 19 or has_fraction(text))
}

pub spec fn has_date(text: [u8]) -> Bool {
  text.size >= 10
    and has_pair(text, 0)
    and has_pair(text, 2)
    and text[4] == '-'
    and has_pair(text, 5)
    and text[7] == '-'
    and has_pair(text, 8)
}

pub spec fn has_minutes(text: [u8]) -> Bool {
  text.size >= 16
    and text[10] is 'T' | 't' | ' '
    and has_pair(text, 11)
    and text[13] == ':'
    and has_pair(text, 14)
}

pub spec fn has_seconds(text: [u8]) -> Bool {
  text.size >= 19 and text[16] == ':' and has_pair(text, 17)
}

// Any places after the sixth have to be zeros.
pub spec fn has_fraction(text: [u8]) -> Bool {
  text.size > 20
    and text[19] is '.' | ','
    and has_pair(text, 20)
    and has_pair(text, 22)
    and has_pair(text, 24)
    and every at in 26..text.size { text[at] == '0' }
}

// The year, month, day, hour, minute, second and microsecond.
pub spec fn numbers_in(text: [u8]) -> (Int, Int, Int, Int, Int, Int, Int) {
  (
    year(text),
    pair(text, 5),
    pair(text, 8),
    pair(text, 11),
    pair(text, 14),
    pair(text, 17),
    microsecond(text),
  )
}

pub spec fn year(text: [u8]) -> Int { pair(text, 0) * 100 + pair(text, 2) }

pub spec fn microsecond(text: [u8]) -> Int {
  pair(text, 20) * 10_000 + pair(text, 22) * 100 + pair(text, 24)
}

pub spec fn has_pair(text: [u8], at: Int) -> Bool {
  0 <= digit(text, at) <= 9 and 0 <= digit(text, at + 1) <= 9
}

pub spec fn pair(text: [u8], at: Int) -> Int { digit(text, at) * 10 + digit(text, at + 1) }

// A digit that the text leaves off is 0.
pub spec fn digit(text: [u8], at: Int) -> Int {
  if 0 <= at < text.size { Int(text[at]) - 48 } else { 0 }
}
