// The model shares its author's beliefs, so these compare with a calendar that someone else wrote.
import dateword { DateTime }
import time
import ./model { Sample }

test "std agrees on the date, the weekday and the text" (sample: Sample) {
  t = sample.packed()
  date = time.date(t.moment())
  expect "{date}" == t.date_text() and date.weekday() == t.weekday()
  expect "{date.monday()}" == t.truncate(:week).date_text()
  expect time.parse("{t.truncate(:second)}Z") == t.truncate(:second).moment()
}
