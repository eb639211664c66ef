# Notes

## Rules that must always hold
1. Integer order is time order: the earlier of two times always has the smaller word.
2. The layout of the word never changes, since users store it.
3. I never get a date or time that doesn't exist, or one outside the years 1 to 9999. Asking for one is reported, and a result never wraps.
4. Adding months keeps my day and time, so February 28 plus one month is March 28. It lands on the month's last day only if my day isn't in that month.
5. Adding a duration moves a time by exactly that much, and the difference gives it back.
6. A time gives the same text whether it's put into other text, appended or written as JSON, in every build, and that text reads back as the same time.
7. Appending times to one text takes a time that grows in step with their number. In JavaScript it takes at most about twice as long as putting each into a text of its own first, however long the text already is.
8. The periods of a kind have no gap or overlap: every time is in just one, and the next begins a microsecond after its last. No two of them share a label.
9. Grouping puts each timestamp in just one group, that of its own period. By any kind, with or without a range, it allocates nothing per value.
10. Looking a total up gives just what the list of totals shows for that time's period, or none if it isn't listed, and never changes that list.
11. A report lists each period of its range once, in order, and its counts plus the number left out equal the number of times given.

## Other rules
- Parsing also accepts `t` for the T, a comma for the point, and zeros past the sixth place. It accepts no surrounding space.
- `24:00` and a leap second's `:60` are impossible times.
- `months_since` goes from the start toward the time as `plus_months` does, without passing it, so January 31 to February 28 is one month.
- Weeks chosen to begin on Monday are the same kind as plain weeks. No other chosen kind equals a plain one, even if its periods begin at the same times. So a fiscal year that begins in January is labeled `FY2027`, and a slot of 1,440 minutes `2027-01-07T00:00`.
- A period that's cut short by the years 1 to 9999 isn't partial for that reason. The very last period is always partial, since a range's end is never in it.
- A report whose start equals its end has no rows, even in the middle of a period.
