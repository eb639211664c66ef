# Notes

## Open questions about the spec
- Does "a native build is no slower than today" cover a caller's plain `stet build`, or only a release? A release is as fast as before. But Stet only lets a package choose its code by target in a release, so a caller's plain build gets the `add_to` that JavaScript needs. For ten million times of one precision, that takes 47 to 61 ms against 55 ms, but for a random mix of precisions it takes 150 ms. No single way was found that's as fast natively and doesn't stall in JavaScript.

## Rules that must always hold
1. Integer order is time order: the earlier of two times always has the smaller word.
2. I never get a date or time that doesn't exist. Asking for one is reported.
3. A result before year 1 or after year 9999 is reported, and never wraps.
4. Adding months keeps my day and time, or lands on the month's last day if my day isn't in it.
5. Adding a duration moves a time by exactly that much, and the difference gives it back.
6. What's printed reads back as the same time.
7. Grouping puts each timestamp in just one group, that of its own period. By any kind, with or without a range, it allocates nothing per value.
8. The periods of a kind have no gap or overlap: every time is in just one, and the next begins a microsecond after its last.
9. No two periods of one kind share a label.
10. A report lists each period of its range once, in order, and its counts plus the number left out equal the number of times given.
11. A time gives the same text whether it's put into other text, appended or written as JSON, in every build.
12. Appending times to one text takes a time that grows in step with their number. In JavaScript it takes at most about twice as long as putting each into a text of its own first, however long the text already is.
13. Looking a total up gives just what the list of totals shows for that time's period, or none if it isn't listed, and never changes that list.

## Other rules
- A time's fraction prints with three decimal places if it's a whole number of milliseconds, and with six otherwise, never four or five. A time with no fraction has no point.
- Parsing also accepts `t` for the T, a comma for the point, and zeros past the sixth place. It accepts no surrounding space.
- `24:00` and a leap second's `:60` are impossible times.
- A month's last day isn't sticky: February 28 plus one month is March 28.
- `months_since` is the most months that `plus_months` can go from the start toward the time without passing it, so January 31 to February 28 is one month.
- A period with no values has no group, though it has a row in a report.
- `total_by` splits a list of 131,072 times or more into two to four parts, by its size alone, so a total of floats is the same on every machine. It joins them in order.
- Totals by a kind or over a range split the list in the same places as `total_by`. `add` isn't called for a time outside the range.
- Weeks chosen to begin on Monday are the same kind as plain weeks. A fiscal year that begins in January is still labeled `FY2027`, and a slot of 1,440 minutes `2027-01-07T00:00`.
- A period that's cut short by the years 1 to 9999 isn't partial for that reason. The very last period is always partial, since a range's end is never in it.
- A report whose start equals its end has no rows, even in the middle of a period.
- The layout of the word never changes, since users store it.
