# Notes

## Open questions about the spec
- **Which years?** The spec speaks of an overflowing year, but gives no range. It's 1 to 9999 here, as in SQL and Python. Those have four digits in ISO 8601, and 0001-01-01 is a Monday, so every week has a start. The word has room for more.
- **When does a week start?** On Monday, as in ISO 8601. Quarters start in January, April, July and October.
- **Should a text that ends in `Z` be read?** The spec says no time zones, so `Z` and offsets are refused, and not dropped.
- **Should `total_by`'s `empty` count just once?** It counts once for each part that has the period, as in any parallel fold. So if `empty` is an opening balance and `join` is a plain sum, a list of 131,072 times or more can give a larger total than `Groups` does. The README warns of it. The alternative is to share out the periods and not the list, which needs no `join`, but has every core read every time.

## Rules that must always hold
1. Integer order is time order: the earlier of two times always has the smaller word.
2. I never get a date or time that doesn't exist. Asking for one is reported.
3. A result before year 1 or after year 9999 is reported, and never wraps.
4. Adding months keeps my day and time, or lands on the month's last day if my day isn't in it.
5. Adding a duration moves a time by exactly that much, and the difference gives it back.
6. What's printed reads back as the same time.
7. Grouping puts each timestamp in just one group, that of its own period, and allocates nothing per value.

## Other rules
- A time prints with six decimal places if it has a fraction, and with none otherwise.
- Parsing also accepts `t` for the T, a comma for the point, and zeros past the sixth place. It accepts no surrounding space.
- `24:00` and a leap second's `:60` are impossible times.
- A month's last day isn't sticky: February 28 plus one month is March 28.
- `months_since` is the most months that `plus_months` can go from the start toward the time without passing it, so January 31 to February 28 is one month.
- A period with no values has no group. `Groups.total` adds its period even if the total is only read.
- `total_by` splits a list of 131,072 times or more into two to four parts, by its size alone, so a total of floats is the same on every machine. It joins them in order.
- A failure of `total_by`'s `add` stops only its own part. The others run to their end, so a panic in one of them still ends the call.
- The layout of the word never changes, since users store it.
