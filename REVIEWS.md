# Reviews

## 2027-01-07, of e7d00bb
No bug found.

### What was tried
The calls were made from built programs in a project that had added the package.
- 2.6 million answers against Python's calendar: printing every fraction of a second in each way, parsing damaged texts and which problem each gives, additions up to the ends of Int, differences, and the labels, ends and steps of every kind of period, with many in the years 1 and 9999.
- Sorting, counting, totaling and both reports against a plain Map, for 14 kinds, at the sizes where a list is split. The 13 shapes of list included ties, reversed and nearly sorted times, placeholder dates and all 9,999 years. The totals were lists of positions, so a time that was lost, added twice or joined out of order would show. Sorting ten million of any shape took under 0.1 s, and grouping them at most 3.6 s.
- Times as JSON fields and keys, in CSV, in bytes, in a log and in a Set. Totals of money, sets and nested `Groups`. An `add` that fails in several parts, impossible kinds, and ranges on each side of the limit on rows.
- The README's two programs, and a release of a caller under `must only panic explicitly`.
- Printing ten million times in milliseconds, before the last ticket and after it. It's no slower.

### For the owner to decide
Both are deliberate, and are in NOTES.md.
1. **A time that's finer than a millisecond still prints with six places.** The last ticket asks for three, and names no exception. `DateTime.from_moment(Clock.now())` printed as `2027-01-07T12:55:36.107027`, and every `period.last()` ends in `.999999`, so an export with those keeps its wide lines. With three places they would read back as other times. This is the open question in NOTES.md.
2. **After `add` fails, a long list still has later times added.** With an `add` that fails at position 5 and panics at 100,000, `total_by` gives that failure for 131,071 times, and panics for 131,072. So a caller that counts on the first bad row to stop the call can pass its small tests and crash on a real list. README.md doesn't warn of this.

An `empty` total of 100 came back as 100, 200 and 400 for 131,071, 131,072 and 262,144 times. README.md warns of that, and the owner accepted it in the ticket on reporting periods.
